// Where a request stands. This is worked out each time that it's asked for, so no job has to run
// for a request to return to the desk.
import time { Date }
import ../share/conditions { Condition }
import ../share/status { Status }
import ./records { Request }

// The condition that a request was last postponed with.
pub data Wait { condition: Condition, since: Date, today: Date }

pub data Standing { status: Status, company_count: Int, wait: Wait? = none }

pub fn standing_of(request: Request, today: Date, company_count: Int) -> Standing {
  claim result.company_count == company_count
  claim (result.status is :undecided) == request.decisions.is_empty()
  claim if request.decisions.last() is some(last) and last.outcome is :postponed(condition) {
    result.wait?.condition == condition
      and result.status
        == (if condition.is_met(today, company_count) { Status.due } else { Status.postponed })
  } else {
    result.wait is none and result.status is not (:due | :postponed)
  }

  decision = request.decisions.last() else return Standing { status: :undecided, company_count }
  match decision.outcome {
    :accepted => Standing { status: :accepted, company_count }
    :joined(_) => Standing { status: :joined, company_count }
    :postponed(condition) => Standing {
      status: if condition.is_met(today, company_count) { :due } else { :postponed },
      company_count,
      wait: Wait { condition, since: time.date(decision.decided_at), today },
    }
  }
}

// Nobody is told to keep waiting for a date that has come, or for companies that have already
// asked.
pub proof fn nobody_waits_in_vain(request: Request, today: Date, company_count: Int) {
  spec standing = standing_of(request, today, company_count)
  claim if standing.status is :postponed {
    standing.wait is some(wait)
      and (if wait.condition.date is some(date) { today < date })
      and (if wait.condition.companies is some(target) { company_count < target })
  }
}
