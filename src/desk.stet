// Requests as managers see them.
import server/backend { Now, Staff }
import ./access
import ./cases { Case }
import ./deciding { Revision, revision_of }
import ./records { Outcome }
import ./standing { Standing }
import ./state { State }

pub data Entry {
  key id: Text,
  title: Text,
  standing: Standing,
  companies: List<Text>,
  first_asked_at: Moment,
  revision: Revision,
}

// A decision, with the parts that customers never see.
pub data Ruling {
  key position: Int,
  outcome: Outcome,
  message: Text,
  manager: Text,
  decided_at: Moment,
  company_count: Int,
  reasoning: Text,
}

pub data DueEntry { entry: Entry, last_ruling: Ruling }

// Each list has the oldest request first.
pub data Queue {
  due: List<DueEntry>,
  undecided: List<Entry>,
  postponed: List<Entry>,
  accepted_count: Int,
}

export query queue(manager: Staff, db: State, now: Now) -> Queue {
  // No case that has earned a hearing is left off, or shown with some other reasoning than its
  // last.
  claim if succeeds {
    every case in cases.all(db) {
      if case.standing(now).status is :due {
        any due in result.due {
          due.entry.id == case.id and due.last_ruling.position == case.request.decisions.size - 1
        }
      }
    }
  }

  all_cases = cases.all(db)
  entries = all_cases.map(case => entry_for(manager, db, case, now))
  Queue {
    due: all_cases.filter(case => case.standing(now).status is :due).map(case => DueEntry {
      entry: entry_for(manager, db, case, now),
      last_ruling: ruling_at(manager, db, case, case.request.decisions.size - 1),
    }),
    undecided: entries.filter(entry => entry.standing.status is :undecided),
    postponed: entries.filter(entry => entry.standing.status is :postponed),
    accepted_count: entries.count(entry => entry.standing.status is :accepted),
  }
}

// Lists every request but the duplicates, oldest first.
export query list(manager: Staff, db: State, now: Now) -> List<Entry> {
  cases.all(db).map(case => entry_for(manager, db, case, now))
}

pub fn entry_for(manager: Staff, db: State, case: Case, now: Moment) -> Entry {
  first_ask =
    access.open(manager, (case.asks.first() else panic("a request begins with an ask")).row)
  Entry {
    id: case.id,
    title: case.request.public_title() else first_ask.title,
    standing: case.standing(now),
    companies: case.company_ids().map(id => access.company_name(manager, db, id)),
    first_asked_at: first_ask.asked_at,
    revision: revision_of(case),
  }
}

pub fn ruling_at(manager: Staff, db: State, case: Case, position: Int) -> Ruling {
  decision = case.request.decisions[position]
  reasoning = db.reasonings.get((case.id, position)) else panic("every decision has its reasoning")
  Ruling {
    position,
    outcome: decision.outcome,
    message: decision.notice?.message else "",
    manager: db.name_of(decision.manager_id),
    decided_at: decision.decided_at,
    company_count: decision.company_count,
    reasoning: access.open(manager, reasoning),
  }
}
