// Requests as customers see them. A Viewer opens only its own company's rows, so all that these
// queries can say of the other companies is how many there are.
import time
import server/backend { Now, User }
import ./access { CaseView, Viewer }
import ./cases { FiledAsk }
import ./records { Outcome, Reason, Request }
import ./standing { Standing, standing_of }
import ./state { Requests, State }
import ./joins

pub data Summary { key id: Text, title: Text, standing: Standing, is_ours: Bool }

// What the viewer or one of their colleagues wrote. If they asked for a duplicate, `joined_at` is
// when that was joined.
pub data OurAsk {
  key id: Text,
  request_id: Text,
  author: Text,
  title: Text,
  reason: Reason,
  asked_at: Moment,
  joined_at: Moment?,
  is_edited: Bool,
  may_reword: Bool,
}

pub data PublicDecision { outcome: Outcome, message: Text, decided_at: Moment, company_count: Int }

// `decisions` has the newest first.
pub data Details {
  summary: Summary,
  our_asks: List<OurAsk>,
  decisions: List<PublicDecision>,
  may_second: Bool,
}

// Lists what the user's company has asked for, newest first.
export query ours(user: User, db: State, now: Now) -> List<Summary> {
  claim succeeds == access.may_see_requests(db, user)
  claim if succeeds {
    every summary in result { cases.is_standing(db, summary.id, now, summary.standing) }
  }

  viewer = access.viewer(db, user)
  visible = viewer.all_cases(db).filter_map(case => summarize(db.requests, viewer, case, now))
  visible.filter(summary => summary.is_ours).reversed()
}

// Lists what has been accepted or postponed, with the most widely wanted first.
export query board(user: User, db: State, now: Now) -> List<Summary> {
  claim succeeds == access.may_see_requests(db, user)
  claim if succeeds {
    every summary in result { cases.is_standing(db, summary.id, now, summary.standing) }
  }

  viewer = access.viewer(db, user)
  published = viewer.all_cases(db).filter(case => case.request.public_title() is not none)
  published
    .filter_map(case => summarize(db.requests, viewer, case, now))
    .sorted_by(it => -it.standing.company_count)
}

// A request that has been joined to another is shown as that one.
export query details(user: User, db: State, now: Now, id: Text) -> Details {
  claim if succeeds {
    access.may_see_requests(db, user)
      and joins.leads_to(db.requests, id, result.summary.id)
      and cases.is_standing(db, result.summary.id, now, result.summary.standing)
  }

  viewer = access.viewer(db, user)
  case = viewer.case_containing(db, id)
  summary = summarize(db.requests, viewer, case, now) else fail cases.no_such_request()
  Details {
    summary,
    our_asks: case.our_asks.map(filed => describe(db, viewer, filed)),
    decisions: public_record(case.request),
    may_second: viewer.may_second(case),
  }
}

fn summarize(requests: Requests, viewer: Viewer, case: CaseView, now: Moment) -> Summary? {
  Summary {
    id: case.id,
    title: try viewer.heading_of(requests, case)?.title,
    standing: standing_of(case.request, time.date(now), case.company_count),
    is_ours: not case.our_asks.is_empty(),
  }
}

pub fn describe(db: State, viewer: Viewer, filed: FiledAsk) -> OurAsk {
  ask = viewer.own(filed.row) else panic("a view has only their company's asks")
  request = db.requests.get(filed.request_id) else panic("a request is never removed")
  OurAsk {
    id: filed.id,
    request_id: filed.request_id,
    author: db.name_of(ask.author_id),
    title: request.title_asked_by(ask),
    reason: ask.reason,
    asked_at: ask.asked_at,
    joined_at: if request.joined_to() is none {
      none
    } else {
      request.decisions.last()?.decided_at
    },
    is_edited: ask.is_edited,
    may_reword: viewer.written(filed.row) is not none,
  }
}

// Only the newest message is shown, so that a manager who has said too much can take it back.
fn public_record(request: Request) -> List<PublicDecision> {
  var shown = List<PublicDecision>()
  for decision in reverse request.decisions {
    notice = decision.notice else continue
    shown.push(PublicDecision {
      outcome: decision.outcome,
      message: if shown.is_empty() { notice.message } else { "" },
      decided_at: decision.decided_at,
      company_count: decision.company_count,
    })
  }

  shown
}
