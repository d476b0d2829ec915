// Requests as customers see them. A Viewer opens only its own company's rows, so all that these
// queries can say of the other companies is how many there are.
import server/backend { Now, User }
import ./access { Viewer }
import ./cases { Case }
import ./records { Outcome, Reason, Request }
import ./standing { Standing }
import ./state { State }
import ./joins

pub data Summary { key id: Text, title: Text, standing: Standing, is_ours: Bool }

// What the viewer or one of their colleagues wrote. If they asked for a duplicate, `joined_at` is
// when that was joined.
pub data OurAsk {
  key id: Text,
  request_id: Text,
  author: Text,
  title: Text,
  reason: Reason,
  asked_at: Moment,
  joined_at: Moment?,
  is_edited: Bool,
  may_reword: Bool,
}

pub data PublicDecision { outcome: Outcome, message: Text, decided_at: Moment, company_count: Int }

// `decisions` has the newest first.
pub data Details {
  summary: Summary,
  our_asks: List<OurAsk>,
  decisions: List<PublicDecision>,
  may_second: Bool,
}

// Lists what the user's company has asked for, newest first.
export query ours(user: User, db: State, now: Now) -> List<Summary> {
  claim succeeds == access.may_see_requests(db, user)
  claim if succeeds {
    every summary in result { cases.is_standing(db, summary.id, now, summary.standing) }
  }

  viewer = access.viewer(db, user)
  visible = cases.all(db).filter_map(case => summarize(db, viewer, case, now))
  visible.filter(summary => summary.is_ours).reversed()
}

// Lists what has been accepted or postponed, with the most widely wanted first.
export query board(user: User, db: State, now: Now) -> List<Summary> {
  claim succeeds == access.may_see_requests(db, user)
  claim if succeeds {
    every summary in result { cases.is_standing(db, summary.id, now, summary.standing) }
  }

  viewer = access.viewer(db, user)
  published = cases.all(db).filter(case => case.request.public_title() is not none)
  published
    .filter_map(case => summarize(db, viewer, case, now))
    .sorted_by(it => -it.standing.company_count)
}

// A request that has been joined to another is shown as that one.
export query details(user: User, db: State, now: Now, id: Text) -> Details {
  claim if succeeds {
    access.may_see_requests(db, user)
      and joins.leads_to(db.requests, id, result.summary.id)
      and cases.is_standing(db, result.summary.id, now, result.summary.standing)
  }

  (viewer, case) = (access.viewer(db, user), cases.containing(db, id))
  summary = summarize(db, viewer, case, now) else fail cases.no_such_request()
  Details {
    summary,
    our_asks: our_asks(db, viewer, case),
    decisions: public_record(case.request),
    may_second: viewer.may_second(case),
  }
}

fn summarize(db: State, viewer: Viewer, case: Case, now: Moment) -> Summary? {
  Summary {
    id: case.id,
    title: try viewer.title_of(db, case),
    standing: case.standing(now),
    is_ours: case.asks.any(ask => viewer.own(ask.row) is not none),
  }
}

fn our_asks(db: State, viewer: Viewer, case: Case) -> List<OurAsk> {
  case.asks.filter_map(filed => {
    ask = try viewer.own(filed.row)
    some(OurAsk {
      id: filed.id,
      request_id: filed.request_id,
      author: db.name_of(ask.author_id),
      title: try db.requests.get(filed.request_id)?.title_asked_by(ask),
      reason: ask.reason,
      asked_at: ask.asked_at,
      joined_at: joined_at(db, filed.request_id),
      is_edited: ask.is_edited,
      may_reword: viewer.written(filed.row) is not none,
    })
  })
}

fn joined_at(db: State, request_id: Str) -> Moment? {
  request = try db.requests.get(request_id)
  if request.joined_to() is none { none } else { request.decisions.last()?.decided_at }
}

// Only the newest message is shown, so that a manager who has said too much can take it back.
fn public_record(request: Request) -> List<PublicDecision> {
  var shown = List<PublicDecision>()
  for decision in reverse request.decisions {
    notice = decision.notice else continue
    shown.push(PublicDecision {
      outcome: decision.outcome,
      message: if shown.is_empty() { notice.message } else { "" },
      decided_at: decision.decided_at,
      company_count: decision.company_count,
    })
  }

  shown
}
