// Requests as customers see them. A Viewer opens only its own company's rows, so all that these
// queries can say of the other companies is how many there are.
import time
import server/backend { Now, User }
import ./access { CaseView, Viewer }
import ./cases { FiledAsk }
import ./joins
import ./records { Outcome, Reason, Request }
import ./standing { Standing, standing_of }
import ./state { Requests, State }
import ./titles

// Only the board is searched, so only that has `asked_titles`.
pub data Summary {
  key id: Text,
  title: Text,
  standing: Standing,
  is_ours: Bool,
  asked_titles: List<Text> = [],
}

// What the viewer or one of their colleagues wrote. If they asked for a duplicate, `joined_at` is
// when that was joined.
pub data OurAsk {
  key id: Text,
  request_id: Text,
  author: Text,
  title: Text,
  reason: Reason,
  asked_at: Moment,
  joined_at: Moment?,
  is_edited: Bool,
  may_reword: Bool,
}

pub data PublicDecision { outcome: Outcome, message: Text, decided_at: Moment, company_count: Int }

// `decisions` has the newest first.
pub data Details {
  summary: Summary,
  our_asks: List<OurAsk>,
  decisions: List<PublicDecision>,
  may_second: Bool,
}

// Lists what the user's company has asked for, newest first.
export query ours(user: User, db: State, now: Now) -> List<Summary> {
  claim succeeds == access.may_see_requests(db, user)
  claim if succeeds {
    every summary in result { cases.is_standing(db, summary.id, now, summary.standing) }
  }

  claim if succeeds {
    every summary in result {
      has_asked_for(db, user, summary.id) and has_newest_title(db, summary)
    }
  }

  claim if succeeds {
    every id: Text {
      if stands_alone(db, id) and has_asked_for(db, user, id) { result.any(it => it.id == id) }
    }
  }

  viewer = access.viewer(db, user)
  visible = viewer.all_cases(db).filter_map(case => summarize(db.requests, viewer, case, now))
  visible.filter(summary => summary.is_ours).reversed()
}

// Lists what has been published, with the most widely wanted first.
export query board(user: User, db: State, now: Now) -> List<Summary> {
  claim succeeds == access.may_see_requests(db, user)
  claim if succeeds {
    every summary in result { cases.is_standing(db, summary.id, now, summary.standing) }
  }

  claim if succeeds {
    every summary in result {
      is_published(db, summary.id) and has_newest_title(db, summary)
    }
  }

  claim if succeeds {
    every id: Text {
      if stands_alone(db, id) and is_published(db, id) { result.any(it => it.id == id) }
    }
  }

  claim if succeeds {
    every summary in result {
      every title: Text {
        summary.asked_titles.has(title) == has_asked_under(db, user, summary.id, title)
      }
    }
  }

  // Each request is listed once, and no duplicate is.
  claim if succeeds {
    result.all_distinct(it => it.id) and every summary in result { stands_alone(db, summary.id) }
  }

  viewer = access.viewer(db, user)
  published = viewer.all_cases(db).filter(case => case.request.is_published())
  published
    .map(case => Summary {
      ..summarize(db.requests, viewer, case, now) else panic("it has a public title"),
      asked_titles: asked_titles(db.requests, viewer, case),
    })
    .sorted_by(it => -it.standing.company_count)
}

// A request that has been joined to another is shown as that one.
export query details(user: User, db: State, now: Now, id: Text) -> Details {
  claim if succeeds {
    access.may_see_requests(db, user)
      and joins.leads_to(db.requests, id, result.summary.id)
      and cases.is_standing(db, result.summary.id, now, result.summary.standing)
  }

  claim if succeeds {
    (is_published(db, result.summary.id) or has_asked_for(db, user, result.summary.id))
      and has_newest_title(db, result.summary)
      and db.requests.row(result.summary.id) is some(request)
      and has_no_older_message(request, result.decisions)
  }

  viewer = access.viewer(db, user)
  case = viewer.case_containing(db, id)
  summary = summarize(db.requests, viewer, case, now) else fail cases.no_such_request()
  Details {
    summary,
    our_asks: case.our_asks.map(filed => describe(db, viewer, filed)),
    decisions: public_record(case.request),
    may_second: viewer.may_second(case),
  }
}

fn summarize(requests: Requests, viewer: Viewer, case: CaseView, now: Moment) -> Summary? {
  claim if result is some(summary) {
    summary.id == case.id
      and summary.is_ours == not case.our_asks.is_empty()
      and (if case.request.newest_notice() is some(notice) { summary.title == notice.title })
  }

  Summary {
    id: case.id,
    title: try titles.heading_for(viewer, requests, case)?.title,
    standing: standing_of(case.request, time.date(now), case.company_count),
    is_ours: not case.our_asks.is_empty(),
  }
}

// These are only their own company's. A search of another's would spell out what it wrote.
fn asked_titles(requests: Requests, viewer: Viewer, case: CaseView) -> List<Text> {
  claim every title: Text {
    result.has(title) == cases.has_title(requests, case.our_asks, title)
  }

  found = case.our_asks.map(filed => {
    ask = viewer.own(filed.row) else panic("a view has only their company's asks")
    titles.to_search(requests, filed.request_id, ask)
  })

  Set.of(found).into_list()
}

pub fn describe(db: State, viewer: Viewer, filed: FiledAsk) -> OurAsk {
  ask = viewer.own(filed.row) else panic("a view has only their company's asks")
  request = db.requests.get(filed.request_id) else panic("a request is never removed")
  OurAsk {
    id: filed.id,
    request_id: filed.request_id,
    author: db.name_of(ask.author_id),
    title: titles.of_ask(db.requests, request, ask),
    reason: ask.reason,
    asked_at: ask.asked_at,
    joined_at: if request.joined_to() is none {
      none
    } else {
      request.decisions.last()?.decided_at
    },
    is_edited: ask.is_edited,
    may_reword: viewer.written(filed.row) is not none,
  }
}

// Only the newest message is shown, so that a manager who has said too much can take it back.
fn public_record(request: Request) -> List<PublicDecision> {
  claim has_no_older_message(request, result)
  claim result.first()?.message == request.newest_notice()?.message

  var shown = List<PublicDecision>()
  for at, decision in reverse request.decisions {
    invariant has_no_older_message(request, shown)
    invariant if shown.is_empty() { request.decisions[at..].all(it => it.notice is none) }
    invariant if shown.first() is some(first) { request.newest_notice()?.message == first.message }

    notice = decision.notice else continue
    shown.push(PublicDecision {
      outcome: decision.outcome,
      message: if shown.is_empty() { notice.message } else { "" },
      decided_at: decision.decided_at,
      company_count: decision.company_count,
    })
  }

  shown
}

// ## What the claims mean

spec fn stands_alone(db: State, id: Text) -> Bool {
  db.requests.row(id) is some(request) and request.joined_to() is none
}

spec fn is_published(db: State, id: Text) -> Bool {
  db.requests.row(id) is some(request)
    and request.decisions.any(it => it.outcome is :accepted | :postponed(_))
}

spec fn has_asked_for(db: State, user: User, id: Text) -> Bool {
  access.is_placed_customer(db, user)
    and db.placements.row(user.id) is some(company_id)
    and cases.has_asked(db, company_id, id)
}

spec fn has_asked_under(db: State, user: User, id: Text, title: Text) -> Bool {
  access.is_placed_customer(db, user)
    and db.placements.row(user.id) is some(company_id)
    and cases.has_asked_under(db, company_id, id, title)
}

spec fn has_newest_title(db: State, summary: Summary) -> Bool {
  if db.requests.row(summary.id)?.newest_notice() is some(notice) { summary.title == notice.title }
}

spec fn has_no_older_message(request: Request, shown: [PublicDecision]) -> Bool {
  every it in shown {
    it.message == "" or request.newest_notice()?.message == it.message
  }
}
