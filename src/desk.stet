// Requests as managers see them.
import time
import server/backend { Now, Staff }
import server/private_rows { Private }
import ./access
import ./cases { Case }
import ./deciding { Revision, revision_of }
import ./records { Outcome, Reason }
import ./standing { Standing }
import ./state { State }
import ./titles

// Only the list of every request is searched, so only that has `asked_titles`.
pub data Entry {
  key id: Text,
  title: Text,
  standing: Standing,
  companies: List<Text>,
  first_asked_at: Moment,
  revision: Revision,
  asked_titles: List<Text> = [],
}

// A decision, with the parts that customers never see.
pub data Ruling {
  key position: Int,
  outcome: Outcome,
  message: Text,
  manager: Text,
  decided_at: Moment,
  company_count: Int,
  reasoning: Reason,
}

pub data DueEntry { entry: Entry, last_ruling: Ruling }

// Each list has the oldest request first.
pub data Queue {
  due: List<DueEntry>,
  undecided: List<Entry>,
  postponed: List<Entry>,
  accepted_count: Int,
}

export query queue(manager: Staff, db: State, now: Now) -> Queue {
  // Nothing that has earned a hearing is left off.
  claim succeeds and every id: Text {
    if has_earned_hearing(db, id, now) {
      any due in result.due { due.entry.id == id }
    }
  }

  // Nothing else is listed as due, and each is beside its own last decision and reasoning.
  claim succeeds and every due in result.due {
    has_earned_hearing(db, due.entry.id, now)
      and cases.is_standing(db, due.entry.id, now, due.entry.standing)
      and db.requests.row(due.entry.id) is some(request)
      and is_saved_ruling(db, due.entry.id, request.decisions.size - 1, due.last_ruling)
  }

  all_cases = cases.all(db)
  entries = all_cases.map(case => entry_for(manager, db, case, now))
  Queue {
    due: all_cases.filter(case => case.standing(now).status is :due).map(case => DueEntry {
      entry: entry_for(manager, db, case, now),
      last_ruling: ruling_at(manager, db, case, case.request.decisions.size - 1),
    }),
    undecided: entries.filter(entry => entry.standing.status is :undecided),
    postponed: entries.filter(entry => entry.standing.status is :postponed),
    accepted_count: entries.count(entry => entry.standing.status is :accepted),
  }
}

// Lists every request but the duplicates, oldest first.
export query list(manager: Staff, db: State, now: Now) -> List<Entry> {
  claim succeeds and every entry in result { cases.is_standing(db, entry.id, now, entry.standing) }
  claim succeeds and every entry in result { are_asked_titles(db, entry.id, entry.asked_titles) }

  // Each request is listed once, and no duplicate is.
  claim succeeds and result.all_distinct(entry => entry.id)
  claim succeeds and every id: Text {
    result.any(entry => entry.id == id)
      == (db.requests.row(id) is some(request) and request.joined_to() is none)
  }

  cases.all(db).map(case => Entry {
    ..entry_for(manager, db, case, now),
    asked_titles: asked_titles(manager, db, case),
  })
}

pub fn entry_for(manager: Staff, db: State, case: Case, now: Moment) -> Entry {
  first_ask =
    access.open(manager, (case.asks.first() else panic("a request begins with an ask")).row)
  Entry {
    id: case.id,
    title: case.request.public_title() else first_ask.title,
    standing: case.standing(now),
    companies: case.company_ids().map(id => access.company_name(manager, db, id)),
    first_asked_at: first_ask.asked_at,
    revision: revision_of(case),
  }
}

fn asked_titles(manager: Staff, db: State, case: Case) -> List<Text> {
  claim if case.is_from(db) { are_asked_titles(db, case.id, result) }

  prove every filed in case.asks {
    every title: Text {
      if case.is_from(db) and cases.is_filed_under(db.requests, filed, title) {
        cases.has_asked_under(db, filed.row.owner, case.id, title)
      }
    }
  }

  found = case.asks.map(filed => {
    titles.to_search(db.requests, filed.request_id, access.open(manager, filed.row))
  })

  Set.of(found).into_list()
}

pub fn ruling_at(manager: Staff, db: State, case: Case, position: Int) -> Ruling {
  claim if db.requests.row(case.id) == case.request {
    is_saved_ruling(db, case.id, position, result)
  }

  decision = case.request.decisions[position]
  reasoning = db.reasonings.get((case.id, position)) else panic("every decision has its reasoning")
  Ruling {
    position,
    outcome: decision.outcome,
    message: decision.notice?.message else "",
    manager: db.name_of(decision.manager_id),
    decided_at: decision.decided_at,
    company_count: decision.company_count,
    reasoning: access.open(manager, reasoning),
  }
}

// ## What the claims mean

// These read the saved rows, and share none of the code that fills the desk.
pub spec fn has_earned_hearing(db: State, id: Text, now: Moment) -> Bool {
  db.requests.row(id)?.decisions.last()?.outcome is some(:postponed(condition))
    and ((condition.date is some(date) and date <= time.date(now))
      or (condition.companies is some(needed)
        and any count: Int { cases.is_company_count(db, id, count) and count >= needed }))
}

spec fn are_asked_titles(db: State, id: Text, titles: [Text]) -> Bool {
  every title: Text {
    titles.has(title) == any company_id: Text { cases.has_asked_under(db, company_id, id, title) }
  }
}

spec fn is_saved_ruling(db: State, id: Text, position: Int, ruling: Ruling) -> Bool {
  db.requests.row(id)?.decisions.get(position) is some(decision)
    and ruling.position == position
    and ruling.outcome == decision.outcome
    and ruling.decided_at == decision.decided_at
    and ruling.company_count == decision.company_count
    and db.reasonings.row((id, position)) is some(stored)
    and stored == Private(stored.owner, ruling.reasoning)
}
