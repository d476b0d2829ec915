// The three decisions that a manager can make. Each is added to the request's record.
import calls { Seen }
import time
import server/backend { Staff, Tx }
import server/private_rows { Private }
import ../share/conditions { Condition }
import ./access
import ./cases { Case, FiledAsk }
import ./joins
import ./notices
import ./records { Decision, Message, NewReason, NewTitle, News, NewsKey, Notice, Outcome, Reason }
import ./state { State }

// What a decision rests on. If any of it has changed since the manager looked, they're asked again.
pub data Revision { id: Text, decision_count: Int, company_count: Int }

pub fn revision_of(case: Case) -> Revision {
  Revision {
    id: case.id,
    decision_count: case.request.decisions.size,
    company_count: case.company_ids().size,
  }
}

pub data NewNotice { title: NewTitle, message: Message }

fn NewNotice.saved(self) -> Notice {
  claim result.title == @title and result.message == @message

  Notice { title: @title, message: @message }
}

export mutation accept(
  manager: Staff,
  edit db: State,
  edit tx: Tx,
  seen: Seen<Revision>,
  notice: NewNotice,
  reasoning: NewReason,
) {
  claim if succeeds {
    is_last_decision(db, seen.value.id, :accepted, notice.saved(), reasoning)
  }

  case = unchanged_case(db, seen)
  notices.check_new(manager, db, case, notice.saved())
  record(manager, edit db, tx, case, :accepted, notice.saved(), reasoning)
}

export mutation postpone(
  manager: Staff,
  edit db: State,
  edit tx: Tx,
  seen: Seen<Revision>,
  notice: NewNotice,
  condition: Condition,
  reasoning: NewReason,
) {
  claim if succeeds {
    is_last_decision(db, seen.value.id, :postponed(condition), notice.saved(), reasoning)
  }

  case = unchanged_case(db, seen)
  check_not_met(condition, time.date(tx.now), case.company_ids().size)
  notices.check_new(manager, db, case, notice.saved())
  record(manager, edit db, tx, case, :postponed(condition), notice.saved(), reasoning)
}

export mutation join(
  manager: Staff,
  edit db: State,
  edit tx: Tx,
  seen: Seen<Revision>,
  seen_target: Seen<Revision>,
  reasoning: NewReason,
) {
  claim if succeeds {
    is_last_decision(db, seen.value.id, :joined(seen_target.value.id), none, reasoning)
  }

  (case, target) = (unchanged_case(db, seen), cases.headed_by(db, seen_target.value.id))
  if target.id == case.id { fail calls.invalid("A request can't be joined to itself.") }
  if target.request.joined_to() is not none {
    fail calls.invalid("That request has itself been joined to another. Choose again.")
  }

  if case.request.joined_to() == target.id { fail calls.invalid("Those two are already joined.") }
  seen_target.check_unchanged(
    revision_of(target),
    "The other request has just changed. Choose it again, to see where it stands now.",
  )
  if not target.request.is_published() { check_nothing_published(db, case) }
  notices.check_join(manager, db, case, target)
  record(manager, edit db, tx, case, :joined(target.id), none, reasoning)
}

fn unchanged_case(db: State, seen: Seen<Revision>) -> Case {
  case = cases.headed_by(db, seen.value.id)
  seen.check_unchanged(revision_of(case))
  case
}

// Its customers would go back to "Not yet heard" if it were joined to an undecided request.
fn check_nothing_published(db: State, case: Case) {
  if case.request.is_published() {
    fail calls.invalid(
      "This request has been accepted or postponed, and the other never has. Join them the other way round, or decide the other first."
    )
  }

  chain = joins.chain_from(db.requests, case.id)
  if chain.any(id => db.requests.get(id)?.is_published() == true) {
    fail calls.invalid(
      "This request counts toward one that has been accepted or postponed, and the other never has been. To join them, decide the other first."
    )
  }
}

// Such a condition would put the request straight back on the desk.
fn check_not_met(condition: Condition, today: time.Date, company_count: Int) {
  claim fails == condition.is_met(today, company_count)

  if condition.has_date_come(today) {
    fail calls.invalid("Choose a date after today, which is {today} in UTC.", field: "date")
  }

  if condition.has_enough(company_count) {
    fail calls.invalid(
      "{company_count} companies have already asked. Choose a higher number.",
      field: "companies",
    )
  }
}

fn record(
  manager: Staff,
  edit db: State,
  tx: Tx,
  case: Case,
  outcome: Outcome,
  notice: Notice?,
  reasoning: Reason,
) {
  proved require case.is_from(db)

  var request = copy case.request
  company_count = case.company_ids().size
  note_departure(edit db, case, outcome)
  note_news(manager, edit db, case, tx.now)
  prove every key: NewsKey {
    db.news.row(key) == (old db).news.row(key)
      or (db.news.row(key) == News { decided_at: tx.now }
        and joins.leads_to(db.requests, key.1, case.id)
        and db.asks.row((key.1, key.2)) is some(stored)
        and stored.read(private_rows.read_as(stored.owner))?.author_id == key.0)
  }

  db.reasonings.insert((case.id, request.decisions.size), Private(state.managers, reasoning))
  request.decisions.push(Decision {
    outcome,
    notice,
    manager_id: tx.user_id,
    decided_at: tx.now,
    company_count,
  })

  db.requests.put(case.id, request)
  proof joins.leads_to_own_target(db.requests, case.id)
  proof cases.own_decision_keeps_count(old db, db, case.id, company_count)
}

// Deciding a duplicate takes it from every request that it counted toward, unless it's joined
// straight to that one.
fn note_departure(edit db: State, case: Case, outcome: Outcome) {
  position = case.request.decisions.size
  chain = joins.chain_from(db.requests, case.id)
  for at, id in chain {
    invariant every left in chain[..at] {
      left == case.id
        or outcome == :joined(left)
        or db.departures.row((left, case.id, position)) is not none
    }

    if id != case.id and outcome != :joined(id) {
      db.departures.insert((id, case.id, position), ())
    }
  }
}

// This replaces any news of the same ask that hasn't been mailed yet.
fn note_news(manager: Staff, edit db: State, case: Case, decided_at: Moment) {
  for at, filed in case.asks {
    invariant every done in case.asks[..at] {
      db.news.row((author_of(done), done.request_id, done.id)) == News { decided_at }
    }

    invariant every key: NewsKey {
      db.news.row(key) == (old db).news.row(key)
        or (db.news.row(key) == News { decided_at }
          and any done in case.asks { key == (author_of(done), done.request_id, done.id) })
    }

    author_id = access.open(manager, filed.row).author_id
    db.news.put((author_id, filed.request_id, filed.id), News { decided_at })
  }
}

spec fn author_of(filed: FiledAsk) -> Text {
  filed.row.read(private_rows.read_as(filed.row.owner))?.author_id else ""
}

spec fn is_last_decision(
  db: State,
  id: Text,
  outcome: Outcome,
  notice: Notice?,
  reasoning: Reason,
) -> Bool {
  db.requests.row(id) is some(request)
    and request.decisions.last() is some(last)
    and last.outcome == outcome
    and last.notice == notice
    and db.reasonings.row((id, request.decisions.size - 1)) == Private(state.managers, reasoning)
}
