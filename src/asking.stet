// What customers write.
import calls { Edit, Seen }
import server/backend { Tx, User }
import server/private_rows { Private }
import ./access
import ./cases
import ./records { Ask, Reason, Request, Title }
import ./state { State }

// Returns the new request's id.
export mutation submit(
  user: User,
  edit db: State,
  edit tx: Tx,
  title: Title,
  reason: Reason,
) -> Text {
  claim succeeds == access.is_placed_customer(old db, user)

  company_id = access.viewer(db, user).company_to_ask_for()
  id = tx.new_id()
  db.requests.insert(id, Request {})
  ask = Ask { author_id: tx.user_id, title, reason, asked_at: tx.now }
  db.asks.insert((id, tx.new_id()), Private(company_id, ask))
  id
}

// What a customer was looking at when they said that they need it too.
pub data Subject { id: Text, title: Text }

// Adds the user's voice to a request that someone else has made. It's filed under the one whose
// title they saw, so that it stays with that if a join is undone.
export mutation second(
  user: User,
  edit db: State,
  edit tx: Tx,
  seen: Seen<Subject>,
  reason: Reason,
) {
  claim if succeeds { access.is_placed_customer(old db, user) }

  viewer = access.viewer(db, user)
  company_id = viewer.company_to_ask_for()
  case = viewer.case_containing(db, seen.value.id)
  heading = viewer.heading_of(db.requests, case) else fail cases.no_such_request()
  seen.check_unchanged(Subject { id: case.id, title: heading.title })
  if not viewer.may_second(case) { fail calls.invalid("You've already asked for this.") }
  ask = Ask { author_id: tx.user_id, title: heading.title, reason, asked_at: tx.now }
  db.asks.insert((heading.request_id, tx.new_id()), Private(company_id, ask))
}

export mutation reword(
  user: User,
  edit db: State,
  request_id: Text,
  id: Text,
  change: Edit<Reason>,
) -> Reason {
  viewer = access.viewer(db, user)
  not_theirs = calls.not_found("You can only reword what you've written yourself.")
  stored = db.asks.get((request_id, id)) else fail not_theirs
  ask = viewer.written(stored) else fail not_theirs
  reason = change.over(ask.reason)
  if reason != ask.reason {
    db.asks.put((request_id, id), Private(stored.owner, Ask { ..ask, reason, is_edited: true }))
  }

  reason
}
