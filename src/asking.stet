// What customers write.
import calls { Edit, Seen }
import server/backend { Tx, User }
import server/private_rows { Private }
import ./access
import ./cases
import ./records { Ask, NewReason, NewTitle, Reason, Request }
import ./rules { max_daily_asks }
import ./state { State }
import ./titles { Heading }

// Returns the new request's id.
export mutation submit(
  user: User,
  edit db: State,
  edit tx: Tx,
  title: NewTitle,
  reason: NewReason,
) -> Text {
  claim succeeds
    == (access.is_placed_customer(old db, user)
      and (old db).placements.row(user.id) is some(ours)
      and (old db).asks_today(ours, tx.now) < max_daily_asks)

  company_id = access.viewer(db, user).company_to_ask_for()
  id = tx.new_id()
  db.requests.insert(id, Request {})
  file_ask(edit db, edit tx, company_id, Heading { request_id: id, title }, reason)
  id
}

// What a customer was looking at when they said that they need it too.
pub data Subject { id: Text, title: Text }

// Seconds a request that someone else has made, which adds the user's voice to it. That's filed
// under the request whose title they saw, so that it stays with that if a join is undone.
export mutation second(
  user: User,
  edit db: State,
  edit tx: Tx,
  seen: Seen<Subject>,
  reason: NewReason,
) {
  claim if succeeds { access.is_placed_customer(old db, user) }
  claim every key: (Text, Text) {
    if db.asks.row(key) is some(stored) and (old db).asks.row(key) != stored {
      (old db).asks.row(key) is none
        and stored.read(private_rows.read_as(stored.owner)) is some(ask)
        and (ask.author_id == tx.user_id and ask.asked_at == tx.now and ask.reason == reason)
        and ask.moved_from.is_empty()
    }
  }

  viewer = access.viewer(db, user)
  company_id = viewer.company_to_ask_for()
  case = viewer.case_containing(db, seen.value.id)
  heading = titles.heading_for(viewer, db.requests, case) else fail cases.no_such_request()
  seen.check_unchanged(Subject { id: case.id, title: heading.title })
  if not viewer.may_second(case) { fail calls.invalid("You've already asked for this.") }
  file_ask(edit db, edit tx, company_id, heading, reason)
}

fn file_ask(edit db: State, edit tx: Tx, company_id: Text, heading: Heading, reason: Reason) {
  if db.asks_today(company_id, tx.now) >= max_daily_asks {
    fail calls.invalid(
      "Your company has asked {max_daily_asks} times today. Please send the rest tomorrow."
    )
  }

  Heading { request_id, title, titled_after } = heading
  ask = Ask { author_id: tx.user_id, title, reason, asked_at: tx.now, titled_after }
  db.asks.insert((request_id, tx.new_id()), Private(company_id, ask))
}

export mutation reword(
  user: User,
  edit db: State,
  request_id: Text,
  id: Text,
  change: Edit<Reason>,
) -> Reason {
  viewer = access.viewer(db, user)
  not_theirs = calls.not_found("You can only reword what you've written yourself.")
  stored = db.asks.get((request_id, id)) else fail not_theirs
  ask = viewer.written(stored) else fail not_theirs
  reason = NewReason.of(change.over(ask.reason))
    else fail calls.invalid("Say why, in up to 4,000 characters.")
  if reason != ask.reason {
    db.asks.put((request_id, id), Private(stored.owner, Ask { ..ask, reason, is_edited: true }))
  }

  reason
}
