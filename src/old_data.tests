// Rows that only an earlier release could have saved.
import calls { Edit, Seen }
import server/backend { Tx, fake_user }
import server/private_rows { Private }
import server/saved_state
import ./asking { Subject }
import ./helpers { by_mia, decide }
import ./records { Ask, Decision, NewTitle, Notice, Request, Title }
import ./requests
import ./state { State }

// ## Calling the customers' exports with no server

const later = Moment.epoch() + 1h

// An id is made from the time, so each ask comes a minute after the last.
fn next_tx(user_id: Str, db: State) -> Tx {
  saved_state.fake_tx(user_id, Moment.epoch() + 1m * db.asks.size())
}

fn submit_as(user_id: Str, edit db: State, title: NewTitle) -> Text {
  var tx = next_tx(user_id, db)
  asking.submit(fake_user(user_id), edit db, edit tx, title, "It would save us time.")
}

fn second_as(user_id: Str, edit db: State, id: Str, title: Str) {
  var tx = next_tx(user_id, db)
  asking.second(fake_user(user_id), edit db, edit tx, Seen.of(Subject { id, title }), "Us too.")
}

fn accepted_as(title: Title) -> Decision {
  Decision { ..by_mia(:accepted), notice: Notice { title, message: "" } }
}

// Such a join is refused now, but those that were already saved stay.
test "a title can be taken back from voices whose request was joined to an undecided one" {
  var db = State {}
  for (user_id, company_id) in [
    ("ann", "acme"), ("bo", "birch"), ("bea", "birch"), ("cy", "cove"),
  ] {
    db.placements.put(user_id, company_id)
  }

  (id, other) = (submit_as("ann", edit db, "SSO for anvils"), submit_as("cy", edit db, "SAML"))
  decide(edit db, id, accepted_as("SSO for anvil makers"))
  second_as("bo", edit db, id, "SSO for anvil makers")
  decide(edit db, id, by_mia(:joined(other)))
  second_as("bea", edit db, other, "SSO for anvil makers")
  decide(edit db, id, accepted_as("SSO"))
  if each(false, true) { decide(edit db, id, by_mia(:joined(other))) }

  (ann, bea) = (fake_user("ann"), fake_user("bea"))
  expect requests.ours(bea, db, later).map(it => it.title) == ["SSO"]
  expect requests.details(bea, db, later, id).our_asks.map(it => it.title) == ["SSO", "SSO"]
  expect requests.details(ann, db, later, id).our_asks.map(it => it.title) == ["SSO for anvils"]
}

// A move gave Zoe's ask the title of the request that it then counted toward.
test "so can a title that a move borrowed, from a duplicate that was then joined to an undecided one" {
  var db = State {}
  for (user_id, company_id) in [("ann", "acme"), ("bo", "birch"), ("cy", "cove")] {
    db.placements.put(user_id, company_id)
  }

  id = submit_as("bo", edit db, "Birch payroll feed")
  (lender, other) = (submit_as("cy", edit db, "Cove's pay"), submit_as("cy", edit db, "Wages"))
  decide(edit db, lender, accepted_as("Payroll for sawmills"))
  db.asks.put((id, "moved"), Private("acme", Ask {
    author_id: "zoe",
    title: "Payroll for sawmills",
    reason: "Us too.",
    asked_at: Moment.epoch(),
    moved_from: ["birch"],
    titled_after: lender,
  }))

  decide(edit db, id, by_mia(:joined(other)))
  second_as("ann", edit db, other, "Payroll for sawmills")
  decide(edit db, lender, accepted_as("Payroll"))

  ann = fake_user("ann")
  expect requests.ours(ann, db, later).map(it => it.title) == ["Payroll"]
  expect requests.details(ann, db, later, id).our_asks.map(it => it.title) == ["Payroll", "Payroll"]
}

test "a request that was saved with invisible text still opens, and can be seconded and reworded" {
  var db = State {}
  for user_id in ["ann", "al"] { db.placements.put(user_id, "acme") }
  db.requests.put("old", Request {})
  unseen = Ask { author_id: "ann", title: "\u{200e}", reason: "\u{3164}", asked_at: Moment.epoch() }
  db.asks.put(("old", "0"), Private("acme", unseen))

  second_as("al", edit db, "old", "\u{200e}")
  _ = asking.reword(fake_user("ann"), edit db, "old", "0", Edit.of("\u{3164}", "For audits"))
  expect requests.details(fake_user("ann"), db, later, "old").our_asks.map(it => it.reason)
    == ["For audits", "Us too."]
}
