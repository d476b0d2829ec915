// Rows that only an earlier release could have saved.
import calls { Edit, Seen }
import test_tabs { css }
import server/backend { Tx, fake_user }
import server/http
import server/private_rows { Private }
import server/saved_state
import server/scenarios { run_command, send_sigterm, start }
import ./asking { Subject }
import ./cases
import ./helpers {
  accept_as, ask_for, by_mia, customer, decide, join_to, moving, place, seconding, signed_in,
  zoe_at_birch,
}
import ./joins
import ./main { play_beside }
import ./records { Ask, Decision, Move, NewTitle, Notice, Request, Title }
import ./requests
import ./roles { Role }
import ./state { State, database }

// ## Calling the customers' exports with no server

const later = Moment.epoch() + 1h

// An id is made from the time, so each ask comes a minute after the last.
fn next_tx(user_id: Str, db: State) -> Tx {
  saved_state.fake_tx(user_id, Moment.epoch() + 1m * db.asks.size())
}

fn submit_as(user_id: Str, edit db: State, title: NewTitle) -> Text {
  var tx = next_tx(user_id, db)
  asking.submit(fake_user(user_id), edit db, edit tx, title, "It would save us time.")
}

fn second_as(user_id: Str, edit db: State, id: Str, title: Str) {
  var tx = next_tx(user_id, db)
  asking.second(fake_user(user_id), edit db, edit tx, Seen.of(Subject { id, title }), "Us too.")
}

fn accepted_as(title: Title) -> Decision {
  Decision { ..by_mia(:accepted), notice: Notice { title, message: "" } }
}

// Such a join is refused now, but those that were already saved stay.
test "a title can be taken back from voices whose request was joined to an undecided one" {
  var db = State {}
  for (user_id, company_id) in [
    ("ann", "acme"), ("bo", "birch"), ("bea", "birch"), ("cy", "cove"),
  ] {
    db.placements.put(user_id, company_id)
  }

  (id, other) = (submit_as("ann", edit db, "SSO for anvils"), submit_as("cy", edit db, "SAML"))
  decide(edit db, id, accepted_as("SSO for anvil makers"))
  second_as("bo", edit db, id, "SSO for anvil makers")
  decide(edit db, id, by_mia(:joined(other)))
  second_as("bea", edit db, other, "SSO for anvil makers")
  decide(edit db, id, accepted_as("SSO"))
  if each(false, true) { decide(edit db, id, by_mia(:joined(other))) }

  (ann, bea) = (fake_user("ann"), fake_user("bea"))
  expect requests.ours(bea, db, later).map(it => it.title) == ["SSO"]
  expect requests.details(bea, db, later, id).our_asks.map(it => it.title) == ["SSO", "SSO"]
  expect requests.details(ann, db, later, id).our_asks.map(it => it.title) == ["SSO for anvils"]
}

// A move gave Zoe's ask the title of the request that it then counted toward.
test "so can a title that a move borrowed, from a duplicate that was then joined to an undecided one" {
  var db = State {}
  for (user_id, company_id) in [("ann", "acme"), ("bo", "birch"), ("cy", "cove")] {
    db.placements.put(user_id, company_id)
  }

  id = submit_as("bo", edit db, "Birch payroll feed")
  (lender, other) = (submit_as("cy", edit db, "Cove's pay"), submit_as("cy", edit db, "Wages"))
  decide(edit db, lender, accepted_as("Payroll for sawmills"))
  db.asks.put((id, "moved"), Private("acme", Ask {
    author_id: "zoe",
    title: "Payroll for sawmills",
    reason: "Us too.",
    asked_at: Moment.epoch(),
    moved_from: ["birch"],
    titled_after: lender,
  }))

  decide(edit db, id, by_mia(:joined(other)))
  second_as("ann", edit db, other, "Payroll for sawmills")
  decide(edit db, lender, accepted_as("Payroll"))

  ann = fake_user("ann")
  expect requests.ours(ann, db, later).map(it => it.title) == ["Payroll"]
  expect requests.details(ann, db, later, id).our_asks.map(it => it.title) == ["Payroll", "Payroll"]
}

test "a request that was saved with invisible text still opens, and can be seconded and reworded" {
  var db = State {}
  for user_id in ["ann", "al"] { db.placements.put(user_id, "acme") }
  db.requests.put("old", Request {})
  unseen = Ask { author_id: "ann", title: "\u{200e}", reason: "\u{3164}", asked_at: Moment.epoch() }
  db.asks.put(("old", "0"), Private("acme", unseen))

  second_as("al", edit db, "old", "\u{200e}")
  _ = asking.reword(fake_user("ann"), edit db, "old", "0", Edit.of("\u{3164}", "For audits"))
  expect requests.details(fake_user("ann"), db, later, "old").our_asks.map(it => it.reason)
    == ["For audits", "Us too."]
}

// ## Running the server on such rows

// A manager's exports need a server. So a scene runs this on the server's disk while it's stopped.
fn earlier_release(_name: Str) -> u8 {
  (some(id), some(lender)) = (Env.get("REQUEST"), Env.get("LENDER")) else return 2
  save_move("{id}", "{lender}") catch e { panic("{e}") }
  0
}

fn save_move(request_id: Text, lender: Text) {
  with saved_state.Store = database.open(state.store_options) {
    http.as_staff(Role.manager.rank(), manager => {
      database.change(manager, (db, tx) => move_newest_ask(edit db, tx, request_id, lender))
    })
  }
}

// Moves a request's newest ask to its author's company, under the lender's public title.
fn move_newest_ask(edit db: State, tx: Tx, request_id: Text, lender: Text) {
  filed = cases.filed_at(db, request_id).last() else panic("it has an ask")
  from = filed.row.owner
  ask = filed.row.read(private_rows.read_as(from)) else panic("it's their row")
  to = db.placements.get(ask.author_id) else panic("its author is placed")
  title = db.requests.get(lender)?.public_title() else panic("the lender is published")
  moved = Ask { ..ask, title, titled_after: lender, moved_from: [from] }
  db.asks.put((request_id, filed.id), Private(to, moved))

  move = Move {
    author_id: ask.author_id,
    from,
    to,
    manager_id: tx.user_id,
    moved_at: tx.now,
    reasoning: "A slip",
  }

  for id in joins.chain_from(db.requests, request_id) + [lender] {
    db.moves.put((id, filed.id, 0), Private(state.managers, move))
  }
}

// An earlier release moved Zoe's ask while Bo's request was joined to Cy's accepted one, and then
// joined it to "Wages" instead. The store's rules now refuse that join, even to a test. So this
// reaches the same rows in another order, with both joins first and the move last.
test "an ask with a borrowed title is moved again, from under an undecided request"
    with scenarios, test_tabs {
  play_beside(earlier_release, () => {
    (mia, ann, bo) = (signed_in("admin"), customer("ann@acme"), customer("bo@birch"))
    (cy, di, zoe) = (customer("cy@cove"), customer("di@dune"), zoe_at_birch())
    id = ask_for(bo, "Birch payroll feed")
    zoe.send(seconding(id, "Birch payroll feed"))
    (lender, wages) = (ask_for(cy, "Cove's pay"), ask_for(cy, "Wages"))
    for target in [lender, wages] { join_to(mia, id, target) }
    accept_as(mia, lender, "Payroll for sawmills")
    place("zoe", "acme")
    send_sigterm()
    expect run_command("REQUEST={id} LENDER={lender}", program: "earlier").exit_code == 0
    start([])
    expect ann.send(Server.requests.ours()).map(it => it.title) == ["Payroll for sawmills"]

    accept_as(mia, lender, "Payroll")
    place("zoe", "dune")
    mia.send(moving(id))
    listed = di.send(Server.requests.ours())
    expect listed.map(it => it.title) == ["Payroll"]
    expect listed[0].standing.status is :undecided and listed[0].standing.company_count == 3
    tab = di.open_tab("/requests/{wages}")
    expect tab.texts(css("h1")) == ["Payroll"]
    expect not tab.received_text().lower_ascii().contains("birch")
    expect ann.send(Server.requests.ours()).is_empty()
  })
}
