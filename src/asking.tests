import tasks
import server/backend { fake_user }
import server/saved_state
import server/scenarios { TestClient, anonymous, kill, start, wait }
import ../share/conditions { Condition }
import ./helpers {
  accept_as, add_company, ask_for, by_mia, customer, decide, join_to, joined, person_named, place,
  postpone_until, seconding, signed_in, standing,
}
import ./main { play }
import ./people
import ./records { Decision, Notice, Title }
import ./requests

// These call the exports with no server, for rows that only an earlier release could have saved.
const later = Moment.epoch() + 1h

// An id is made from the time, so each ask comes a minute after the last.
fn next_tx(user_id: Str, db: State) -> Tx {
  saved_state.fake_tx(user_id, Moment.epoch() + 1m * db.asks.size())
}

fn submit_as(user_id: Str, edit db: State, title: NewTitle) -> Text {
  var tx = next_tx(user_id, db)
  submit(fake_user(user_id), edit db, edit tx, title, "It would save us time.")
}

fn second_as(user_id: Str, edit db: State, id: Str, title: Str) {
  var tx = next_tx(user_id, db)
  second(fake_user(user_id), edit db, edit tx, Seen.of(Subject { id, title }), "Us too.")
}

fn accepted_as(title: Title) -> Decision {
  Decision { ..by_mia(:accepted), notice: Notice { title, message: "" } }
}

test "an undecided request is seen by its own company, and by no other" with scenarios {
  play(() => {
    (ann, al, bo) = (customer("ann@acme"), customer("al@acme"), customer("bo@birch"))
    id = ask_for(ann, "Export", "For our audit")
    expect al.send(Server.requests.ours()).map(it => it.title) == ["Export"]
    expect al.send(Server.requests.details(id)).our_asks.map(it => "{it.author}: {it.reason}")
      == ["ann: For our audit"]
    expect bo.send(Server.requests.ours()).is_empty()
    expect bo.send(Server.requests.details(id)) fails e and e.message == "There's no such request."
  })
}

test "only a customer who has been placed can ask" with scenarios {
  play(() => {
    waiting = joined("zoe")
    expect ask_for(anonymous(), "Export") fails e and e.kind is :signed_out
    expect ask_for(waiting, "Export") fails e and e.message.contains("place you in your company")
    expect waiting.send(Server.requests.ours()) fails e and e.kind is :forbidden
    expect ask_for(signed_in("admin"), "Export") fails e and e.message == "Only customers can ask."
  })
}

test "a customer who is made a manager can no longer ask for their company" with scenarios {
  play(() => {
    (mia, bo, id) =
      (signed_in("admin"), customer("bo@birch"), ask_for(customer("ann@acme"), "Export"))
    postpone_until(mia, id, Condition { companies: 2 })
    mia.send(Server.people.set_role(person_named("bo@birch").id, :manager))
    expect ask_for(bo, "CSV") fails e and e.message == "Only customers can ask."
    expect bo.send(seconding(id)) fails e and e.message == "Only customers can ask."
  })
}

test "a request is saved once, even if it's sent again after the server is killed" with scenarios {
  play(() => {
    ann = customer("ann@acme")
    same_call = ann.with_header("idempotency-key", "k1")
    id = ask_for(same_call, "Export")
    kill()
    start([])
    expect ask_for(same_call, "Export") == id
    expect ann.send(Server.requests.ours()).size == 1
  })
}

test "five people from three companies ask at once, and count as three" with scenarios {
  play(() => {
    (mia, id) = (signed_in("admin"), ask_for(customer("ann@acme"), "Export"))
    postpone_until(mia, id, Condition { companies: 4 })
    askers = ["al@acme", "bo@birch", "bea@birch", "cy@cove", "cat@cove"].map(name => customer(name))
    replies = simulate(only: [], () => tasks.map_index(5, i => askers[i].post_call(seconding(id))))
    expect replies.all(reply => reply.status() == 200)
    expect standing(mia, id).company_count == 3 and standing(mia, id).status is :postponed
  })
}

test "nobody seconds what they can't see, or what they've already asked for" with scenarios {
  play(() => {
    (mia, ann, bo) = (signed_in("admin"), customer("ann@acme"), customer("bo@birch"))
    id = ask_for(ann, "Export")
    expect bo.send(seconding(id)) fails e and e.kind is :not_found
    postpone_until(mia, id, Condition { companies: 4 })
    join_to(mia, ask_for(bo, "CSV"), id)
    for asker in [ann, bo] {
      expect asker.send(seconding(id)) fails e and e.message == "You've already asked for this."
    }

    for outsider in [mia, joined("zoe")] {
      expect outsider.send(seconding(id)) fails e and e.kind is :forbidden
    }
  })
}

test "nobody seconds a request that has become something else since they looked" with scenarios {
  play(() => {
    (mia, id) = (signed_in("admin"), ask_for(customer("ann@acme"), "Export"))
    accept_as(mia, id, "Export, for a fee")
    expect customer("bo@birch").send(seconding(id, "Export")) fails e
      and e.code == "changed_elsewhere"
  })
}

test "a title that a manager took back doesn't live on in the voices added under it"
    with scenarios {
  play(() => {
    (mia, ann, bo) = (signed_in("admin"), customer("ann@acme"), customer("bo@birch"))
    id = ask_for(ann, "SSO for anvil makers")
    accept_as(mia, id, "SSO for anvil makers")
    bo.send(seconding(id, "SSO for anvil makers"))
    accept_as(mia, id, "SSO")

    shown = bo.send(Server.requests.details(id))
    expect shown.summary.title == "SSO" and shown.our_asks.map(it => it.title) == ["SSO"]
    expect ann.send(Server.requests.details(id)).our_asks[0].title == "SSO for anvil makers"
  })
}

test "undoing a mistaken join takes a colleague's voice back with the request that they saw"
    with scenarios {
  play(() => {
    (mia, ann, al) = (signed_in("admin"), customer("ann@acme"), customer("al@acme"))
    (id, themes) = (ask_for(ann, "Export"), ask_for(customer("bo@birch"), "Themes"))
    join_to(mia, id, themes)
    al.send(seconding(themes, "Export"))
    accept_as(mia, id, "Export")

    expect standing(mia, themes).company_count == 1
    expect al.send(Server.requests.ours()).map(it => it.id) == [id]
    expect al.send(Server.requests.details(id)).our_asks.map(it => it.author) == ["ann", "al"]
  })
}

// Such a join is refused now, but those that were already saved stay.
test "a title can be taken back from voices whose request was joined to an undecided one" {
  var db = State {}
  for (user_id, company_id) in [
    ("ann", "acme"), ("bo", "birch"), ("bea", "birch"), ("cy", "cove"),
  ] {
    db.placements.put(user_id, company_id)
  }

  (id, other) = (submit_as("ann", edit db, "SSO for anvils"), submit_as("cy", edit db, "SAML"))
  decide(edit db, id, accepted_as("SSO for anvil makers"))
  second_as("bo", edit db, id, "SSO for anvil makers")
  decide(edit db, id, by_mia(:joined(other)))
  second_as("bea", edit db, other, "SSO for anvil makers")
  decide(edit db, id, accepted_as("SSO"))
  if each(false, true) { decide(edit db, id, by_mia(:joined(other))) }

  (ann, bea) = (fake_user("ann"), fake_user("bea"))
  expect requests.ours(bea, db, later).map(it => it.title) == ["SSO"]
  expect requests.details(bea, db, later, id).our_asks.map(it => it.title) == ["SSO", "SSO"]
  expect requests.details(ann, db, later, id).our_asks.map(it => it.title) == ["SSO for anvils"]
}

// A move gave Zoe's ask the title of the request that it then counted toward.
test "so can a title that a move borrowed, from a duplicate that was then joined to an undecided one" {
  var db = State {}
  for (user_id, company_id) in [("ann", "acme"), ("bo", "birch"), ("cy", "cove")] {
    db.placements.put(user_id, company_id)
  }

  id = submit_as("bo", edit db, "Birch payroll feed")
  (lender, other) = (submit_as("cy", edit db, "Cove's pay"), submit_as("cy", edit db, "Wages"))
  decide(edit db, lender, accepted_as("Payroll for sawmills"))
  db.asks.put((id, "moved"), Private("acme", Ask {
    author_id: "zoe",
    title: "Payroll for sawmills",
    reason: "Us too.",
    asked_at: Moment.epoch(),
    moved_from: ["birch"],
    titled_after: lender,
  }))

  decide(edit db, id, by_mia(:joined(other)))
  second_as("ann", edit db, other, "Payroll for sawmills")
  decide(edit db, lender, accepted_as("Payroll"))

  ann = fake_user("ann")
  expect requests.ours(ann, db, later).map(it => it.title) == ["Payroll"]
  expect requests.details(ann, db, later, id).our_asks.map(it => it.title) == ["Payroll", "Payroll"]
}

test "only its author rewords a reason, and not over a newer wording" with scenarios {
  play(() => {
    ann = customer("ann@acme")
    id = ask_for(ann, "Export", "For audits")
    ask_id = copy ann.send(Server.requests.details(id)).our_asks[0].id
    rewording = Server.asking.reword(id, ask_id, Edit.of("For audits", "For fun"))
    for other in [customer("al@acme"), customer("bo@birch"), signed_in("admin")] {
      expect other.send(rewording) fails e and e.kind is :not_found
    }

    _ = ann.send(Server.asking.reword(id, ask_id, Edit.of("For audits", "For tax")))
    expect ann.send(rewording) fails e and e.code == "changed_elsewhere"
  })
}

test "a request that was saved with invisible text still opens, and can be seconded and reworded" {
  var db = State {}
  for user_id in ["ann", "al"] { db.placements.put(user_id, "acme") }
  db.requests.put("old", Request {})
  unseen = Ask { author_id: "ann", title: "\u{200e}", reason: "\u{3164}", asked_at: Moment.epoch() }
  db.asks.put(("old", "0"), Private("acme", unseen))

  second_as("al", edit db, "old", "\u{200e}")
  _ = reword(fake_user("ann"), edit db, "old", "0", Edit.of("\u{3164}", "For audits"))
  expect requests.details(fake_user("ann"), db, later, "old").our_asks.map(it => it.reason)
    == ["For audits", "Us too."]
}

test "what someone asked stays with the company that they've left" with scenarios {
  play(() => {
    (ann, al) = (customer("ann@acme"), customer("al@acme"))
    id = ask_for(ann, "Export")
    _ = add_company("Birch")
    place("ann@acme", "Birch")
    expect ann.send(Server.requests.details(id)) fails e and e.kind is :not_found
    expect al.send(Server.requests.ours()).size == 1
  })
}

test "a company can ask 200 times in a day, and can't flood the desk" with scenarios {
  set_time_limit(2m)
  play(() => {
    (mia, ann, al, bo) =
      (signed_in("admin"), customer("ann@acme"), customer("al@acme"), customer("bo@birch"))
    id = ask_for(bo, "Export")
    accept_as(mia, id, "Export")
    for _ in 0..199 { _ = ask_for(ann, "Themes") }
    ann.send(seconding(id))

    refusal = "Your company has asked 200 times today. Please send the rest tomorrow."
    expect ask_for(ann, "Maps") fails e and e.message == refusal
    kill()
    start([])
    expect al.send(seconding(id)) fails e and e.message == refusal
    _ = ask_for(bo, "Maps")
    wait(15h)
    al.send(seconding(id))
  })
}
