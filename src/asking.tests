import tasks
import server/scenarios { TestClient, anonymous, kill, start, wait }
import ../share/conditions { Condition }
import ./helpers {
  accept_as, add_company, ask_for, customer, join_to, joined, person_named, place, postpone_until,
  seconding, signed_in, standing,
}
import ./main { play }
import ./people
import ./requests

test "an undecided request is seen by its own company, and by no other" with scenarios {
  play(() => {
    (ann, al, bo) = (customer("ann@acme"), customer("al@acme"), customer("bo@birch"))
    id = ask_for(ann, "Export", "For our audit")
    expect al.send(Server.requests.ours()).map(it => it.title) == ["Export"]
    expect al.send(Server.requests.details(id)).our_asks.map(it => "{it.author}: {it.reason}")
      == ["ann: For our audit"]
    expect bo.send(Server.requests.ours()).is_empty()
    expect bo.send(Server.requests.details(id)) fails e and e.message == "There's no such request."
  })
}

test "only a customer who has been placed can ask" with scenarios {
  play(() => {
    waiting = joined("zoe")
    expect ask_for(anonymous(), "Export") fails e and e.kind is :signed_out
    expect ask_for(waiting, "Export") fails e and e.message.contains("place you in your company")
    expect waiting.send(Server.requests.ours()) fails e and e.kind is :forbidden
    expect ask_for(signed_in("admin"), "Export") fails e and e.message == "Only customers can ask."
  })
}

test "a customer who is made a manager can no longer ask for their company" with scenarios {
  play(() => {
    (mia, bo, id) =
      (signed_in("admin"), customer("bo@birch"), ask_for(customer("ann@acme"), "Export"))
    postpone_until(mia, id, Condition { companies: 2 })
    mia.send(Server.people.set_role(person_named("bo@birch").id, :manager))
    expect ask_for(bo, "CSV") fails e and e.message == "Only customers can ask."
    expect bo.send(seconding(id)) fails e and e.message == "Only customers can ask."
  })
}

test "a request is saved once, even if it's sent again after the server is killed" with scenarios {
  play(() => {
    ann = customer("ann@acme")
    same_call = ann.with_header("idempotency-key", "k1")
    id = ask_for(same_call, "Export")
    kill()
    start([])
    expect ask_for(same_call, "Export") == id
    expect ann.send(Server.requests.ours()).size == 1
  })
}

test "five people from three companies ask at once, and count as three" with scenarios {
  play(() => {
    (mia, id) = (signed_in("admin"), ask_for(customer("ann@acme"), "Export"))
    postpone_until(mia, id, Condition { companies: 4 })
    askers = ["al@acme", "bo@birch", "bea@birch", "cy@cove", "cat@cove"].map(name => customer(name))
    replies = simulate(only: [], () => tasks.map_index(5, i => askers[i].post_call(seconding(id))))
    expect replies.all(reply => reply.status() == 200)
    expect standing(mia, id).company_count == 3 and standing(mia, id).status is :postponed
  })
}

test "nobody seconds what they can't see, or what they've already asked for" with scenarios {
  play(() => {
    (mia, ann, bo) = (signed_in("admin"), customer("ann@acme"), customer("bo@birch"))
    id = ask_for(ann, "Export")
    expect bo.send(seconding(id)) fails e and e.kind is :not_found
    postpone_until(mia, id, Condition { companies: 4 })
    join_to(mia, ask_for(bo, "CSV"), id)
    for asker in [ann, bo] {
      expect asker.send(seconding(id)) fails e and e.message == "You've already asked for this."
    }

    for outsider in [mia, joined("zoe")] {
      expect outsider.send(seconding(id)) fails e and e.kind is :forbidden
    }
  })
}

test "nobody seconds a request that has become something else since they looked" with scenarios {
  play(() => {
    (mia, id) = (signed_in("admin"), ask_for(customer("ann@acme"), "Export"))
    accept_as(mia, id, "Export, for a fee")
    expect customer("bo@birch").send(seconding(id, "Export")) fails e
      and e.code == "changed_elsewhere"
  })
}

test "a title that a manager took back doesn't live on in the voices added under it"
    with scenarios {
  play(() => {
    (mia, ann, bo) = (signed_in("admin"), customer("ann@acme"), customer("bo@birch"))
    id = ask_for(ann, "SSO for anvil makers")
    accept_as(mia, id, "SSO for anvil makers")
    bo.send(seconding(id, "SSO for anvil makers"))
    accept_as(mia, id, "SSO")

    shown = bo.send(Server.requests.details(id))
    expect shown.summary.title == "SSO" and shown.our_asks.map(it => it.title) == ["SSO"]
    expect ann.send(Server.requests.details(id)).our_asks[0].title == "SSO for anvil makers"
  })
}

test "undoing a mistaken join takes a colleague's voice back with the request that they saw"
    with scenarios {
  play(() => {
    (mia, ann, al) = (signed_in("admin"), customer("ann@acme"), customer("al@acme"))
    (id, themes) = (ask_for(ann, "Export"), ask_for(customer("bo@birch"), "Themes"))
    join_to(mia, id, themes)
    al.send(seconding(themes, "Export"))
    accept_as(mia, id, "Export")

    expect standing(mia, themes).company_count == 1
    expect al.send(Server.requests.ours()).map(it => it.id) == [id]
    expect al.send(Server.requests.details(id)).our_asks.map(it => it.author) == ["ann", "al"]
  })
}

test "only its author rewords a reason, and not over a newer wording" with scenarios {
  play(() => {
    ann = customer("ann@acme")
    id = ask_for(ann, "Export", "For audits")
    ask_id = copy ann.send(Server.requests.details(id)).our_asks[0].id
    rewording = Server.asking.reword(id, ask_id, Edit.of("For audits", "For fun"))
    for other in [customer("al@acme"), customer("bo@birch"), signed_in("admin")] {
      expect other.send(rewording) fails e and e.kind is :not_found
    }

    _ = ann.send(Server.asking.reword(id, ask_id, Edit.of("For audits", "For tax")))
    expect ann.send(rewording) fails e and e.code == "changed_elsewhere"
  })
}

test "a reason is marked as edited once its words have changed, even if they're changed back"
    with scenarios {
  play(() => {
    ann = customer("ann@acme")
    id = ask_for(ann, "Export", "For audits")
    for (reason, is_edited) in [("For audits", false), ("For tax", true), ("For audits", true)] {
      shown = copy ann.send(Server.requests.details(id)).our_asks[0]
      _ = ann.send(Server.asking.reword(id, shown.id, Edit.of(shown.reason, reason)))
      saved = copy ann.send(Server.requests.details(id)).our_asks[0]
      expect saved.reason == reason and saved.is_edited == is_edited
    }
  })
}

test "what someone asked stays with the company that they've left" with scenarios {
  play(() => {
    (ann, al) = (customer("ann@acme"), customer("al@acme"))
    id = ask_for(ann, "Export")
    _ = add_company("Birch")
    place("ann@acme", "Birch")
    expect ann.send(Server.requests.details(id)) fails e and e.kind is :not_found
    expect al.send(Server.requests.ours()).size == 1
  })
}

test "a company can ask 200 times in a day, and can't flood the desk" with scenarios {
  set_time_limit(2m)
  play(() => {
    (mia, ann, al, bo) =
      (signed_in("admin"), customer("ann@acme"), customer("al@acme"), customer("bo@birch"))
    id = ask_for(bo, "Export")
    accept_as(mia, id, "Export")
    for _ in 0..199 { _ = ask_for(ann, "Themes") }
    ann.send(seconding(id))

    refusal = "Your company has asked 200 times today. Please send the rest tomorrow."
    expect ask_for(ann, "Maps") fails e and e.message == refusal
    kill()
    start([])
    expect al.send(seconding(id)) fails e and e.message == refusal
    _ = ask_for(bo, "Maps")
    wait(15h)
    al.send(seconding(id))
  })
}
