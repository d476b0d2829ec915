import tasks
import test_tabs { css }
import server/scenarios { TestClient, kill, start, wait }
import ../share/conditions { Condition }
import ./desk
import ./hearing
import ./helpers {
  accept_as, ask_for, customer, invited, join_to, moving, person_named, place, postpone_until,
  seconding, signed_in, standing, zoe_at_birch,
}
import ./main { play }
import ./people
import ./requests

fn move_by_form(manager: TestClient, id: Str) {
  tab = manager.open_tab("/desk/{id}")
  tab.click("Move zoe's ask to acme")
  tab.type("Why are you moving it?", "Placed by mistake")
  tab.click("Move it")
}

fn reasons_seen_by(client: TestClient, id: Str) -> List<Text> {
  client.send(Server.requests.details(id)).our_asks.map(it => "{it.author}: {it.reason}")
}

// Returns each different title that they can read or search, on their lists and a request's page.
fn titles_sent_to(client: TestClient, id: Str) -> List<Text> {
  page = client.send(Server.requests.details(id))
  lists = client.send(Server.requests.ours()) + client.send(Server.requests.board())
  listed = lists.filter(it => it.id == page.summary.id)
  summarized = ([page.summary] + listed).flat_map(it => [it.title] + it.asked_titles)
  Set.of(summarized + page.our_asks.map(it => it.title)).into_list()
}

test "a manager undoes a slip in placing someone" with scenarios, test_tabs {
  play(() => {
    (mia, ann, bo) = (signed_in("admin"), customer("ann@acme"), customer("bo@birch"))
    (id, zoe) = (ask_for(ann, "Audit log", "For audits"), zoe_at_birch())
    postpone_until(mia, id, Condition { companies: 2 }, "Audit log")
    zoe.send(seconding(id, "Audit log"))
    expect standing(mia, id).status is :due
    place("zoe", "acme")
    expect standing(mia, id).status is :due

    move_by_form(mia, id)
    expect ann.open_tab("/requests/{id}").texts(css(".badge, .meter strong, .asks .written"))
      == ["Postponed", "1 of 2 companies", "For audits", "Us too."]
    expect bo.send(Server.requests.ours()).is_empty()
    page = bo.send(Server.requests.details(id))
    expect page.our_asks.is_empty() and page.decisions.size == 1

    own = zoe.open_tab("/requests/{id}")
    own.click("Reword")
    own.type("Your reason", "For tax")
    own.click("Save")
    expect reasons_seen_by(ann, id) == ["ann: For audits", "zoe: For tax"]

    kill()
    start([])
    record = mia.open_tab("/desk/{id}")
    expect record.texts(css(".record > li:first-child :is(.byline > *, p:not(.byline))")) == [
      "An ask was moved",
      "Mar 1, 2027, by Admin",
      "zoe's ask went from birch to acme.",
      "Placed by mistake",
    ]
    expect not record.is_visible("Move this ask")
  })
}

type Way = new_request | own_duplicate | public_voice | voice_beside_bo | voice_for_duplicate

test "however someone asked, a move leaves the old company nothing of theirs, and brings nothing else"
    with scenarios, test_tabs {
  set_time_limit(2m)
  play(() => {
    (mia, ann, bo, zoe) =
      (signed_in("admin"), customer("ann@acme"), customer("bo@birch"), zoe_at_birch())
    way = Way.all[each(0..Way.all.size)]
    is_bo_first = way is :voice_beside_bo | :voice_for_duplicate
    first = if is_bo_first {
      ask_for(bo, "Birch payroll feed", "For Birch's bank")
    } else if way is :public_voice {
      ask_for(customer("cy@cove"), "Export")
    } else {
      ask_for(zoe, "Export", "Us too.")
    }

    if is_bo_first { zoe.send(seconding(first, "Birch payroll feed")) }
    is_joined = way is :own_duplicate | :voice_for_duplicate
    id = if is_joined { ask_for(customer("cy@cove"), "Export") } else { first }
    if is_joined { join_to(mia, first, id) }
    postpone_until(mia, id, Condition { companies: 9 })
    if way is :public_voice { zoe.send(seconding(id)) }
    count = standing(mia, id).company_count

    place("zoe", "acme")
    move_by_form(mia, id)
    expect standing(mia, id).company_count == (if is_bo_first { count + 1 } else { count })
    expect reasons_seen_by(ann, id) == ["zoe: Us too."]
    expect reasons_seen_by(bo, id) == (if is_bo_first { ["bo: For Birch's bank"] } else { [] })
    expect not ann.post_call(Server.requests.details(id)).body.lower_ascii().contains("birch")
  })
}

test "both of an author's asks stay, the old company keeps its own, and nothing else is moved"
    with scenarios {
  play(() => {
    (mia, ann, bo) = (signed_in("admin"), customer("ann@acme"), customer("bo@birch"))
    (id, zoe) = (ask_for(ann, "Export", "For audits"), zoe_at_birch())
    postpone_until(mia, id, Condition { companies: 2 })
    for asker in [copy zoe, copy bo] { asker.send(seconding(id)) }
    place("zoe", "acme")
    zoe.send(seconding(id, reason: "Again"))
    for other in [copy ann, copy bo, zoe] {
      expect other.send(moving(id)) fails e and e.kind is :forbidden
    }

    mia.send(moving(id))
    expect mia.send(Server.desk.queue()).due
        .map(it => "{it.entry.standing.company_count}: {it.last_ruling.reasoning}")
      == ["2: Too costly"]
    expect reasons_seen_by(ann, id) == ["ann: For audits", "zoe: Us too.", "zoe: Again"]
    expect reasons_seen_by(bo, id) == ["bo: Us too."]
    for author in ["bo", "zoe"] {
      expect mia.send(moving(id, author)) fails e
        and e.message == "This already counts for its author's company."
    }
  })
}

test "a voice under a colleague's title can't be moved until there's a public one" with scenarios {
  play(() => {
    (mia, ann, zoe) = (signed_in("admin"), customer("ann@acme"), zoe_at_birch())
    id = ask_for(customer("bo@birch"), "Birch payroll feed")
    zoe.send(seconding(id, "Birch payroll feed"))
    place("zoe", "acme")
    expect mia.send(moving(id)) fails e and e.message.ends_with("Accept or postpone it first.")

    postpone_until(mia, id, Condition { companies: 2 }, "Payroll export")
    mia.send(moving(id))
    expect standing(mia, id).status is :due
    for client in [ann, zoe] { expect titles_sent_to(client, id) == ["Payroll export"] }
  })
}

test "someone's own request is moved with its title, and leaves the old company" with scenarios {
  play(() => {
    (mia, ann, bo) = (signed_in("admin"), customer("ann@acme"), customer("bo@birch"))
    id = ask_for(zoe_at_birch(), "Dark mode")
    place("zoe", "acme")
    mia.send(moving(id))
    expect ann.send(Server.requests.ours()).map(it => "{it.title}: {it.standing.company_count}")
      == ["Dark mode: 1"]
    expect bo.send(Server.requests.details(id)) fails e and e.kind is :not_found
  })
}

test "a title that a move borrowed can be taken back, and no separation brings back the old one"
    with scenarios {
  play(() => {
    (mia, ann, cy, zoe) =
      (signed_in("admin"), customer("ann@acme"), customer("cy@cove"), zoe_at_birch())
    (id, lead) = (ask_for(customer("bo@birch"), "Birch payroll feed"), ask_for(cy, "Cove's pay"))
    zoe.send(seconding(id, "Birch payroll feed"))
    join_to(mia, id, lead)
    accept_as(mia, lead, "Payroll for sawmills")
    place("zoe", "acme")
    mia.send(moving(id))

    wages = ask_for(cy, "Cove's wages")
    accept_as(mia, wages, "Wages")
    join_to(mia, id, wages)
    ann.send(seconding(wages, "Wages"))
    accept_as(mia, lead, "Payroll")
    expect titles_sent_to(ann, id) == ["Wages", "Payroll"]

    place("zoe", "cove")
    mia.send(moving(id))
    accept_as(mia, id, "Bank feed")
    for client in [ann, cy] { expect titles_sent_to(client, id) == ["Bank feed"] }
  })
}

test "a move isn't made to a company that the public words name, unless that has already asked"
    with scenarios {
  play(() => {
    (mia, ann, zoe) = (signed_in("admin"), customer("ann@acme"), zoe_at_birch())
    id = ask_for(zoe, "Export")
    accept_as(mia, id, "Export", "Acme wants this too")
    place("zoe", "acme")
    expect mia.send(moving(id)) fails e and e.message.contains("names acme")
    if each(true, false) { ann.send(seconding(id)) } else { accept_as(mia, id, "Export") }
    mia.send(moving(id))
  })
}

test "an ask isn't moved from a stale screen, or once its author is a manager" with scenarios {
  play(() => {
    (mia, _, _) = (signed_in("admin"), customer("ann@acme"), customer("cy@cove"))
    id = ask_for(zoe_at_birch(), "Export")
    place("zoe", "acme")
    stale = moving(id)
    place("zoe", "cove")
    expect mia.send(stale) fails e and e.code == "changed_elsewhere"
    mia.send(Server.people.set_role(person_named("zoe").id, :manager))
    expect mia.send(moving(id)) fails e and e.message == "Its author is no longer a customer."
  })
}

test "a move changes neither company's asks for the day, and isn't stopped by them" with scenarios {
  set_time_limit(2m)
  play(() => {
    (mia, ann, bo, zoe) =
      (signed_in("admin"), customer("ann@acme"), customer("bo@birch"), zoe_at_birch())
    (first, second) = (ask_for(zoe, "Export"), ask_for(zoe, "Maps"))
    for _ in 0..198 { _ = (ask_for(ann, "Themes"), ask_for(bo, "Themes")) }
    place("zoe", "acme")
    mia.send(moving(first))
    _ = (ask_for(ann, "Themes"), ask_for(ann, "Themes"))
    mia.send(moving(second))
    for asker in [ann, bo] {
      expect ask_for(asker, "Themes") fails e and e.message.contains("asked 200 times")
    }
  })
}

test "a move stays in the record of each request that the ask counted toward, in its turn"
    with scenarios, test_tabs {
  play(() => {
    (admin, mia) = (signed_in("admin"), invited("mia", :manager).0)
    (id, duplicate) = (ask_for(customer("ann@acme"), "Export"), ask_for(zoe_at_birch(), "CSV"))
    join_to(admin, duplicate, id)
    place("zoe", "acme")
    wait(24h)
    mia.send(moving(id))
    wait(24h)
    accept_as(admin, duplicate, "CSV")

    expect admin.open_tab("/desk/{id}").texts(css(".record .byline > *"))
      == ["A duplicate left", "Mar 3, 2027, by Admin", "An ask was moved", "Mar 2, 2027, by mia"]
    expect admin.open_tab("/desk/{duplicate}").texts(css(".record strong"))
      == ["Accepted", "An ask was moved", "Joined"]
  })
}

test "a move isn't sent elsewhere if its author is placed again while the form is open"
    with scenarios, test_tabs {
  play(() => {
    (mia, _, cy) = (signed_in("admin"), customer("ann@acme"), customer("cy@cove"))
    id = ask_for(zoe_at_birch(), "Export")
    place("zoe", "acme")
    tab = mia.open_tab("/desk/{id}")
    tab.click("Move zoe's ask to acme")
    tab.type("Why are you moving it?", "Placed by mistake")
    place("zoe", "cove")
    wait(5s)
    tab.click("Move it")
    expect tab.has_text(css("body"), "has changed since")
    expect cy.send(Server.requests.ours()).is_empty()
  })
}

test "of two managers who move an ask as its author asks again, one succeeds" with scenarios {
  play(() => {
    (managers, ann) = (["mia", "max"].map(name => invited(name, :manager).0), customer("ann@acme"))
    (id, zoe) = (ask_for(ann, "Export"), zoe_at_birch())
    postpone_until(managers[0], id, Condition { companies: 2 })
    zoe.send(seconding(id))
    place("zoe", "acme")
    call = moving(id)
    replies = simulate(only: [], () => tasks.map_index(3, i => {
      if i < 2 { managers[i].post_call(call) } else { zoe.post_call(seconding(id)) }
    }))

    expect replies[..2].count(reply => reply.status() == 200) == 1
    expect replies[..2].count(reply => reply.contains("changed since you saw it")) == 1
    has_asked_again = replies[2].status() == 200
    expect has_asked_again or replies[2].contains("You've already asked for this.")
    expect reasons_seen_by(ann, id).size == (if has_asked_again { 3 } else { 2 })
    heard = managers[0].send(Server.hearing.open(id))
    expect heard.moves.size == 1 and heard.entry.standing.company_count == 1
  })
}

test "a move is made and recorded once, even if the server crashes or its disk fails"
    with scenarios {
  play(() => {
    (mia, ann, id) = (signed_in("admin"), customer("ann@acme"), ask_for(zoe_at_birch(), "Export"))
    place("zoe", "acme")
    (same_call, call) = (mia.with_header("idempotency-key", "k1"), moving(id))
    _ = simulate(() => same_call.post_call(call))
    same_call.send(call)
    expect mia.send(Server.hearing.open(id)).moves.size == 1 and reasons_seen_by(ann, id).size == 1
  })
}
