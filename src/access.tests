import calls { Edit, Seen }
import server/access_test { Customer }
import server/scenarios { TestClient, anonymous, checkpoint }
import server/two_worlds
import ../share/conditions { Condition }
import ./asking
import ./hearing
import ./helpers {
  add_company, as_seen, ask_and_postpone, ask_for, customer, email_of, invited, join_to, joined,
  mailed_code, moving, person_named, place, postpone_until, postponing, seconding, signed_in,
  zoe_at_birch,
}
import ./main { play }
import ./people
import ./requests
import ./desk
import ./reset

// This finds each export by itself, and fails if one lets a company see or change what's another's,
// or use what's only for managers. Each company has a request that's still private to it.
test "each route keeps users apart" with scenarios {
  set_time_limit(5m)
  access_test.run(play, set_up_users, [
    :shared("/_calls/account/join"),
    :shared("/_calls/reset/*"),
    :shared_reply("/_calls/requests/board"),
  ])
}

// The tests below each play a scene twice, changing only a secret, and fail if any route then sends
// an outsider something different.
test "only managers can tell what a customer's email address is" with scenarios {
  set_time_limit(5m)
  two_worlds.run(play, worlds => {
    (admin, (bo, _)) = (signed_in("admin"), invited("bo"))
    _ = worlds.secretly_either(
      owner: admin,
      outsiders: [bo, anonymous()],
      () => admin.post_call(Server.people.invite(:customer, "Ann", "ann@example.com")),
      () => admin.post_call(Server.people.invite(:customer, "Ann", "amy@example.com")),
    )
  })
}

test "a customer can't tell who another company's people are" with scenarios {
  set_time_limit(5m)
  two_worlds.run(play, worlds => {
    (mia, ann, birch) = (signed_in("admin"), customer("ann@acme"), add_company("Birch"))
    (id, since) = (export_with_duplicate(ann), checkpoint())
    _ = worlds.secretly_either(
      owner: mia,
      outsiders: [ann],
      () => mia.post_call(Server.people.invite(:customer, "Bo", email_of("bo"), birch)),
      () => mia.post_call(Server.people.invite(:customer, "Boris", email_of("bo"), birch)),
    )

    anonymous().send(Server.reset.set_password(mailed_code("bo", since), "a-password"))
    signed_in("bo").send(seconding(id))
  })
}

test "a customer can't tell which other company asked, or what it wrote" with scenarios {
  set_time_limit(5m)
  two_worlds.run(play, worlds => {
    (mia, ann, bo, cy) =
      (signed_in("admin"), customer("ann@acme"), customer("bo@birch"), customer("cy@cove"))
    (id, di) = (export_with_duplicate(ann), customer("di@dune"))
    _ = worlds.secretly_either(
      owner: mia,
      outsiders: [copy ann, copy di, waiting_customer(mia), anonymous()],
      () => bo.post_call(seconding(id, reason: "For Birch's charts")),
      () => cy.post_call(seconding(id, reason: "For Cove's backups")),
    )

    // Even a right guess at the ask's id and its reason tells them nothing.
    ask_id = copy mia.send(Server.hearing.open(id)).voices[1].asks[0].id
    guess = Server.asking.reword(id, ask_id, Edit.of("For Birch's charts", "Mine"))
    for outsider in [ann, copy di] { expect outsider.send(guess) fails e and e.kind is :not_found }
    di.send(seconding(id))
  })
}

test "a join doesn't tell a customer whose request theirs was joined to" with scenarios {
  set_time_limit(5m)
  two_worlds.run(play, worlds => {
    (mia, ann, bo, cy) =
      (signed_in("admin"), customer("ann@acme"), customer("bo@birch"), customer("cy@cove"))
    (al, di) = (invited("al@acme").0, customer("di@dune"))
    _ = worlds.secretly_either(
      owner: mia,
      outsiders: [copy ann, copy al, copy di],
      () => bo.post_call(Server.asking.submit("Export for Birch", "Charts")),
      () => cy.post_call(Server.asking.submit("Export for Cove", "Backups")),
    )

    theirs = copy mia.send(Server.desk.list())[0].id
    join_to(mia, ask_for(ann, "CSV"), theirs)
    expect di.send(seconding(theirs, "Export for Birch")) fails e and e.kind is :not_found
    expect ann.send(seconding(theirs, "Export for Birch")) fails e and e.code == "changed_elsewhere"
    al.send(seconding(theirs, "CSV"))
  })
}

test "the titles that a customer searches don't tell them what another company wrote"
    with scenarios {
  set_time_limit(5m)
  two_worlds.run(play, worlds => {
    (mia, ann, bo, di) =
      (signed_in("admin"), customer("ann@acme"), customer("bo@birch"), customer("di@dune"))
    _ = worlds.secretly_either(
      owner: mia,
      outsiders: [copy ann, copy di, waiting_customer(mia)],
      () => bo.post_call(Server.asking.submit("Birch payroll feed", "Wages")),
      () => bo.post_call(Server.asking.submit("Birch's bank export", "Loans")),
    )

    theirs = copy mia.send(Server.desk.list())[0].id
    id = export_with_duplicate(ann)
    join_to(mia, theirs, id)
    di.send(seconding(id))
  })
}

test "a customer can't tell what the private reasoning says" with scenarios {
  set_time_limit(5m)
  two_worlds.run(play, worlds => {
    (mia, ann, bo) = (signed_in("admin"), customer("ann@acme"), customer("bo@birch"))
    seen = as_seen(mia, export_with_duplicate(ann))
    condition = Condition { companies: 3 }
    _ = worlds.secretly_either(
      owner: mia,
      outsiders: [copy bo, ann, waiting_customer(mia), anonymous()],
      () => mia.post_call(postponing(seen, condition, reasoning: "Too costly")),
      () => mia.post_call(postponing(seen, condition, reasoning: "They'll stay anyway")),
    )

    bo.send(seconding(seen.value.id))
  })
}

test "a move doesn't tell the new company what someone at the old one wrote" with scenarios {
  set_time_limit(5m)
  two_worlds.run(play, worlds => {
    (mia, ann, bo, zoe) =
      (signed_in("admin"), customer("ann@acme"), customer("bo@birch"), zoe_at_birch())
    _ = worlds.secretly_either(
      owner: mia,
      outsiders: [ann, waiting_customer(mia)],
      () => bo.post_call(Server.asking.submit("Birch payroll feed", "Wages")),
      () => bo.post_call(Server.asking.submit("Birch's bank export", "Loans")),
    )

    seen = copy zoe.send(Server.requests.ours())[0]
    zoe.send(seconding(seen.id, seen.title))
    join_to(mia, seen.id, export_with_duplicate(customer("cy@cove")))
    place("zoe", "acme")
    mia.send(moving(seen.id))
    postpone_until(mia, seen.id, Condition { companies: 3 })
  })
}

test "a move doesn't tell the new company which the old one was" with scenarios {
  set_time_limit(5m)
  two_worlds.run(play, worlds => {
    (mia, ann, zoe) = (signed_in("admin"), customer("ann@acme"), joined("zoe"))
    (birch, cove, seen) = (add_company("Birch"), add_company("Cove"), Seen.of(person_named("zoe")))
    id = export_with_duplicate(ann)
    _ = worlds.secretly_either(
      owner: mia,
      outsiders: [ann, waiting_customer(mia)],
      () => mia.post_call(Server.people.place(seen, birch)),
      () => mia.post_call(Server.people.place(seen, cove)),
    )

    zoe.send(seconding(id))
    place("zoe", "acme")
    mia.send(moving(id))
  })
}

// The duplicate also shows two_worlds how to call `join`.
fn export_with_duplicate(asker: TestClient) -> Text {
  id = ask_and_postpone(asker, "Export", companies: 3)
  join_to(signed_in("admin"), ask_for(asker, "CSV"), id)
  id
}

// This also shows two_worlds how to accept an invitation, and how to withdraw one.
fn waiting_customer(manager: TestClient) -> TestClient {
  manager.send(Server.people.invite(:customer, "Zed", email_of("zed")))
  manager.send(Server.people.withdraw(person_named("zed").id))
  invited("wyn").0
}

// What a manager may use comes after `except`, so a route that's added later has to refuse them
// too.
const only_for_admins = """
  /_calls/people/* except /_calls/people/list /_calls/people/invite /_calls/people/withdraw
  /_calls/people/set_disabled /_calls/people/place
  """

// This is called for each of two users, on one server. If the test can't make an export work, it
// prints a line to add here, and a release waits for that.
fn set_up_users(name: Str) -> Customer {
  (user, signed_out, admin) = (customer("{name}@{name}"), joined("old-{name}"), signed_in("admin"))
  expect signed_out.post("/_calls/sign_out", "").status() == 204
  ((clerk, _), (leaver, leaver_id)) =
    (invited("clerk-{name}", :manager), invited("left-{name}", :manager))
  colleague = customer("other-{name}@{name}")
  id = ask_for(user, "Export for {name}", "{name} has audits")
  ask_id = copy user.send(Server.requests.details(id)).our_asks[0].id
  _ = user.send(Server.asking.reword(id, ask_id, Edit.of("{name} has audits", "{name} pays tax")))
  colleague.send(seconding(id, "Export for {name}", "{name} has charts"))
  Customer {
    people: [user, colleague],
    staff: [copy admin, copy clerk],  // They may see every user's data.
    staff_only: [
      "/_calls/companies/*", "/_calls/deciding/*", "/_calls/desk/*", "/_calls/hearing/*",
      "/_calls/moving/*", "/_calls/people/*",
    ],
    refused: [(signed_out, "/_calls/account/me"), (clerk, only_for_admins)],
    leavers: [(leaver, admin.new_call(Server.people.set_disabled(leaver_id, true)))],
  }
}
