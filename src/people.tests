import test_tabs { css }
import server/scenarios { TestClient, anonymous, checkpoint }
import ./account
import ./helpers {
  add_company, ask_for, customer, email_of, invited, joined, mailed_code, person_named, signed_in,
}
import ./main { play }
import ./people
import ./reset
import ./roles { Role }
import ./requests

test "an admin invites someone as a manager, demotes them, and disables them"
    with scenarios, test_tabs {
  play(() => {
    (office, since) = (signed_in("admin").open_tab("/account"), checkpoint())
    office.click("People")
    office.click("Invite someone")
    office.type("Their name", "ann")
    office.type("Their email", "ann@example.com")
    office.type("Their role", "manager")
    office.click("Invite")
    anonymous().send(Server.reset.set_password(mailed_code("ann", since), "a-password"))

    ann = signed_in("ann")
    expect ann.send(Server.people.list()).size == 2
    office.click("Change ann@example.com")
    office.click("Make customer")
    expect ann.send(Server.people.list()) fails e and e.kind is :forbidden
    office.click("Change ann@example.com")
    office.click("Disable")
    expect not office.is_visible("Place ann@example.com")
    expect ann.send(Server.people.list()) fails e and e.kind is :signed_out
  })
}

test "managers can't give a role, or change their equals or an admin" with scenarios {
  play(() => {
    ((ann, _), _) = (invited("ann", :manager), invited("bo", :manager))
    inviting = Server.people.invite(:manager, "cy", "cy@example.com")
    expect ann.send(inviting) fails e and e.kind is :forbidden
    for person in ann.send(Server.people.list()) {
      expect ann.send(Server.people.set_disabled(person.id, true)) fails e and e.kind is :forbidden
    }
  })
}

test "an admin can disable another, even the first, but not themselves" with scenarios {
  play(() => {
    ((ann, ann_id), first) = (invited("ann", :admin), signed_in("admin"))
    ann.send(Server.people.set_disabled(person_named("admin").id, true))
    expect first.send(Server.people.list()) fails e and e.kind is :signed_out
    expect ann.send(Server.people.set_disabled(ann_id, true)) fails e and e.kind is :forbidden
  })
}

test "a disabled customer can't sign in, and has their requests again once they're enabled"
    with scenarios {
  play(() => {
    _ = ask_for(customer("bo@birch"), "Export")
    (admin, id) = (signed_in("admin"), person_named("bo@birch").id)
    admin.send(Server.people.set_disabled(id, true))
    expect anonymous().send(Server.account.sign_in(email_of("bo@birch"), "a-password")) fails e
      and e.message == "That account has been disabled."
    admin.send(Server.people.set_disabled(id, false))
    expect signed_in("bo@birch").send(Server.requests.ours()).map(it => it.title) == ["Export"]
  })
}

test "a withdrawn invitation ends its link, frees its address and gives no role" with scenarios {
  play(() => {
    (admin, since) = (signed_in("admin"), checkpoint())
    admin.send(Server.people.invite(:manager, "Zed", email_of("zed")))
    code = mailed_code("zed", since)
    admin.send(Server.people.withdraw(person_named("zed").id))
    expect admin.send(Server.people.list()).map(it => it.name) == ["Admin"]
    expect anonymous().send(Server.reset.set_password(code, "a-password")) fails e
      and e.message == "This link has been used or has expired."
    expect joined("zed").send(Server.account.me()).role is :customer
  })
}

fn company_of(name: Str) -> Text? { person_named(name).company }

test "someone who joins or is invited is placed by their email's exact domain" with scenarios {
  play(() => {
    _ = add_company("Acme", "acme.example")
    for name in ["ann@ACME", "mal@notacme", "max@acme.example.evil"] { _ = joined(name) }
    _ = invited("al@acme")
    expect company_of("ann@ACME") == "Acme" and company_of("al@acme") == "Acme"
    expect company_of("mal@notacme") is none and company_of("max@acme.example.evil") is none
  })
}

test "a manager places a newcomer, moves them, and invites a colleague" with scenarios, test_tabs {
  play(() => {
    _ = (add_company("Acme", "acme.example"), add_company("Birch"), joined("zoe"))
    tab = signed_in("admin").open_tab("/people")
    expect tab.texts(css("td strong")) == ["zoe", "Admin"]
    tab.click("Place zoe@example.com")
    tab.type("Their company", "Acme")
    tab.click("Place")
    expect company_of("zoe") == "Acme"

    tab.click("Change zoe@example.com")
    tab.click("Move to another company")
    tab.type("Their company", "Birch")
    tab.click("Place")
    expect company_of("zoe") == "Birch"

    tab.click("Invite someone")
    tab.type("Their name", "bo")
    tab.type("Their email", "bo@acme.example")
    tab.type("Their company", "Birch")
    for role in ["manager", "customer"] { tab.type("Their role", role) }  // This keeps the company.
    tab.click("Invite")
    expect company_of("bo@acme") == "Birch"
  })
}

test "nobody places themselves, and only a customer is placed, in a real company" with scenarios {
  play(() => {
    (acme, admin, mal) = (add_company("Acme"), signed_in("admin"), joined("mal"))
    (customer, manager) = (Seen.of(person_named("mal")), Seen.of(person_named("admin")))
    expect mal.send(Server.people.place(customer, acme)) fails e and e.kind is :forbidden
    expect admin.send(Server.people.place(customer, "nowhere")) fails e and e.kind is :not_found
    expect admin.send(Server.people.place(manager, acme)) fails e and e.kind is :invalid
  })
}

test "a screen that's out of date doesn't undo another manager's placing" with scenarios {
  play(() => {
    (acme, birch, admin, _) =
      (add_company("Acme"), add_company("Birch"), signed_in("admin"), joined("zoe"))
    seen = Seen.of(person_named("zoe"))
    admin.send(Server.people.place(seen, acme))
    expect admin.send(Server.people.place(seen, birch)) fails e and e.code == "changed_elsewhere"
  })
}

test "inviting someone again undoes a mistaken choice of company" with scenarios {
  play(() => {
    (admin, birch) = (signed_in("admin"), add_company("Birch"))
    admin.send(Server.people.invite(:customer, "zoe", email_of("zoe"), birch))
    (zoe, _) = invited("zoe")
    expect zoe.send(Server.requests.ours()) fails e and e.kind is :forbidden
  })
}

test "a second invitation leaves nothing of the first" with scenarios {
  play(() => {
    (admin, _, birch) =
      (signed_in("admin"), add_company("Acme", "acme.example"), add_company("Birch"))
    domain = each("acme", "elsewhere")
    (twice, once) = ("twice@{domain}", "once@{domain}")
    offers: List<(Role, Text?)> = [(:customer, birch), (:customer, none), (:manager, none)]
    (first, last) = (offers[each(0..3)], offers[each(0..3)])
    admin.send(Server.people.invite(first.0, "Zed", email_of(twice), first.1))
    for name in [twice, once] {
      admin.send(Server.people.invite(last.0, "Zoe", email_of(name), last.1))
      expect person_named(name).role == last.0 and person_named(name).name == "Zoe"

      // A manager's company would only show once they were made a customer.
      admin.send(Server.people.set_role(person_named(name).id, :customer))
    }

    expect company_of(twice) == company_of(once)
  })
}
