import test_tabs { css }
import server/scenarios { becomes_true, kill, start, wait }
import ../share/conditions { Condition }
import ./helpers {
  accept_as, ask_for, customer, invited, join_to, march, postpone_until, signed_in, standing,
}
import ./main { play }
import ./requests

test "a hearing groups the asks by company, and keeps every decision" with scenarios, test_tabs {
  play(() => {
    (mia, id) = (invited("mia", :manager).0, ask_for(customer("ann@acme"), "Export", "For audits"))
    postpone_until(signed_in("admin"), id, Condition { companies: 2 })
    join_to(mia, ask_for(customer("bo@birch"), "CSV", "For charts"), id)
    join_to(mia, ask_for(customer("al@acme"), "Backup", "For safety"), id)
    wait(24h)
    accept_as(mia, id, "Export", "Coming in May")

    tab = mia.open_tab("/desk/{id}")
    expect tab.is_visible("Asked 3 times, by 2 companies")
    expect tab.texts(css(".asking-company :is(h3, strong, .written)"))
      == ["acme", "ann", "For audits", "al", "For safety", "birch", "bo", "For charts"]
    expect tab.texts(css(".record :is(.byline > *, .terms, .written)")) == [
      "Accepted",
      "Mar 2, 2027, by mia, when 2 companies had asked",
      "Coming in May",
      "Worth it",
      "Postponed",
      "Mar 1, 2027, by Admin, when 1 company had asked",
      "Another hearing once 2 different companies have asked",
      "Too costly",
    ]
    expect tab.texts(css("#duplicates a")) == ["CSV", "Backup"]
    tab.click(css("#duplicates a", text: "CSV"))
    expect tab.is_visible("A duplicate of Export")
  })
}

test "a customer can't open the desk, or the hearing of their own request" with scenarios {
  play(() => {
    ann = customer("ann@acme")
    expect ann.send(Server.hearing.open(ask_for(ann, "Export"))) fails e and e.kind is :forbidden
    expect ann.send(Server.desk.queue()) fails e and e.kind is :forbidden
    expect ann.send(Server.desk.list()) fails e and e.kind is :forbidden
  })
}

test "a request's record says which duplicate left, and customers see only the count"
    with scenarios, test_tabs {
  play(() => {
    (admin, mia, ann) = (signed_in("admin"), invited("mia", :manager).0, customer("ann@acme"))
    (id, paint) = (ask_for(ann, "Print"), ask_for(customer("cy@cove"), "Paint"))
    paper = ask_for(customer("bo@birch"), "Paper copy")
    postpone_until(admin, id, Condition { companies: 3 }, "Print")
    join_to(admin, paint, paper)
    join_to(admin, paper, id)
    expect standing(mia, id).status is :due
    wait(24h)
    postpone_until(mia, paint, Condition { companies: 2 }, "Paint")

    tab = admin.open_tab("/desk/{id}")
    expect tab.texts(css(".badge, .meter strong")) == ["Postponed", "2 of 3 companies"]
    expect tab.texts(css(".record .byline > *")) == [
      "A duplicate left",
      "Mar 2, 2027, by mia",
      "Postponed",
      "Mar 1, 2027, by Admin, when 1 company had asked",
    ]
    expect tab.is_visible("Paint was separated, and stopped counting toward this.")

    page = ann.open_tab("/requests/{id}")
    expect page.texts(css(".record strong, .meter strong")) == ["2 of 3 companies", "Postponed"]
    expect not ann.post_call(Server.requests.details(id)).contains("Paint")
  })
}

test "an undecided request's record names the duplicate that was joined elsewhere"
    with scenarios, test_tabs {
  play(() => {
    (mia, ann) = (signed_in("admin"), customer("ann@acme"))
    [paint, paper, id, other] =
      ["Paint", "Paper copy", "Print", "Fax"].map(title => ask_for(ann, title)) else panic("four")
    join_to(mia, paint, paper)
    join_to(mia, paper, id)
    join_to(mia, paper, other)
    kill()
    start([])
    expect mia.open_tab("/desk/{id}").texts(css(".record li > p:last-child"))
      == ["Paper copy was joined elsewhere, and stopped counting toward this."]
  })
}

// ## The form

test "a manager is told what's wrong with a condition, and then postpones once"
    with scenarios, test_tabs {
  play(() => {
    (mia, id) = (signed_in("admin"), ask_for(customer("ann@acme"), "Export for Acme"))
    tab = mia.open_tab("/desk/{id}")
    tab.type("Your reasoning", "Too costly")
    tab.click("Postpone it")
    expect tab.has_text(css("form"), "Choose a date, a number of companies, or both.")
    tab.type("Or until this date", "2027-02-27")
    tab.click("Postpone it")
    expect tab.is_visible("Choose a date after today, which is 2027-03-01 in UTC.")
    tab.type("Or until this date", "2027-03-11")
    tab.type("Until this many companies ask", "4")
    tab.click("Postpone it")
    expect tab.is_visible("This names acme, and every customer would see it. Reword it.")

    tab.type("Public title", "Export")
    tab.set_network(:lost_reply(1))
    tab.click("Postpone it")
    wait(45s)
    expect tab.texts(css("h1")) == ["Export"] and tab.count(css(".record > li")) == 1
    expect tab.texts(css(".meter :is(strong, small)"))
      == ["1 of 4 companies", "3 more to go", "Mar 11, 2027", "10 days to go"]
    expect tab.value("Your reasoning") == "" and tab.value("Public title") == "Export"
  })
}

test "a look at the Join tab doesn't publish the title that the manager had replaced"
    with scenarios, test_tabs {
  play(() => {
    id = ask_for(customer("ann@acme"), "SSO for our anvil factory")
    tab = signed_in("admin").open_tab("/desk/{id}")
    tab.type("Public title", "SSO")
    tab.type("Your reasoning", "Worth it")
    tab.click("Join")
    tab.click("Accept")
    tab.click("Accept it")
    expect customer("bo@birch").send(Server.requests.board()).map(it => it.title) == ["SSO"]
  })
}

test "all that a manager typed is saved, whichever tabs they looked at" with scenarios, test_tabs {
  play(() => {
    (mia, id) = (signed_in("admin"), ask_for(customer("ann@acme"), "SSO for anvils"))
    tab = mia.open_tab("/desk/{id}")
    tab.type("Until this many companies ask", "4")
    tab.type("Or until this date", "2027-03-11")
    tab.type("Public title", "SSO")
    tab.type("Message to customers", "Not yet")
    tab.type("Your reasoning", "Too costly")
    for _ in 0..2 { tab.click(each("Postpone", "Accept", "Join")) }
    tab.click("Postpone")
    tab.click("Postpone it")

    heard = mia.send(Server.hearing.open(id))
    expect heard.entry.title == "SSO"
    expect heard.entry.standing.wait?.condition == Condition { date: march(11), companies: 4 }
    expect heard.rulings.map(it => "{it.message}: {it.reasoning}") == ["Not yet: Too costly"]
  })
}

test "what's left unfinished on another tab doesn't stop a decision" with scenarios, test_tabs {
  play(() => {
    (mia, ann) = (signed_in("admin"), customer("ann@acme"))
    (id, _) = (ask_for(ann, "CSV"), ask_for(ann, "Export"))
    tab = mia.open_tab("/desk/{id}")
    tab.type("Until this many companies ask", "lots")
    tab.type("Your reasoning", "Worth it")
    if each(true, false) {
      tab.click("Accept")
      tab.click("Accept it")
      expect standing(mia, id).status is :accepted
    } else {
      tab.type("Public title", "")
      tab.click("Join")
      tab.type("It's a duplicate of", "exp")
      tab.press("enter")
      tab.click("Join them")
      expect standing(mia, id).status is :joined and not tab.is_visible("Public title")
    }

    expect not tab.is_visible("Or until this date")
  })
}

test "a manager sees what a join would do, makes it, and takes it back" with scenarios, test_tabs {
  play(() => {
    (mia, ann, bo) = (signed_in("admin"), customer("ann@acme"), customer("bo@birch"))
    (_, id, duplicate) =
      (ask_for(ann, "Themes"), ask_for(ann, "Export"), ask_for(bo, "CSV exports"))
    join_to(mia, ask_for(ann, "Download"), duplicate)
    postpone_until(mia, id, Condition { companies: 2 })

    tab = mia.open_tab("/desk/{duplicate}")
    tab.type("Your reasoning", "The same")
    tab.click("Join")
    tab.click("Join them")
    expect tab.is_visible("Choose the request that this one duplicates.")
    tab.press_in("It's a duplicate of", "arrowdown")
    expect tab.texts(css("[role=option] > span:first-child")) == ["Export", "Themes"]
    tab.press("enter")
    expect tab.is_visible("Together, 2 companies will have asked. Its condition will be met.")
    tab.click("Join them")
    expect standing(mia, id).status is :due

    tab.click("Accept")
    tab.type("Your reasoning", "It's smaller than the other")
    tab.click("Accept it")
    expect tab.texts(css(".record strong")) == ["Accepted", "Joined"]
    expect standing(mia, id).company_count == 1 and standing(mia, duplicate).company_count == 2
  })
}

test "a manager doesn't replace a colleague's new decision unawares" with scenarios, test_tabs {
  play(() => {
    (mia, id) = (signed_in("admin"), ask_for(customer("ann@acme"), "Export"))
    tab = invited("max", :manager).0.open_tab("/desk/{id}")
    tab.type("Until this many companies ask", "9")
    tab.type("Your reasoning", "Niche")
    postpone_until(mia, id, Condition { companies: 3 })
    expect becomes_true(5s, () => tab.is_visible("1 of 3 companies"))
    wait(1s)

    tab.click("Postpone it")
    expect tab.has_text(css("body"), "has changed since") and tab.is_visible("1 of 3 companies")
    tab.click("Postpone it")
    expect tab.is_visible("1 of 9 companies") and tab.count(css(".record > li")) == 2
  })
}

test "a join is stopped if the other request is decided after it was picked"
    with scenarios, test_tabs {
  play(() => {
    (mia, ann) = (signed_in("admin"), customer("ann@acme"))
    (id, duplicate) = (ask_for(ann, "Export"), ask_for(ann, "CSV"))
    postpone_until(mia, id, Condition { companies: 2 })
    tab = mia.open_tab("/desk/{duplicate}")
    tab.click("Join")
    tab.type("It's a duplicate of", "exp")
    tab.press("enter")
    expect tab.has_text(css(".alert"), "Together, 1 company will have asked. Its condition stays")
    tab.type("Your reasoning", "The same")
    postpone_until(mia, id, Condition { companies: 50 })
    wait(5s)
    tab.click("Join them")
    expect tab.has_text(css("body"), "The other request has just changed.")
    expect standing(mia, duplicate).status is :undecided
  })
}
