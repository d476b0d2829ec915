// The customers' screens.
import test_tabs { BrowserTab, css, open_tab }
import server/scenarios { becomes_true, wait }
import ../share/conditions { Condition }
import ./helpers {
  accept_as, add_company, ask_and_postpone, ask_for, customer, join_by_form, join_to, march, place,
  postpone_until, seconding, signed_in,
}
import ./main { play }

test "a newcomer waits until a manager places them" with scenarios, test_tabs {
  play(() => {
    (_, tab) = (add_company("Acme"), open_tab("/"))
    join_by_form(tab, "zoe")
    expect tab.is_visible("Nearly there, zoe")
    place("zoe", "Acme")
    expect becomes_true(5s, () => tab.address() == "/requests")
    expect tab.has_text(css("main"), "Nobody at your company has asked") and tab.is_visible("Acme")
  })
}

test "a customer has to say why, and their request is then sent once" with scenarios, test_tabs {
  play(() => {
    tab = customer("ann@acme").open_tab("/")
    tab.click("Ask for something")
    tab.type("What would you like?", "Export")
    tab.type("Why do you need it?", " ")
    tab.click("Send request")
    expect tab.is_visible("Say why, in up to 4,000 characters.")

    tab.type("Why do you need it?", "For our audit")
    tab.set_network(each(:ok, :lost_request(1), :lost_reply(1)))
    tab.click("Send request")
    wait(45s)
    expect tab.texts(css("h1")) == ["Export"] and tab.is_visible("For our audit")
    tab.click("Our requests")
    expect tab.texts(css(".request-card :is(h3, p, .badge)"))
      == ["Export", "Asked by your company", "Not yet heard"]
  })
}

fn bar(tab: BrowserTab, label: Str) -> Text {
  progress = css("progress[aria-label='{label}']")
  "{tab.attribute(progress, "value") else ""}/{tab.attribute(progress, "max") else ""}"
}

test "a customer sees the condition, and the progress toward it" with scenarios, test_tabs {
  play(() => {
    (mia, ann) = (signed_in("admin"), customer("ann@acme"))
    id = ask_for(ann, "Export")
    postpone_until(mia, id, Condition { date: march(11), companies: 5 })
    for name in ["al@acme", "bo@birch"] { join_to(mia, ask_for(customer(name), "CSV"), id) }
    wait(72h)

    tab = ann.open_tab(if each(true, false) { "/requests" } else { "/requests/{id}" })
    expect tab.texts(css(".condition :is(p, strong, small)")) == [
      "Another hearing on Mar 11, 2027, or sooner if 5 different companies ask",
      "2 of 5 companies",
      "3 more to go",
      "Mar 11, 2027",
      "7 days to go",
    ]
    expect bar(tab, "2 of 5 companies") == "2/5" and bar(tab, "Mar 11, 2027") == "3/10"
  })
}

test "a customer sees every decision, but only the newest message" with scenarios, test_tabs {
  play(() => {
    (mia, ann) = (signed_in("admin"), customer("ann@acme"))
    id = ask_for(ann, "Export")
    postpone_until(mia, id, Condition { companies: 4 })
    accept_as(mia, id, "Export", "Our biggest customer wants it")
    accept_as(mia, id, "Export to CSV", "Coming in May")

    tab = ann.open_tab("/requests/{id}")
    expect tab.texts(css("h1, .badge")) == ["Export to CSV", "Accepted"]
      and tab.count(css(".meter")) == 0
    expect tab.texts(css(".record :is(strong, .terms, .written)")) == [
      "Accepted",
      "Coming in May",
      "Accepted",
      "Postponed",
      "Another hearing once 4 different companies have asked",
    ]
  })
}

test "a duplicate follows the other request, without its asker's words" with scenarios, test_tabs {
  play(() => {
    (mia, bo) = (signed_in("admin"), customer("bo@birch"))
    (id, duplicate) = (ask_for(customer("ann@acme"), "Export for Acme"), ask_for(bo, "CSV"))
    join_to(mia, duplicate, id)

    tab = bo.open_tab("/requests/{duplicate}")
    expect tab.texts(css("h1")) == ["CSV"] and tab.texts(css(".asks strong")) == ["bo"]
    expect tab.is_visible("Asked as “CSV”, and joined as a duplicate on Mar 1, 2027.")
    postpone_until(mia, id, Condition { companies: 3 })
    expect becomes_true(
      5s,
      () => tab.texts(css("h1, .meter strong")) == ["Export", "2 of 3 companies"],
    )
  })
}

test "the board has what's been decided, and the company's list has only its own"
    with scenarios, test_tabs {
  play(() => {
    (mia, ann, bo) = (signed_in("admin"), customer("ann@acme"), customer("bo@birch"))
    ids = ["Themes", "Export", "Search", "Undecided"].map(title => ask_for(ann, title))
    postpone_until(mia, ids[0], Condition { date: march(9) }, "Themes")
    postpone_until(mia, ids[1], Condition { companies: 2 }, "Export")
    accept_as(mia, ids[2], "Search")
    join_to(mia, ask_for(bo, "CSV"), ids[1])
    _ = ask_for(bo, "Maps")

    tab = bo.open_tab("/requests")
    expect tab.texts(css("h3, .badge")) == ["Export", "Earned a hearing", "Maps", "Not yet heard"]
    tab.click("Board")
    expect tab.texts(css(".request-card hgroup > *"))
      == ["Export", "Asked by your company and 1 other", "Themes", "Asked by 1 company"]
    tab.click("Accepted (1)")
    expect tab.texts(css("h3")) == ["Search"]
    tab.type("Search the board", "them")
    expect tab.texts(css("[role=tab]")) == ["Not yet (1)", "Accepted (0)"]
  })
}

test "a customer is shown a likely duplicate, and earns it a hearing" with scenarios, test_tabs {
  play(() => {
    ann = customer("ann@acme")
    for title in ["Themes", "Export"] { _ = ask_and_postpone(ann, title, companies: 2) }

    tab = customer("bo@birch").open_tab("/ask")
    tab.type("What would you like?", "Nightly exports")
    expect tab.texts(css("h3")) == ["Export"]
    tab.click("We need this too: Export")
    tab.type("Why do you need it?", "For charts")
    tab.click("Add my voice")
    expect tab.texts(css(".badge, .meter strong")) == ["Earned a hearing", "2 of 2 companies"]
    expect tab.texts(css(".asks .written")) == ["For charts"] and not tab.is_visible("Add my voice")
  })
}

test "a customer rewords their reason, and a colleague sees that it's edited"
    with scenarios, test_tabs {
  play(() => {
    ann = customer("ann@acme")
    address = "/requests/{ask_for(ann, "Export", "For audits")}"
    tab = ann.open_tab(address)
    tab.click("Reword")
    tab.type("Your reason", "For tax audits")
    tab.click("Save")

    colleague = customer("al@acme").open_tab(address)
    expect colleague.texts(css(".asks .written")) == ["For tax audits"]
    expect colleague.is_visible("edited") and not colleague.is_visible("Reword")
  })
}

test "a manager can't add a voice on the customers' page, and is led to the hearing"
    with scenarios, test_tabs {
  play(() => {
    (mia, id) = (signed_in("admin"), ask_for(customer("ann@acme"), "Export"))
    accept_as(mia, id, "Export")
    tab = mia.open_tab("/requests/{id}")
    expect not tab.is_visible("Add my voice")
    tab.click("Open its hearing")
    expect tab.address() == "/desk/{id}" and tab.is_visible("Who asked, and why")
    expect tab.texts(css("h1")) == ["Export"]
  })
}

test "an old link follows a chain of joins, to a record that keeps its counts"
    with scenarios, test_tabs {
  play(() => {
    (mia, ann, bo) = (signed_in("admin"), customer("ann@acme"), customer("bo@birch"))
    (id, middle, last) = (ask_for(ann, "Export"), ask_for(ann, "Download"), ask_for(bo, "CSV"))
    postpone_until(mia, id, Condition { companies: 3 })
    join_to(mia, last, middle)
    join_to(mia, middle, id)

    tab = bo.open_tab("/requests/{last}")
    expect tab.texts(css("h1, .meter strong")) == ["Export", "2 of 3 companies"]
    expect tab.is_visible("Mar 1, 2027, when 1 company had asked")
    expect mia.open_tab("/desk/{id}").texts(css("#duplicates li > *"))
      == ["Download", "2 companies"]
  })
}

test "a company's newest request comes first" with scenarios, test_tabs {
  play(() => {
    ann = customer("ann@acme")
    for title in ["Maps", "Export", "Themes"] { _ = ask_for(ann, title) }
    expect ann.open_tab("/requests").texts(css("h3")) == ["Themes", "Export", "Maps"]
  })
}

test "a company's list has what's due, then what's not yet heard, postponed and accepted"
    with scenarios, test_tabs {
  play(() => {
    (mia, ann) = (signed_in("admin"), customer("ann@acme"))
    _ = ask_for(ann, "Maps")
    due = ask_and_postpone(ann, "Export", companies: 2)
    customer("bo@birch").send(seconding(due))
    _ = ask_and_postpone(ann, "Themes")
    accept_as(mia, ask_for(ann, "Search"), "Search")
    expect ann.open_tab("/requests").texts(css("h3")) == ["Export", "Maps", "Themes", "Search"]
  })
}
