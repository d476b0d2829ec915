import test_tabs { BrowserTab, css }
import server/scenarios { becomes_true, kill, start, wait }
import ../share/conditions { Condition }
import ./helpers {
  accept_as, add_company, ask_for, customer, join_to, joined, march, postpone_until, signed_in,
}
import ./main { play }

fn figures(tab: BrowserTab) -> List<Text> { tab.texts(css(".stats dd")) }

test "a new desk is empty, and says what to do first" with scenarios, test_tabs {
  play(() => {
    tab = signed_in("admin").open_tab("/")
    expect figures(tab) == ["0", "0", "0", "0"] and tab.is_visible("Add the first one")
    _ = (add_company("Acme", "acme.example"), joined("ann@acme"), joined("zoe"))
    expect becomes_true(5s, () => tab.has_text(css(".alert"), "1 person is waiting"))
  })
}

test "the desk sorts requests by where they stand, and leaves out duplicates"
    with scenarios, test_tabs {
  play(() => {
    (mia, ann, bo) = (signed_in("admin"), customer("ann@acme"), customer("bo@birch"))
    ids = ["A", "B", "C", "D", "E", "F"].map(title => ask_for(ann, title))
    join_to(mia, ask_for(bo, "Like B"), ids[1])
    postpone_until(mia, ids[3], Condition { date: march(9) }, "D")
    postpone_until(mia, ids[4], Condition { date: march(20), companies: 4 }, "E")
    accept_as(mia, ids[5], "F")

    tab = mia.open_tab("/desk")
    expect figures(tab) == ["0", "3", "2", "1"]
    expect tab.texts(css("#undecided :is(a, .muted)"))
      == ["A", "1 company", "B", "2 companies", "C", "1 company"]
    expect tab.has_text(css("#undecided"), "acme and birch")
    expect tab.texts(css("#postponed :is(a, small)")) == [
      "D",
      "Another hearing on Mar 9, 2027",
      "E",
      "Another hearing on Mar 20, 2027, or sooner if 4 different companies ask",
    ]
  })
}

test "a request returns beside its latest reasoning, until it's decided again"
    with scenarios, test_tabs {
  play(() => {
    (mia, id) = (signed_in("admin"), ask_for(customer("ann@acme"), "Export"))
    postpone_until(mia, id, Condition { companies: 9 }, reasoning: "Too costly")
    postpone_until(mia, id, Condition { companies: 2 }, reasoning: "Cheaper than I thought")
    tab = mia.open_tab("/desk")
    expect tab.count(css(".due")) == 0

    join_to(mia, ask_for(customer("bo@birch"), "CSV"), id)
    expect becomes_true(5s, () => figures(tab) == ["1", "0", "0", "0"])
    expect tab.texts(css(".due :is(h3, .badge)")) == ["Export", "acme", "birch"]
    expect tab.texts(css(".due .meter :is(strong, small)")) == ["2 of 2 companies", "Reached"]
    expect tab.texts(css(".due .reasoning :is(p, small)"))
      == ["Cheaper than I thought", "Admin, Mar 1, 2027, when 1 company had asked"]

    postpone_until(mia, id, Condition { companies: 3 })
    expect becomes_true(5s, () => figures(tab) == ["0", "0", "1", "0"])
  })
}

test "a date that passes while the server is down still earns its hearing"
    with scenarios, test_tabs {
  play(() => {
    (mia, id) = (signed_in("admin"), ask_for(customer("ann@acme"), "Export"))
    postpone_until(mia, id, Condition { date: march(2) })
    kill()
    wait(72h)
    start([])
    tab = mia.open_tab("/desk")
    expect tab.texts(css(".due .meter :is(strong, small)")) == ["Mar 2, 2027", "Reached 2 days ago"]
    expect tab.is_visible("Too costly")
  })
}

test "the table has the most widely wanted first, and finds a company's requests"
    with scenarios, test_tabs {
  play(() => {
    (mia, ann) = (signed_in("admin"), customer("ann@acme"))
    (_, id) = (ask_for(ann, "Themes"), ask_for(ann, "Export"))
    postpone_until(mia, id, Condition { date: march(9), companies: 5 })
    join_to(mia, ask_for(customer("bo@birch"), "CSV"), id)

    tab = mia.open_tab("/all-requests")
    expect tab.texts(css("td a")) == ["Export", "Themes"]
    tab.type(css("input[type=search]"), "birch")
    expect becomes_true(2s, () => tab.texts(css("td a")) == ["Export"])
    expect tab.texts(css("td + td")) == ["Postponed", "2", "5", "Mar 9, 2027"]
  })
}
