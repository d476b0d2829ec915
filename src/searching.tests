// Finding a request by the words that it was asked in.
import test_tabs { css }
import server/scenarios { TestClient, wait }
import ../share/conditions { Condition }
import ./helpers {
  accept_as, ask_for, customer, join_to, moving, place, postpone_until, seconding, signed_in,
  zoe_at_birch,
}
import ./main { play }

const five_companies = Condition { companies: 5 }

data Scene {
  mia: TestClient,
  ann: TestClient,
  al: TestClient,
  bo: TestClient,
  cy: TestClient,
  wage_file: Text,
  payslips: Text,
  salary_report: Text,
}

// Cy's request is joined to Bo's, and Bo's to Ann's, which is postponed as "Payroll export".
fn payroll_scene() -> Scene {
  (mia, ann, al) = (signed_in("admin"), customer("ann@acme"), customer("al@acme"))
  (bo, cy) = (customer("bo@birch"), customer("cy@cove"))
  wage_file = ask_for(ann, "Wage file", "For the auditors")
  (payslips, salary_report) = (ask_for(bo, "Payslips"), ask_for(cy, "Salary report"))
  join_to(mia, salary_report, payslips)
  join_to(mia, payslips, wage_file)
  postpone_until(mia, wage_file, five_companies, "Payroll export")
  Scene { mia, ann, al, bo, cy, wage_file, payslips, salary_report }
}

// Returns what's found on either shelf, after checking that each tab counts what it lists.
fn on_board(client: TestClient, search: Str) -> List<Text> {
  tab = client.open_tab("/board")
  tab.type("Search the board", search)
  not_yet = tab.texts(css(".request-card h3"))
  tab.click(css("[role=tab]:last-child"))
  accepted = tab.texts(css(".request-card h3"))
  expect tab.texts(css("[role=tab]")) == ["Not yet ({not_yet.size})", "Accepted ({accepted.size})"]
  tab.close()
  not_yet + accepted.map(title => "{title} (accepted)")
}

fn suggested(client: TestClient, typed: Str) -> List<Text> {
  tab = client.open_tab("/ask")
  tab.type("What would you like?", typed)
  titles = tab.texts(css(".request-card h3"))
  tab.close()
  titles
}

fn in_all_requests(manager: TestClient, search: Str) -> List<Text> {
  tab = manager.open_tab("/all-requests")
  tab.type(css("input[type=search]"), search)
  wait(2s)
  titles = tab.texts(css("td a"))
  tab.close()
  titles
}

fn offered_to_join(manager: TestClient, id: Str, typed: Str) -> List<Text> {
  tab = manager.open_tab("/desk/{id}")
  tab.click("Join")
  tab.type("It's a duplicate of", typed)
  titles = tab.texts(css("[role=option] > span:first-child"))
  tab.close()
  titles
}

// ## Customers

test "the board finds a request once by a colleague's title, and never by a reason"
    with scenarios, test_tabs {
  play(() => {
    al = payroll_scene().al
    for search in ["WAGE", "payroll", "e", " wäge fi "] {
      expect on_board(al, search) == ["Payroll export"]
    }

    for search in ["auditors", "holiday", "file wage", "export wage", "file payroll"] {
      expect on_board(al, search).is_empty()
    }
  })
}

test "the Ask form suggests a request by the title of a duplicate's duplicate"
    with scenarios, test_tabs {
  play(() => {
    tab = payroll_scene().cy.open_tab("/ask")
    tab.type("What would you like?", "Monthly salary")
    expect tab.texts(css(".request-card :is(h3, .meter strong)"))
      == ["Payroll export", "3 of 5 companies"]
  })
}

test "the Ask form ranks a request by its one best title, and offers three"
    with scenarios, test_tabs {
  play(() => {
    Scene { mia, ann, al, .. } = payroll_scene()
    postpone_until(mia, ask_for(ann, "Wage chart"), five_companies, "Cost graphs")
    expect suggested(al, "wage") == ["Payroll export", "Cost graphs"]
    expect suggested(al, "payroll wage chart") == ["Cost graphs", "Payroll export"]

    postpone_until(mia, ask_for(ann, "Wage bands"), five_companies, "Grades")
    postpone_until(mia, ask_for(ann, "Wage slips"), five_companies, "Printing")
    expect suggested(al, "wage") == ["Payroll export", "Cost graphs", "Grades"]
    expect suggested(al, "wage slip") == ["Printing", "Payroll export", "Cost graphs"]
  })
}

test "a customer finds nothing by another company's title, or that has never been decided"
    with scenarios, test_tabs {
  play(() => {
    Scene { mia, ann, al, bo, cy, .. } = payroll_scene()
    _ = ask_for(ann, "Holiday planner")
    for (client, search) in [
      (copy al, "payslips"), (copy al, "salary"), (al, "holiday"), (copy bo, "wage"),
      (cy, "payslips"), (customer("di@dune"), "wage"), (mia, "wage"),
    ] {
      expect on_board(client, search).is_empty() and suggested(client, search).is_empty()
    }

    expect on_board(bo, "payslips") == ["Payroll export"]
  })
}

test "a duplicate takes its titles along, when it's separated or joined elsewhere"
    with scenarios, test_tabs {
  play(() => {
    Scene { mia, ann, bo, cy, payslips, salary_report, .. } = payroll_scene()
    if each(true, false) {
      accept_as(mia, salary_report, "Earnings summary")
      expect on_board(cy, "salary") == ["Earnings summary (accepted)"]
      expect on_board(bo, "payslips") == ["Payroll export"]
    } else {
      other = ask_for(ann, "Printing")
      postpone_until(mia, other, five_companies, "Printing")
      join_to(mia, payslips, other)
      expect on_board(cy, "salary") == ["Printing"] and on_board(bo, "payslips") == ["Printing"]
    }

    expect on_board(ann, "wage") == ["Payroll export"]
  })
}

test "a voice under a public title counts under the newest alone" with scenarios, test_tabs {
  play(() => {
    Scene { mia, al, wage_file, .. } = payroll_scene()
    al.send(seconding(wage_file, "Payroll export"))
    accept_as(mia, wage_file, "Pay data feed")
    expect on_board(al, "payroll").is_empty() and suggested(al, "payroll").is_empty()
    expect on_board(al, "wage") == ["Pay data feed (accepted)"]
  })
}

test "a voice for a duplicate counts under that duplicate's newest public title"
    with scenarios, test_tabs {
  play(() => {
    Scene { mia, al, bo, wage_file, payslips, .. } = payroll_scene()
    postpone_until(mia, payslips, five_companies, "Sawmill stubs")
    al.send(seconding(payslips, "Sawmill stubs"))
    postpone_until(mia, payslips, five_companies, "Pay advice")
    join_to(mia, payslips, wage_file)
    expect on_board(al, "sawmill").is_empty() and on_board(al, "advice") == ["Payroll export"]
    expect on_board(bo, "advice").is_empty()
  })
}

test "a move brings the title that its author wrote, and no title of a colleague's"
    with scenarios, test_tabs {
  play(() => {
    Scene { mia, al, bo, wage_file, .. } = payroll_scene()
    zoe = zoe_at_birch()
    (own, theirs) = (ask_for(zoe, "Bonus sheet"), ask_for(bo, "Birch bank feed"))
    zoe.send(seconding(theirs, "Birch bank feed"))
    for id in [own, theirs] { join_to(mia, id, wage_file) }
    place("zoe", "acme")
    expect on_board(zoe, "bonus").is_empty() and on_board(bo, "bonus") == ["Payroll export"]

    for id in [own, theirs] { mia.send(moving(id)) }
    expect on_board(al, "bonus") == ["Payroll export"] and on_board(bo, "bonus").is_empty()
    expect on_board(al, "birch").is_empty() and on_board(bo, "birch") == ["Payroll export"]
    postpone_until(mia, wage_file, five_companies, "Pay data feed")
    expect on_board(al, "payroll").is_empty()
  })
}

// ## Managers

test "the list of all requests finds one once by any company's title, at any depth"
    with scenarios, test_tabs {
  play(() => {
    mia = payroll_scene().mia
    for search in ["payslips", "salary", "cove", "WÄGE", "e", "report salary", "salary acme wage"] {
      expect in_all_requests(mia, search) == ["Payroll export"]
    }

    for search in ["auditors", "filepay", "salary dune"] {
      expect in_all_requests(mia, search).is_empty()
    }
  })
}

test "the search for a join offers a request once by any company's title, at any depth"
    with scenarios, test_tabs {
  set_time_limit(2m)
  play(() => {
    Scene { mia, bo, .. } = payroll_scene()
    stubs = ask_for(bo, "Pay stubs")
    for typed in ["salary", "SALARY REP", "pay"] {
      expect offered_to_join(mia, stubs, typed) == ["Payroll export"]
    }

    for typed in ["stubs", "auditors", "cove", "report salary", "file payslips"] {
      expect offered_to_join(mia, stubs, typed).is_empty()
    }
  })
}

test "a manager finds an undecided request by its duplicate's title" with scenarios, test_tabs {
  play(() => {
    (mia, ann, bo) = (signed_in("admin"), customer("ann@acme"), customer("bo@birch"))
    id = ask_for(ann, "Dark mode")
    join_to(mia, ask_for(bo, "Night theme"), id)
    expect in_all_requests(mia, "night") == ["Dark mode"]
    expect offered_to_join(mia, ask_for(bo, "Colors"), "night") == ["Dark mode"]
  })
}

test "a manager finds a duplicate's titles only where it has gone" with scenarios, test_tabs {
  play(() => {
    Scene { mia, ann, payslips, salary_report, .. } = payroll_scene()
    (printing, stubs) = (ask_for(ann, "Printing"), ask_for(ann, "Pay stubs"))
    found = if each(true, false) {
      accept_as(mia, salary_report, "Earnings summary")
      [("salary", "Earnings summary"), ("payslips", "Payroll export"), ("wage", "Payroll export")]
    } else {
      postpone_until(mia, printing, five_companies, "Printing")
      join_to(mia, payslips, printing)
      [("salary", "Printing"), ("payslips", "Printing"), ("wage", "Payroll export")]
    }

    for (search, title) in found {
      expect in_all_requests(mia, search) == [title]
      expect offered_to_join(mia, stubs, search) == [title]
    }
  })
}

test "a manager finds nothing by a public title that was taken back" with scenarios, test_tabs {
  set_time_limit(2m)
  play(() => {
    Scene { mia, al, bo, wage_file, .. } = payroll_scene()
    al.send(seconding(wage_file, "Payroll export"))
    accept_as(mia, wage_file, "Pay data feed")
    expect in_all_requests(mia, "payroll").is_empty()
    expect in_all_requests(mia, "wage") == ["Pay data feed"]
    expect offered_to_join(mia, ask_for(bo, "Pay stubs"), "payroll").is_empty()
  })
}

test "the search for a join keeps its order and its limit, and all that it found by a shown title"
    with scenarios, test_tabs {
  set_time_limit(2m)
  play(() => {
    Scene { mia, ann, bo, .. } = payroll_scene()
    postpone_until(mia, ask_for(ann, "Wage chart"), five_companies, "Cost graphs")
    count = each(1, 48, 49, 50, 51)
    titles = List.filled_by(count, at => Text("Wage {at}"))
    for title in titles { _ = ask_for(ann, title) }

    // "Cost graphs" is the likeliest, and the rest are oldest first.
    expect offered_to_join(mia, ask_for(bo, "Pie graph"), "wage") == match count {
      1 | 48 => ["Cost graphs", "Payroll export"] + titles
      49 => ["Cost graphs"] + titles
      else => titles[..50]
    }
  })
}
