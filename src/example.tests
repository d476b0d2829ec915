// The example in README.md, step by step. If a label changes here, change it there too.
import test_tabs { BrowserTab, css, open_tab }
import server/scenarios
import ./helpers { join_by_form, sign_in_by_form }
import ./main { play }

fn switch_to_admin(tab: BrowserTab) {
  tab.click("Sign out")
  sign_in_by_form(tab, "admin", "a-password")
}

fn switch_to_new_account(tab: BrowserTab, name: Str) {
  tab.click("Sign out")
  join_by_form(tab, name)
}

test "a postponed request comes back to the desk, as README.md shows" with scenarios, test_tabs {
  play(() => {
    tab = open_tab("/")
    sign_in_by_form(tab, "admin", "a-password")
    tab.click("Companies")
    for (name, domain) in [("Acme", "acme.example"), ("Birch", "birch.example")] {
      tab.click("Add a company")
      tab.type("Company name", name)
      tab.type("Email domain", domain)
      tab.click("Save")
    }

    switch_to_new_account(tab, "ann@acme")
    tab.click("Ask for something")
    tab.type("What would you like?", "Export to CSV")
    tab.type("Why do you need it?", "For audits")
    tab.click("Send request")

    switch_to_admin(tab)
    tab.click("Export to CSV")
    tab.type("Until this many companies ask", "2")
    tab.type("Your reasoning", "Too costly for one customer")
    tab.click("Postpone it")

    switch_to_new_account(tab, "bo@birch")
    tab.click("Board")
    expect tab.is_visible("1 of 2 companies")
    tab.click("We need this too: Export to CSV")
    tab.type("Why do you need it?", "For charts")
    tab.click("Add my voice")

    switch_to_admin(tab)
    expect tab.is_visible("Earned another hearing")
    expect tab.texts(css(".due :is(h3, .reasoning p)"))
      == ["Export to CSV", "Too costly for one customer"]
  })
}
