// Text that can't be seen is refused wherever blank text is.
import test_tabs { css }
import server/scenarios
import ./account { signed_in }
import ./companies { customer }
import ./main { play }

test "each form takes invisible text for blank, and allows marks among visible text"
    with scenarios, test_tabs {
  play(() => {
    tab = customer("ann@acme").open_tab("/ask")
    tab.type("What would you like?", "\u{200e}")
    tab.type("Why do you need it?", "For audits")
    tab.click("Send request")
    expect tab.is_visible("Enter a title of up to 120 characters.")
    tab.type("What would you like?", "Export\u{200e}")
    tab.click("Send request")
    expect tab.texts(css("h1")) == ["Export\u{200e}"]

    office = signed_in("admin").open_tab("/desk")
    office.click(css("#undecided a"))
    office.click("Accept")
    office.type("Your reasoning", "\u{3164}")
    office.click("Accept it")
    expect office.is_visible("Say why, in up to 4,000 characters.")

    office.click("Companies")
    office.click("Add a company")
    office.type("Company name", "\u{2060}\u{ad}")
    office.click("Save")
    expect office.is_visible("Enter a name of up to 80 characters.")
  })
}
