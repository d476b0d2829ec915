// Text that can't be seen is refused wherever blank text is.
import calls { Edit }
import test_tabs { css }
import server/scenarios { Call, anonymous }
import ./account
import ../share/conditions { Condition }
import ./asking
import ./companies { CompanyDetails }
import ./deciding
import ./helpers {
  accept_as, accepting, answer_with, as_seen, ask_for, customer, moving, place, postponing,
  seconding, signed_in, zoe_at_birch,
}
import ./main { play }
import ./people
import ./requests

test "each form takes invisible text for blank, and allows marks among visible text"
    with scenarios, test_tabs {
  play(() => {
    tab = customer("ann@acme").open_tab("/ask")
    tab.type("What would you like?", "\u{200e}")
    tab.type("Why do you need it?", "For audits")
    tab.click("Send request")
    expect tab.is_visible("Enter a title of up to 120 characters.")
    tab.type("What would you like?", "Export\u{200e}")
    tab.click("Send request")
    expect tab.texts(css("h1")) == ["Export\u{200e}"]

    office = signed_in("admin").open_tab("/desk")
    office.click(css("#undecided a"))
    office.click("Accept")
    office.type("Your reasoning", "\u{3164}")
    office.click("Accept it")
    expect office.is_visible("Say why, in up to 4,000 characters.")

    office.click("Companies")
    office.click("Add a company")
    office.type("Company name", "\u{2060}\u{ad}")
    office.click("Save")
    expect office.is_visible("Enter a name of up to 80 characters.")
  })
}

// Returns a call for each text that mustn't be blank, with HERE in its place.
fn calls_with_required_text() -> List<Call> {
  (mia, ann, bo) = (signed_in("admin"), customer("ann@acme"), customer("bo@birch"))
  (id, other) = (ask_for(ann, "Export", "Audits"), ask_for(ann, "CSV"))
  accept_as(mia, id, "Export")
  (seen, ask_id) = (as_seen(mia, other), copy ann.send(Server.requests.details(id)).our_asks[0].id)
  acme = copy mia.send(Server.companies.list())[0]
  unnamed = CompanyDetails { name: "HERE", domain: none }
  condition = Condition { companies: 2 }
  misplaced = ask_for(zoe_at_birch(), "Maps")
  place("zoe", "acme")
  [
    anonymous().new_call(Server.account.join("HERE", "zia@example.com", "a-password", none)),
    ann.new_call(Server.asking.submit("HERE", "Audits")),
    ann.new_call(Server.asking.submit("Export", "HERE")),
    bo.new_call(seconding(id, reason: "HERE")),
    ann.new_call(Server.asking.reword(id, ask_id, Edit.of("Audits", "HERE"))),
    mia.new_call(accepting(seen, "HERE")),
    mia.new_call(accepting(seen, "CSV", reasoning: "HERE")),
    mia.new_call(postponing(seen, condition, "HERE")),
    mia.new_call(postponing(seen, condition, "CSV", reasoning: "HERE")),
    mia.new_call(Server.deciding.join(seen, as_seen(mia, id), "HERE")),
    mia.new_call(moving(misplaced, reasoning: "HERE")),
    mia.new_call(Server.companies.add(unnamed)),
    mia.new_call(Server.companies.update(acme.id, Edit.of(acme.details, unnamed))),
    mia.new_call(Server.people.invite(:customer, "HERE", "zed@example.com")),
  ]
}

test "every call refuses invisible text in the words that it refuses a space" with scenarios {
  play(() => {
    all = calls_with_required_text()
    call = all[each(0..all.size)]
    refusal = answer_with(call, " ")
    expect refusal.0 == 400
    for text in [
      "\u{200e}", "\u{3164}", "\u{2060}\u{ad}", " \u{202e}\u{a0}\u{fe0f}", "\u{115f}\u{1160}",
      "\u{34f}\u{3000}", "\u{e0041}",
    ] {
      expect answer_with(call, text) == refusal
    }

    expect answer_with(call, "\u{200e}Dune\u{ad}s\u{3164}").0 == 200
  })
}
