// The customers' screens.
import calls { Seen }
import test_tabs { css, open_tab }
import server/scenarios { becomes_true, wait }
import ./account { join_by_form, signed_in }
import ./companies { add_company, customer }
import ./main { play }
import ./people { person_named }

test "a newcomer waits until a manager places them" with scenarios, test_tabs {
  play(() => {
    (acme, tab) = (add_company("Acme"), open_tab("/"))
    join_by_form(tab, "zoe")
    expect tab.is_visible("Nearly there, zoe")
    signed_in("admin").send(Server.people.place(Seen.of(person_named("zoe")), acme))
    expect becomes_true(5s, () => tab.address() == "/requests")
    expect tab.has_text(css("main"), "Nobody at your company has asked") and tab.is_visible("Acme")
  })
}

test "a customer has to say why, and their request is then sent once" with scenarios, test_tabs {
  play(() => {
    tab = customer("ann@acme").open_tab("/")
    tab.click("Ask for something")
    tab.type("What would you like?", "Export")
    tab.type("Why do you need it?", " ")
    tab.click("Send request")
    expect tab.is_visible("Say why, in up to 4,000 characters.")

    tab.type("Why do you need it?", "For our audit")
    tab.set_network(each(:ok, :lost_request(1), :lost_reply(1)))
    tab.click("Send request")
    wait(45s)
    expect tab.texts(css("h1")) == ["Export"] and tab.is_visible("For our audit")
    tab.click("Our requests")
    expect tab.texts(css(".request-card :is(h3, p, .badge)"))
      == ["Export", "Asked by 1 company", "Not yet heard"]
  })
}
