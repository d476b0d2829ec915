import test_tabs { css }
import server/scenarios { wait }
import ../share/conditions { Condition }
import ./account { signed_in }
import ./asking { ask_for }
import ./companies { customer }
import ./deciding { accept_as, join_to, postpone_until }
import ./main { play }
import ./people { invited }

test "a hearing groups the asks by company, and keeps every decision" with scenarios, test_tabs {
  play(() => {
    (mia, id) = (invited("mia", :manager).0, ask_for(customer("ann@acme"), "Export", "For audits"))
    postpone_until(signed_in("admin"), id, Condition { companies: 2 })
    join_to(mia, ask_for(customer("bo@birch"), "CSV", "For charts"), id)
    join_to(mia, ask_for(customer("al@acme"), "Backup", "For safety"), id)
    wait(24h)
    accept_as(mia, id, "Export", "Coming in May")

    tab = mia.open_tab("/desk/{id}")
    expect tab.is_visible("Asked 3 times, by 2 companies")
    expect tab.texts(css(".voice :is(h3, strong, .written)"))
      == ["acme", "ann", "For audits", "al", "For safety", "birch", "bo", "For charts"]
    expect tab.texts(css(".record :is(.byline > *, .terms, .written)")) == [
      "Accepted",
      "Mar 2, 2027, by mia, when 2 companies had asked",
      "Coming in May",
      "Worth it",
      "Postponed",
      "Mar 1, 2027, by Admin, when 1 company had asked",
      "Heard again once 2 different companies have asked",
      "Too costly",
    ]
    expect tab.texts(css("#duplicates a")) == ["CSV", "Backup"]
    tab.click(css("#duplicates a", text: "CSV"))
    expect tab.is_visible("A duplicate of Export")
  })
}

test "a customer can't open the desk, or the hearing of their own request" with scenarios {
  play(() => {
    ann = customer("ann@acme")
    expect ann.send(Server.hearing.open(ask_for(ann, "Export"))) fails e and e.kind is :forbidden
    expect ann.send(Server.desk.queue()) fails e and e.kind is :forbidden
    expect ann.send(Server.desk.list()) fails e and e.kind is :forbidden
  })
}
