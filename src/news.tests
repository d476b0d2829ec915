import test_tabs
import server/scenarios { TestClient, anonymous, checkpoint, kill, start }
import ../share/conditions { Condition }
import ./account { email_of, mailed_code, signed_in }
import ./asking { ask_for, seconding }
import ./companies { customer }
import ./deciding { NewNotice, accept_as, as_seen, join_to, postpone_until }
import ./mailing { customer_mail, only_mail_to, wait_until }
import ./main { play }
import ./moving { moving, place }
import ./people { person_named }
import ./reset

// Returns Mia the manager, Ann, Bo and Cy.
fn cast() -> (TestClient, TestClient, TestClient, TestClient) {
  (signed_in("admin"), customer("ann@acme"), customer("bo@birch"), customer("cy@cove"))
}

test "a postponement is mailed to those who asked, and to nobody else" with scenarios {
  play(() => {
    ((mia, ann, bo, cy), _) = (cast(), customer("al@acme"))
    (id, payslips) = (ask_for(ann, "Acme payroll feed", "For audits"), ask_for(bo, "Payslips"))
    since = checkpoint()
    wait_until(10, 0)
    join_to(mia, payslips, id)
    wait_until(11, 0)
    notice = NewNotice { title: "Payroll export", message: "Not this quarter" }
    mia.send(
      Server.deciding.postpone(as_seen(mia, id), notice, Condition { companies: 3 }, "Costly")
    )
    wait_until(12, 0)
    cy.send(seconding(id, "Payroll export"))
    wait_until(12, 0, day: 2)

    expect customer_mail(since)
      == ["11:15 ann Postponed: Payroll export", "11:15 bo Postponed: Payroll export"]
    for name in ["ann@acme", "bo@birch"] {
      mail = only_mail_to(name, since)
      expect mail.header("to") == email_of(name) and not mail.contains("\r\nCc:")
      expect mail.header("content-type").starts_with("text/plain")
      expect mail.body == """
        Postponed: Payroll export

        Not this quarter

        Another hearing once 3 different companies have asked.
        2 of 3 companies

        See the request: https://app.example/requests/{id}

        To turn these mails off, go to your account page: https://app.example/account

        """
    }

    to_bo = only_mail_to("bo@birch", since).text.lower_ascii()
    for secret in ["acme", "ann", "audits", "costly"] { expect not to_bo.contains(secret) }
  })
}

test "a slip that's taken back isn't mailed, and nor is a refused decision" with scenarios {
  play(() => {
    (mia, ann, bo, _) = cast()
    (id, since) = (ask_for(ann, "Export"), checkpoint())
    wait_until(10, 0)
    accept_as(mia, id, "Export", "For the big retailer")
    stale = as_seen(mia, id)
    wait_until(10, 10)
    accept_as(mia, id, "Data export", "Coming in May")
    wait_until(10, 12)
    bo.send(seconding(id, "Data export"))
    wait_until(10, 20)
    notice = NewNotice { title: "Export", message: "" }
    expect mia.send(
      Server.deciding.postpone(stale, notice, Condition { companies: 3 }, "Costly")
    ) fails _
    wait_until(12, 0)

    expect customer_mail(since) == ["10:25 ann Accepted: Data export"]
    mail = only_mail_to("ann@acme", since)
    expect mail.contains("Coming in May") and not mail.contains("retailer")
  })
}

test "a join or a separation is news only to those who asked for the duplicate or its own"
    with scenarios {
  play(() => {
    (mia, ann, bo, cy) = cast()
    (print, paper, paint) = (ask_for(ann, "Print"), ask_for(bo, "Paper copy"), ask_for(cy, "Paint"))
    postpone_until(mia, print, Condition { companies: 3 }, "Print")
    join_to(mia, paint, paper)
    wait_until(10, 0, day: 2)
    since = checkpoint()
    join_to(mia, paper, print)
    wait_until(11, 0, day: 2)
    for name in ["bo@birch", "cy@cove"] {
      body = only_mail_to(name, since).body
      expect body.contains("\n3 of 3 companies\n") and body.contains("/requests/{print}\n")
    }

    accept_as(mia, paint, "Paint")
    wait_until(12, 0, day: 2)
    expect customer_mail(since) == [
      "10:15 bo Earned a hearing: Print",
      "10:15 cy Earned a hearing: Print",
      "11:15 cy Accepted: Paint",
    ]
  })
}

test "news of one request makes one mail, and none if it has never been heard" with scenarios {
  play(() => {
    (mia, ann, bo, cy) = cast()
    (id, download) = (ask_for(ann, "Export"), ask_for(ann, "Download"))
    (save, backup, since) = (ask_for(bo, "Save"), ask_for(cy, "Backup"), checkpoint())
    wait_until(10, 0)
    accept_as(mia, id, "Export")
    wait_until(10, 10)
    join_to(mia, download, id)
    wait_until(11, 0)
    join_to(mia, save, id)
    wait_until(11, 5)
    join_to(mia, save, backup)
    wait_until(12, 0)
    expect customer_mail(since) == ["10:25 ann Accepted: Export"]
  })
}

test "only a customer who's enabled and placed where their ask counts is mailed" with scenarios {
  play(() => {
    ((mia, ann, bo, cy), zoe) = (cast(), customer("zoe@birch"))
    id = ask_for(ann, "Audit log")
    postpone_until(mia, id, Condition { companies: 9 }, "Audit log")
    for voice in [bo, cy, zoe] { voice.send(seconding(id, "Audit log")) }
    wait_until(10, 0, day: 2)
    since = checkpoint()
    accept_as(mia, id, "Audit log")
    wait_until(10, 5, day: 2)
    mia.send(Server.people.set_disabled(person_named("bo@birch").id, true))
    mia.send(Server.people.set_role(person_named("cy@cove").id, :manager))
    place("zoe@birch", "acme")
    moved_at = each<Int?>(none, 10, 20)
    if moved_at is some(minute) {
      wait_until(10, minute, day: 2)
      mia.send(moving(id))
    }

    wait_until(12, 0, day: 2)
    told = if moved_at == 10 { ["ann", "zoe"][..] } else { ["ann"][..] }
    expect customer_mail(since) == told.map(name => "10:15 {name} Accepted: Audit log")
  })
}

test "a title can't add a header, and what's dropped while mail is off is never sent"
    with scenarios {
  play(() => {
    (mia, ann, bo, _) = cast()
    id = ask_for(ann, "Export")
    join_to(mia, ask_for(bo, "CSV"), id)
    wait_until(10, 0)
    since = checkpoint()
    accept_as(mia, id, "Export\nBcc: x@example.com")
    wait_until(10, 5)
    ann.send(Server.account.set_wants_mail(false))
    wait_until(10, 30)
    expect customer_mail(since) == ["10:15 bo Accepted: Export Bcc: x@example.com"]
    expect since.outgoing_calls("MAIL").size == 1

    kill()
    start([])
    expect not ann.send(Server.account.wants_mail())
    before_reset = checkpoint()
    anonymous().send(Server.reset.send_link(email_of("ann@acme")))
    _ = mailed_code("ann@acme", before_reset)
    wait_until(11, 0)
    ann.send(Server.account.set_wants_mail(true))
    wait_until(11, 0, day: 2)
    expect only_mail_to("ann@acme", since).header("subject") == "Reset your password"
  })
}

test "the decision form says when the mail goes, whichever decision it is"
    with scenarios, test_tabs {
  play(() => {
    tab = signed_in("admin").open_tab("/desk/{ask_for(customer("ann@acme"), "Export")}")
    for choice in ["Postpone", "Accept", "Join"] {
      tab.click(choice)
      expect tab.screen().contains("Those who asked are mailed 15 minutes later.")
    }
  })
}
