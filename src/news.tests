import tasks
import test_tabs
import server/scenarios {
  Behavior, TestClient, anonymous, checkpoint, kill, mail_relay_address, set_peer,
  set_peer_behavior, start, wait,
}
import ../share/conditions { Condition }
import ./account
import ./helpers {
  accept_as, accepting, as_seen, ask_for, customer, customer_mail, email_of, join_to, mailed_code,
  moving, only_mail_to, person_named, place, postpone_until, postponing, seconding, signed_in,
  time_of, wait_until,
}
import ./main { play }
import ./people
import ./reset
import ./hearing

// Returns Mia the manager, Ann, Bo and Cy.
fn cast() -> (TestClient, TestClient, TestClient, TestClient) {
  (signed_in("admin"), customer("ann@acme"), customer("bo@birch"), customer("cy@cove"))
}

test "a postponement is mailed to those who asked, and to nobody else" with scenarios {
  play(() => {
    ((mia, ann, bo, cy), _) = (cast(), customer("al@acme"))
    (id, payslips) = (ask_for(ann, "Acme payroll feed", "For audits"), ask_for(bo, "Payslips"))
    since = checkpoint()
    wait_until(10, 0)
    join_to(mia, payslips, id)
    wait_until(11, 0)
    condition = Condition { companies: 3 }
    postpone_until(mia, id, condition, "Payroll export", "Not this quarter", reasoning: "Costly")
    wait_until(12, 0)
    cy.send(seconding(id, "Payroll export"))
    wait_until(12, 0, day: 2)

    expect customer_mail(since)
      == ["11:15 ann Postponed: Payroll export", "11:15 bo Postponed: Payroll export"]
    for name in ["ann@acme", "bo@birch"] {
      mail = only_mail_to(name, since)
      expect mail.header("to") == email_of(name) and not mail.contains("\r\nCc:")
      expect mail.header("content-type").starts_with("text/plain")
      expect mail.body == """
        Postponed: Payroll export

        Not this quarter

        Another hearing once 3 different companies have asked.
        2 of 3 companies

        See the request: https://app.example/requests/{id}

        To turn these mails off, go to your account page: https://app.example/account

        """
    }

    to_bo = only_mail_to("bo@birch", since).text.lower_ascii()
    for secret in ["acme", "ann", "audits", "costly"] { expect not to_bo.contains(secret) }
  })
}

test "a slip that's taken back isn't mailed, and nor is a refused decision" with scenarios {
  play(() => {
    (mia, ann, bo, _) = cast()
    (id, since) = (ask_for(ann, "Export"), checkpoint())
    wait_until(10, 0)
    accept_as(mia, id, "Export", "For the big retailer")
    stale = as_seen(mia, id)
    wait_until(10, 10)
    accept_as(mia, id, "Data export", "Coming in May")
    wait_until(10, 12)
    bo.send(seconding(id, "Data export"))
    wait_until(10, 20)
    expect mia.send(postponing(stale, Condition { companies: 3 })) fails _
    wait_until(12, 0)

    expect customer_mail(since) == ["10:25 ann Accepted: Data export"]
    mail = only_mail_to("ann@acme", since)
    expect mail.contains("Coming in May") and not mail.contains("retailer")
  })
}

test "a join or a separation is news only to those who asked for the duplicate or its own"
    with scenarios {
  play(() => {
    (mia, ann, bo, cy) = cast()
    (print, paper, paint) = (ask_for(ann, "Print"), ask_for(bo, "Paper copy"), ask_for(cy, "Paint"))
    postpone_until(mia, print, Condition { companies: 3 }, "Print")
    join_to(mia, paint, paper)
    wait_until(10, 0, day: 2)
    since = checkpoint()
    join_to(mia, paper, print)
    wait_until(11, 0, day: 2)
    for name in ["bo@birch", "cy@cove"] {
      body = only_mail_to(name, since).body
      expect body.contains("\n3 of 3 companies\n") and body.contains("/requests/{print}\n")
    }

    accept_as(mia, paint, "Paint")
    wait_until(12, 0, day: 2)
    expect customer_mail(since) == [
      "10:15 bo Earned a hearing: Print",
      "10:15 cy Earned a hearing: Print",
      "11:15 cy Accepted: Paint",
    ]
  })
}

test "news of one request makes one mail, and none if it isn't published" with scenarios {
  play(() => {
    (mia, ann, bo, cy) = cast()
    (id, download) = (ask_for(ann, "Export"), ask_for(ann, "Download"))
    (save, backup, since) = (ask_for(bo, "Save"), ask_for(cy, "Backup"), checkpoint())
    wait_until(10, 0)
    accept_as(mia, id, "Export")
    wait_until(10, 10)
    join_to(mia, download, id)
    wait_until(11, 0)
    join_to(mia, save, backup)
    wait_until(12, 0)
    join_to(mia, save, id)
    wait_until(12, 5)
    expect join_to(mia, save, backup) fails e and e.message.ends_with("decide the other first.")
    wait_until(13, 0)
    expect customer_mail(since) == ["10:25 ann Accepted: Export", "12:15 bo Accepted: Export"]
  })
}

test "only a customer who's enabled and placed where their ask counts is mailed" with scenarios {
  play(() => {
    ((mia, ann, bo, cy), zoe) = (cast(), customer("zoe@birch"))
    id = ask_for(ann, "Audit log")
    postpone_until(mia, id, Condition { companies: 9 }, "Audit log")
    for asker in [bo, cy, zoe] { asker.send(seconding(id, "Audit log")) }
    wait_until(10, 0, day: 2)
    since = checkpoint()
    accept_as(mia, id, "Audit log")
    wait_until(10, 5, day: 2)
    mia.send(Server.people.set_disabled(person_named("bo@birch").id, true))
    mia.send(Server.people.set_role(person_named("cy@cove").id, :manager))
    place("zoe@birch", "acme")
    moved_at = each<Int?>(none, 10, 20)
    if moved_at is some(minute) {
      wait_until(10, minute, day: 2)
      mia.send(moving(id))
    }

    wait_until(12, 0, day: 2)
    told = if moved_at == 10 { ["ann", "zoe"][..] } else { ["ann"][..] }
    expect customer_mail(since) == told.map(name => "10:15 {name} Accepted: Audit log")
  })
}

test "a title can't add a header, and what's dropped while mail is off is never sent"
    with scenarios {
  play(() => {
    (mia, ann, bo, _) = cast()
    id = ask_for(ann, "Export")
    join_to(mia, ask_for(bo, "CSV"), id)
    wait_until(10, 0)
    since = checkpoint()
    accept_as(mia, id, "Export\nBcc: x@example.com")
    wait_until(10, 5)
    ann.send(Server.account.set_wants_mail(false))
    wait_until(10, 30)
    expect customer_mail(since) == ["10:15 bo Accepted: Export Bcc: x@example.com"]
    expect since.outgoing_calls("MAIL").size == 1

    kill()
    start([])
    expect not ann.send(Server.account.wants_mail())
    before_reset = checkpoint()
    anonymous().send(Server.reset.send_link(email_of("ann@acme")))
    _ = mailed_code("ann@acme", before_reset)
    wait_until(11, 0)
    ann.send(Server.account.set_wants_mail(true))
    wait_until(11, 0, day: 2)
    expect only_mail_to("ann@acme", since).header("subject") == "Reset your password"
  })
}

test "the decision form says when the mail goes, whichever decision it is"
    with scenarios, test_tabs {
  play(() => {
    tab = signed_in("admin").open_tab("/desk/{ask_for(customer("ann@acme"), "Export")}")
    for choice in ["Postpone", "Accept", "Join"] {
      tab.click(choice)
      expect tab.screen().contains("Those who asked are mailed 15 minutes later.")
    }
  })
}

// ## Failures

test "mail outlasts an outage and a crash, and later news joins what's waiting for a retry"
    with scenarios {
  play(() => {
    (mia, ann, bo, _) = cast()
    (id, print, since) = (ask_for(ann, "Export"), ask_for(bo, "Print"), checkpoint())
    wait_until(9, 55)
    set_peer("smtp", :down)
    wait_until(10, 0)
    postpone_until(mia, id, Condition { companies: 2 })
    accept_as(mia, print, "Print")
    wait_until(10, 5)
    kill()
    start([])
    wait_until(11, 55)
    accept_as(mia, id, "Export")
    wait_until(12, 0)
    set_peer("smtp", :ok)
    wait_until(14, 0)

    to_bo = time_of(only_mail_to("bo@birch", since))
    expect "12:00" <= to_bo and to_bo <= "12:10"
    expect customer_mail(since)
      == ["{to_bo} bo Accepted: Print", "12:10 ann Accepted: Export"].sorted()
  })
}

test "a retry waits for later news of a duplicate, and they make one mail" with scenarios {
  play(() => {
    (mia, ann) = (signed_in("admin"), customer("ann@acme"))
    (id, download, since) = (ask_for(ann, "Export"), ask_for(ann, "Download"), checkpoint())
    set_peer("smtp", :down)
    accept_as(mia, id, "Export")
    wait_until(11, 0)
    join_to(mia, download, id)
    set_peer("smtp", :ok)
    wait_until(14, 0)
    expect customer_mail(since) == ["11:15 ann Accepted: Export"]
  })
}

test "news that waited for a duplicate's goes once that's separated again" with scenarios {
  play(() => {
    (mia, ann) = (signed_in("admin"), customer("ann@acme"))
    (id, download, since) = (ask_for(ann, "Export"), ask_for(ann, "Download"), checkpoint())
    wait_until(10, 0)
    accept_as(mia, id, "Export")
    wait_until(10, 10)
    join_to(mia, download, id)
    wait_until(10, 20)
    accept_as(mia, download, "Download")
    wait_until(11, 0)
    expect customer_mail(since) == ["10:20 ann Accepted: Export", "10:35 ann Accepted: Download"]
  })
}

test "mail is retried for three days, whatever stops it" with scenarios {
  play(() => {
    (mia, id) = (signed_in("admin"), ask_for(customer("ann@acme"), "Export"))
    fault = each<scenarios.PeerResponse?>(:down, :status(451), :status(550), none)
    if fault is some(response) { set_peer("smtp", response) } else { start(["SMTP="]) }
    wait_until(10, 0)
    accept_as(mia, id, "Export")
    is_in_time = each(true, false)
    wait_until(if is_in_time { 10 } else { 11 }, 0, day: 4)
    since = checkpoint()
    set_peer("smtp", :ok, optional: true)
    if fault is none { start(["SMTP={mail_relay_address("smtp")}"]) }
    wait(1h)
    expect customer_mail(since).size == (if is_in_time { 1 } else { 0 })
    expect scenarios.stored_rows("news").is_empty()
  })
}

test "an address that's refused holds up nobody else, however much mail it has" with scenarios {
  play(() => {
    (mia, ann, bo, _) = cast()
    (theirs, print) = (List.filled_by(10, _ => ask_for(ann, "Export")), ask_for(bo, "Print"))
    set_peer_behavior("smtp", Behavior {
      response: :status(each(451, 550)),
      path: email_of("ann@acme"),
    })

    wait_until(10, 0)
    for id in theirs { accept_as(mia, id, "Export") }
    (since, minute) = (checkpoint(), each(1, 5, 30))
    wait_until(10, minute)
    accept_as(mia, print, "Print")
    wait(16m)
    expect time_of(only_mail_to("bo@birch", since)) == "10:{minute + 15}"
  })
}

test "whatever fails, a decision is mailed if and only if it was saved" with scenarios {
  set_time_limit(5m)
  play(() => {
    (mia, id) = (signed_in("admin"), ask_for(customer("ann@acme"), "Export"))
    (call, since) = (accepting(as_seen(mia, id)), checkpoint())
    _ = simulate(() => mia.post_call(call))
    wait(2h)
    expect customer_mail(since).size == mia.send(Server.hearing.open(id)).rulings.size
  })
}

test "whatever fails as a mail goes, it arrives" with scenarios {
  set_time_limit(5m)
  play(() => {
    (mia, id) = (signed_in("admin"), ask_for(customer("ann@acme"), "Export"))
    accept_as(mia, id, "Export")
    since = checkpoint()
    wait(14m + 59s)
    simulate(() => wait(2s))
    wait(2h)
    expect not customer_mail(since).is_empty()
    expect scenarios.stored_rows("news").is_empty()
  })
}

test "several asks whose news is due together make one mail, in any order of tasks" with scenarios {
  set_time_limit(5m)
  play(() => {
    (mia, ann) = (signed_in("admin"), customer("ann@acme"))
    id = ask_for(ann, "Export")
    for title in ["CSV", "Download"] { join_to(mia, ask_for(ann, title), id) }
    accept_as(mia, id, "Export")
    since = checkpoint()
    wait(14m + 59s)
    simulate(only: [], () => wait(5s))
    wait(1h)
    expect only_mail_to("ann@acme", since).header("subject") == "Accepted: Export"
  })
}

test "a relay that's slow to confirm gets one copy, and news that comes meanwhile isn't lost"
    with scenarios {
  play(() => {
    (mia, id) = (signed_in("admin"), ask_for(customer("ann@acme"), "Export"))
    set_peer("smtp", :slow(3m))
    wait_until(10, 0)
    since = checkpoint()
    accept_as(mia, id, "Export")
    wait_until(10, 17)
    accept_as(mia, id, "CSV")
    wait(1h)
    expect customer_mail(since) == ["10:15 ann Accepted: Export", "10:32 ann Accepted: CSV"]
  })
}

// These scenes play the relay by hand. This takes its next connection as far as the recipient.
fn recipient_on(connection: Str) -> Text {
  scenarios.listen_at(connection, 2525)
  _ = scenarios.write(connection, "220 relay\r\n", 3m)
  _ = say(connection, "250 relay")
  say(connection, "250 ok")
}

fn say(connection: Str, line: Str) -> Text {
  scenarios.write(connection, "{line}\r\n", 1s).map(reply => reply.body).join("")
}

// Returns whether the server goes on to complete its mail.
fn completes_mail(connection: Str) -> Bool {
  expect say(connection, "250 ok").starts_with("DATA")
  say(connection, "354 go on").ends_with("\r\n.\r\n")
}

test "a mail isn't completed if it has become wrong while the relay was slow to take it"
    with scenarios {
  play(() => {
    (mia, ann) = (signed_in("admin"), customer("ann@acme"))
    id = ask_for(ann, "Export")
    accept_as(mia, id, "Export")
    start(["SMTP=127.0.0.1:2525"])
    wait(14m)
    expect recipient_on("relay").contains("ann@acme")
    change = each("none", "decided", "disabled", "muted")
    if change == "decided" { accept_as(mia, id, "CSV") }
    if change == "disabled" {
      mia.send(Server.people.set_disabled(person_named("ann@acme").id, true))
    }

    if change == "muted" { ann.send(Server.account.set_wants_mail(false)) }
    expect completes_mail("relay") == (change == "none")
  })
}

test "an address that the relay hangs on holds up nobody else" with scenarios {
  play(() => {
    (mia, ann, bo, _) = cast()
    (theirs, print) = (List.filled_by(10, _ => ask_for(ann, "Export")), ask_for(bo, "Print"))
    start(["SMTP=127.0.0.1:2525"])
    wait_until(10, 0)
    for id in theirs { accept_as(mia, id, "Export") }
    wait(6m + 10s)
    accept_as(mia, print, "Print")
    since = checkpoint()
    wait_until(10, 14)
    var count = 0
    while recipient_on("relay-{count}").contains("ann@acme") {
      count += 1
      expect count < 50
    }

    expect count > 0 and completes_mail("relay-{count}")
    expect Duration.from_ms(checkpoint().at - since.at) < 15m + 5s
  })
}

test "a large mailing doesn't hold up a password reset" with scenarios {
  set_time_limit(2m)
  play(() => {
    id = ask_for(customer("ann@acme"), "Export")
    for count in 0..24 { customer("user{count}@acme").send(seconding(id)) }
    accept_as(signed_in("admin"), id, "Export")
    set_peer("smtp", :slow(40s))
    since = checkpoint()
    wait(15m + 1s)
    anonymous().send(Server.reset.send_link(email_of("admin")))
    _ = mailed_code("admin", since)
    expect customer_mail(since).size < 25
    wait(5m)
    expect customer_mail(since).size == 25
  })
}

test "news is dropped on time while mail is off, even in a large mailing during an outage"
    with scenarios {
  set_time_limit(2m)
  play(() => {
    id = ask_for(customer("ann@acme"), "Export")
    people = List.filled_by(30, count => customer("user{count}@acme"))
    for person in people { person.send(seconding(id)) }
    set_peer("smtp", :down)
    wait_until(10, 0)
    accept_as(signed_in("admin"), id, "Export")
    for person in people[20..] { person.send(Server.account.set_wants_mail(false)) }
    wait_until(10, 16)
    for person in people[20..] { person.send(Server.account.set_wants_mail(true)) }
    wait_until(11, 0)
    since = checkpoint()
    set_peer("smtp", :ok)
    wait_until(12, 0)
    expect customer_mail(since).size == 21
  })
}
