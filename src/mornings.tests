import server/scenarios { Checkpoint, checkpoint, kill, set_peer, start, wait }
import ../share/conditions { Condition }
import ./account
import ./helpers {
  accept_as, ask_for, customer, email_of, invited, join_to, march, moving, only_mail_to, place,
  postpone_until, seconding, signed_in, time_of, wait_until,
}
import ./main { play }
import ./people

// Lists the admin's mail, as in "08:00 SSO (newly due); Maps".
fn reports(since: Checkpoint) -> List<Text> {
  since.outgoing_calls("MAIL {email_of("admin")}").map(call => {
    listed = call.body.lines().filter_map(line => line.strip_prefix("- "))
    "{time_of(call)} {listed.join("; ")}"
  })
}

// A long wait moves the clock in jumps, which can pass over 08:00. A short one doesn't.
fn pass_morning(day: Int) {
  wait_until(7, 59, day: day)
  wait(2m)
}

test "managers are mailed on the morning of a promised date, and of a new request" with scenarios {
  play(() => {
    (mia, ann, bo) = (invited("mia", :manager).0, customer("ann@acme"), customer("bo@birch"))
    wait_until(10, 0)
    (id, at_first) = (ask_for(bo, "SSO", "For audits"), checkpoint())
    postpone_until(mia, id, Condition { date: march(20) }, "SSO", reasoning: "Too costly")
    wait_until(7, 59, day: 20)
    expect at_first.outgoing_calls("MAIL").size == 1  // Bo's
    wait(2m)
    wait_until(12, 0, day: 21)
    expect reports(at_first) == ["08:00 SSO (newly due)"]
    expect only_mail_to("mia", at_first).body == only_mail_to("admin", at_first).body

    _ = ask_for(ann, "Dark mode")
    since = checkpoint()
    wait_until(7, 0, day: 22)
    kill()
    wait_until(9, 0, day: 22)
    start([])
    wait_until(12, 0, day: 23)
    expect reports(since) == ["09:00 SSO"] and since.outgoing_calls("MAIL").size == 2
    mail = only_mail_to("mia", since)
    expect mail.header("subject") == "On the desk: 1 due, 1 not yet heard"
    expect mail.body == """
      On the desk: 1 due, 1 not yet heard

      Earned a hearing:

      - SSO
        https://app.example/desk/{id}

      Open the desk: https://app.example/desk

      To turn these mails off, go to your account page: https://app.example/account

      """
  })
}

test "a server makes up once for any number of missed mornings, even its first" with scenarios {
  play(() => {
    _ = ask_for(customer("ann@acme"), "Export")
    since = checkpoint()
    kill()
    wait_until(9, 0, day: each(2, 5))
    for _ in 0..2 {
      start([])
      wait(10m)
    }

    wait_until(12, 0, day: 7)
    expect reports(since) == ["09:00 "]
  })
}

test "a request is newly due once for each postponement, and the list is in the desk's order"
    with scenarios {
  play(() => {
    (mia, ann, zoe) = (signed_in("admin"), customer("ann@acme"), customer("zoe@birch"))
    (id, maps, since) = (ask_for(ann, "Acme feed"), ask_for(ann, "Acme maps"), checkpoint())
    postpone_until(mia, maps, Condition { date: march(2) }, "Maps\n- Fake")
    postpone_until(mia, id, Condition { companies: 2 }, "Export")
    pass_morning(2)
    zoe.send(seconding(id))

    // A move takes it off the desk for a morning, and another puts it back.
    for (day, company) in [(3, "acme"), (4, "birch")] {
      pass_morning(day)
      place("zoe@birch", company)
      mia.send(moving(id))
    }

    pass_morning(5)
    postpone_until(mia, maps, Condition { date: march(6) }, "Charts")
    for day in [6, 7] { pass_morning(day) }
    expect reports(since) == [
      "08:00 Maps - Fake (newly due)",
      "08:00 Export (newly due); Maps - Fake",
      "08:00 Export; Charts (newly due)",
    ]
  })
}

test "a public title is mailed as it is, even if it names a company" with scenarios {
  play(() => {
    (id, bo) = (ask_for(customer("ann@acme"), "Export"), customer("bo@birch"))
    postpone_until(signed_in("admin"), id, Condition { date: march(2) }, "Export to Birch")
    if each(false, true) { bo.send(seconding(id, "Export to Birch")) }
    since = checkpoint()
    pass_morning(2)
    expect reports(since) == ["08:00 Export to Birch (newly due)"]
  })
}

test "a new request that's been decided or joined by the morning mails no manager" with scenarios {
  play(() => {
    (mia, ann) = (signed_in("admin"), customer("ann@acme"))
    earlier = ask_for(ann, "Export")
    wait_until(9, 0, day: 2)
    since = checkpoint()
    join_to(mia, ask_for(ann, "CSV"), earlier)
    accept_as(mia, ask_for(ann, "Maps"), "Maps")
    customer("al@acme").send(seconding(earlier))
    wait_until(9, 0, day: 4)
    expect reports(since).is_empty()
  })
}

test "only those who are enabled managers with their mail on are sent it" with scenarios {
  play(() => {
    (admin, (mia, mia_id)) = (signed_in("admin"), invited("mia", :manager))
    _ = ask_for(customer("ann@acme"), "Export")
    set_peer("smtp", :down)
    wait_until(each(7, 9), 0, day: 2)
    change = each("disabled", "demoted", "muted")
    if change == "disabled" { admin.send(Server.people.set_disabled(mia_id, true)) }
    if change == "demoted" { admin.send(Server.people.set_role(mia_id, :customer)) }
    if change == "muted" { mia.send(Server.account.set_wants_mail(false)) }
    wait_until(10, 0, day: 2)
    since = checkpoint()
    set_peer("smtp", :ok)
    wait(1h)
    if change == "muted" { mia.send(Server.account.set_wants_mail(true)) }
    wait_until(9, 0, day: 3)
    expect reports(since).size == 1 and since.outgoing_calls("MAIL").size == 1
  })
}

test "a manager who has yet to accept their invitation is sent it too" with scenarios {
  play(() => {
    signed_in("admin").send(Server.people.invite(:manager, "Max", email_of("max")))
    _ = ask_for(customer("ann@acme"), "Export")
    wait_until(7, 0, day: 2)
    since = checkpoint()
    pass_morning(2)
    for name in ["max", "admin"] {
      mail = only_mail_to(name, since)
      expect time_of(mail) == "08:00"
      expect mail.header("subject") == "On the desk: 0 due, 1 not yet heard"
    }
  })
}

test "a delayed mail keeps its marks for three days, unless its news has been dealt with"
    with scenarios {
  play(() => {
    (mia, id) = (signed_in("admin"), ask_for(customer("ann@acme"), "Export"))
    postpone_until(mia, id, Condition { date: march(2) })
    set_peer("smtp", :down)
    wait_until(9, 0, day: 2)
    kill()
    start([])
    (is_decided, is_in_time) = (each(true, false), each(true, false))
    if is_decided { accept_as(mia, id, "Export") }
    wait_until(if is_in_time { 7 } else { 9 }, 0, day: 5)
    since = checkpoint()
    set_peer("smtp", :ok, optional: true)
    wait(2h)
    expect reports(since).size == (if is_in_time and not is_decided { 1 } else { 0 })
    expect reports(since).all(it => it.ends_with(" Export (newly due)"))
  })
}

test "whatever fails at 08:00, the mail arrives with its mark" with scenarios {
  set_time_limit(5m)
  play(() => {
    id = ask_for(customer("ann@acme"), "Export")
    postpone_until(signed_in("admin"), id, Condition { date: march(2) })
    wait_until(7, 59, day: 2)
    since = checkpoint()
    wait(59s)
    simulate(() => wait(2s))
    wait(2h)
    expect not reports(since).is_empty() and reports(since).all(it => it.ends_with("(newly due)"))
  })
}
