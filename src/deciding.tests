import tasks
import server/scenarios { TestClient, checkpoint, wait }
import ./desk
import ./hearing
import ./helpers {
  accept_as, accepting, as_seen, ask_for, customer, customer_mail, invited, join_to, march,
  only_mail_to, postpone_until, postponing, seconding, signed_in, standing, wait_until,
}
import ./main { play }
import ./requests

// ## Conditions

test "a request is due from the first minute of its date" with scenarios {
  play(() => {
    (mia, id) = (signed_in("admin"), ask_for(customer("ann@acme"), "Export"))
    postpone_until(mia, id, Condition { date: march(2) })
    wait(14h + 58m)
    expect standing(mia, id).status is :postponed
    wait(2m)
    expect standing(mia, id).status is :due
  })
}

test "a company counts once, through its people and a chain of duplicates" with scenarios {
  play(() => {
    (mia, ann, bo) = (signed_in("admin"), customer("ann@acme"), customer("bo@birch"))
    id = ask_for(ann, "Export")
    postpone_until(mia, id, Condition { companies: 3 })
    join_to(mia, ask_for(customer("al@acme"), "CSV"), id)
    expect standing(mia, id).company_count == 1

    download = ask_for(ann, "Download")
    for title in ["Excel", "Spreadsheet"] { join_to(mia, ask_for(bo, title), download) }
    join_to(mia, download, id)
    expect standing(mia, id).status is :postponed and standing(mia, id).company_count == 2
    join_to(mia, ask_for(customer("cy@cove"), "Backup"), id)
    expect standing(mia, id).status is :due and standing(mia, id).company_count == 3
  })
}

test "a condition that's already met is refused, and one that's far off isn't" with scenarios {
  play(() => {
    (mia, id) = (signed_in("admin"), ask_for(customer("ann@acme"), "Export"))
    join_to(mia, ask_for(customer("bo@birch"), "CSV"), id)
    wait(24h)
    for day in [1, 2] {
      expect postpone_until(mia, id, Condition { date: march(day), companies: 9 }) fails e
        and e.message == "Choose a date after today, which is 2027-03-02 in UTC."
    }

    expect postpone_until(mia, id, Condition { date: march(9), companies: 2 }) fails e
      and e.message == "2 companies have already asked. Choose a higher number."
    postpone_until(mia, id, Condition { date: time.Date.of(9999, 12, 31), companies: 3 })
    expect standing(mia, id).status is :postponed
  })
}

// ## Joining what has been decided

const wrong_way_round = "This request has been accepted or postponed, and the other never has. Join them the other way round, or decide the other first."

test "a due request isn't joined to an undecided one, but that can be joined to it" with scenarios {
  play(() => {
    (mia, ann) = (signed_in("admin"), customer("ann@acme"))
    (id, download) = (ask_for(ann, "Export"), ask_for(customer("cy@cove"), "Download"))
    postpone_until(mia, id, Condition { companies: 2 })
    customer("bo@birch").send(seconding(id))
    (queue, page) = (mia.send(Server.desk.queue()), ann.send(Server.requests.details(id)))

    expect join_to(mia, id, download) fails e and e.message == wrong_way_round
    expect mia.send(Server.desk.queue()) == queue and ann.send(Server.requests.details(id)) == page
    join_to(mia, download, id)
    expect standing(mia, id).status is :due and standing(mia, id).company_count == 3
  })
}

test "a request that was once postponed isn't joined to an undecided one later" with scenarios {
  play(() => {
    (mia, ann) = (signed_in("admin"), customer("ann@acme"))
    (id, reports) = (ask_for(ann, "Export"), ask_for(customer("bo@birch"), "Reports"))
    download = ask_for(customer("cy@cove"), "Download")
    postpone_until(mia, id, Condition { companies: 2 })
    accept_as(mia, reports, "Reports")
    join_to(mia, id, reports)

    expect join_to(mia, id, download) fails e and e.message == wrong_way_round
    join_to(mia, ask_for(ann, "CSV"), download)
  })
}

const counts_toward_published = "This request counts toward one that has been accepted or postponed, and the other never has been. To join them, decide the other first."

test "a duplicate of a postponed request isn't joined to an undecided one" with scenarios {
  play(() => {
    (mia, ann, bo) = (signed_in("admin"), customer("ann@acme"), customer("bo@birch"))
    (id, dump) = (ask_for(ann, "Export"), ask_for(bo, "Dump"))
    backup = ask_for(customer("cy@cove"), "Backup")
    nearest = if each(false, true) { ask_for(ann, "Download") } else { id }
    join_to(mia, dump, nearest)
    if nearest != id { join_to(mia, nearest, id) }
    postpone_until(mia, id, Condition { companies: 3 })
    wait_until(10, 0)

    since = checkpoint()
    expect join_to(mia, dump, backup) fails e and e.message == counts_toward_published
    expect progress_listed_for(bo) == ["Export: 2 of 3"]
    wait_until(11, 0)
    postpone_until(mia, backup, Condition { companies: 5 }, "Backup")
    join_to(mia, dump, backup)
    expect progress_listed_for(bo) == ["Backup: 2 of 5"]
    wait_until(12, 0)
    expect customer_mail(since) == ["11:15 bo Postponed: Backup", "11:15 cy Postponed: Backup"]
    expect only_mail_to("bo@birch", since).body.contains("\n2 of 5 companies\n")
  })
}

fn progress_listed_for(client: TestClient) -> List<Text> {
  client.send(Server.requests.ours()).map(it => {
    "{it.title}: {it.standing.company_count} of {it.standing.wait?.condition.companies else 0}"
  })
}

test "a duplicate of an undecided request can be joined to another" with scenarios {
  play(() => {
    (mia, dump) = (signed_in("admin"), ask_for(customer("bo@birch"), "Dump"))
    join_to(mia, dump, ask_for(customer("ann@acme"), "Export"))
    expect join_to(mia, dump, ask_for(customer("cy@cove"), "Backup")) succeeds
  })
}

test "a duplicate isn't joined to the same request twice" with scenarios {
  play(() => {
    (mia, id) = (signed_in("admin"), ask_for(customer("ann@acme"), "Export"))
    dump = ask_for(customer("bo@birch"), "Dump")
    join_to(mia, dump, id)
    expect join_to(mia, dump, id) fails e and e.message == "Those two are already joined."
    expect mia.send(Server.hearing.open(dump)).rulings.size == 1
  })
}

// ## Between people

test "a customer can't decide, even their own request" with scenarios {
  play(() => {
    (mia, ann) = (signed_in("admin"), customer("ann@acme"))
    (seen, other) = (as_seen(mia, ask_for(ann, "Export")), as_seen(mia, ask_for(ann, "CSV")))
    for call in [
      accepting(seen),
      postponing(seen, Condition { companies: 2 }),
      Server.deciding.join(seen, other, "Please"),
    ] {
      expect ann.send(call) fails e and e.kind is :forbidden
    }
  })
}

test "of three managers who decide at once, one succeeds and the others are told" with scenarios {
  play(() => {
    managers = ["mia", "max", "mo"].map(name => invited(name, :manager).0)
    id = ask_for(customer("ann@acme"), "Export")
    seen = as_seen(managers[0], id)
    replies = simulate(only: [], () => tasks.map_index(3, i => {
      managers[i].post_call(postponing(seen, Condition { companies: 10 + i }))
    }))

    winner = replies.find_where(reply => reply.status() == 200) else panic("nobody succeeded")
    expect replies.count(reply => reply.contains("changed since you saw it")) == 2
    expect standing(managers[0], id).wait?.condition.companies == 10 + winner
  })
}

test "two requests can't be joined to each other, even at the same moment" with scenarios {
  play(() => {
    (mia, ann) = (signed_in("admin"), customer("ann@acme"))
    seen = ["Export", "CSV"].map(title => as_seen(mia, ask_for(ann, title)))
    expect mia.send(Server.deciding.join(seen[0], seen[0], "Same")) fails e
      and e.message == "A request can't be joined to itself."
    replies = simulate(only: [], () => {
      tasks.map_index(2, i => mia.post_call(Server.deciding.join(seen[i], seen[1 - i], "Same")))
    })

    expect replies.count(reply => reply.contains("has itself been joined")) == 1
    expect mia.send(Server.desk.list()).size == 1
  })
}

test "a decision is refused if another company has asked since the manager looked" with scenarios {
  play(() => {
    (mia, ann) = (signed_in("admin"), customer("ann@acme"))
    (id, other) = (ask_for(ann, "Export"), ask_for(ann, "Download"))
    stale = as_seen(mia, id)
    join_to(mia, ask_for(customer("bo@birch"), "CSV"), id)
    expect mia.send(accepting(stale)) fails e and e.code == "changed_elsewhere"
    expect mia.send(Server.deciding.join(as_seen(mia, other), stale, "Same")) fails e
      and e.message.starts_with("The other request has just changed")
  })
}

test "a decision is recorded once, even if the server crashes or its disk fails" with scenarios {
  play(() => {
    (mia, id) = (signed_in("admin"), ask_for(customer("ann@acme"), "Export"))
    call = postponing(as_seen(mia, id), Condition { companies: 3 }, reasoning: "Too costly")
    same_call = mia.with_header("idempotency-key", "k1")
    _ = simulate(() => same_call.post_call(call))
    same_call.send(call)
    expect mia.send(Server.hearing.open(id)).rulings.map(it => it.reasoning) == ["Too costly"]
  })
}
