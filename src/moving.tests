import calls { Seen }
import test_tabs { css }
import server/scenarios { TestClient }
import ../share/conditions { Condition }
import ./account { joined, signed_in }
import ./asking { ask_for, seconding }
import ./companies { customer }
import ./deciding { join_to, postpone_until, standing }
import ./main { play }
import ./people { person_named }
import ./requests

// Places someone in a company that's already listed.
pub fn place(name: Str, company: Str) {
  admin = signed_in("admin")
  listed = admin.send(Server.companies.list()).first_where(it => it.details.name == company)
  admin.send(Server.people.place(Seen.of(person_named(name)), listed?.id else panic("not listed")))
}

fn zoe_at(company: Str) -> TestClient {
  zoe = joined("zoe")
  place("zoe", company)
  zoe
}

fn move_by_form(manager: TestClient, id: Str) {
  tab = manager.open_tab("/desk/{id}")
  tab.click("Move zoe's ask to acme")
  tab.type("Why are you moving it?", "Placed by mistake")
  tab.click("Move it")
}

fn reasons_seen_by(client: TestClient, id: Str) -> List<Text> {
  client.send(Server.requests.details(id)).our_asks.map(it => "{it.author}: {it.reason}")
}

test "a manager undoes a slip in placing someone" with scenarios, test_tabs {
  play(() => {
    (mia, ann, bo) = (signed_in("admin"), customer("ann@acme"), customer("bo@birch"))
    (id, zoe) = (ask_for(ann, "Audit log", "For audits"), zoe_at("birch"))
    postpone_until(mia, id, Condition { companies: 2 }, "Audit log")
    zoe.send(seconding(id, "Audit log"))
    expect standing(mia, id).status is :due
    place("zoe", "acme")
    expect standing(mia, id).status is :due

    move_by_form(mia, id)
    expect ann.open_tab("/requests/{id}").texts(css(".badge, .meter strong, .asks .written"))
      == ["Postponed", "1 of 2 companies", "For audits", "Us too."]
    expect bo.send(Server.requests.ours()).is_empty()
    page = bo.send(Server.requests.details(id))
    expect page.our_asks.is_empty() and page.decisions.size == 1

    own = zoe.open_tab("/requests/{id}")
    own.click("Reword")
    own.type("Your reason", "For tax")
    own.click("Save")
    expect reasons_seen_by(ann, id) == ["ann: For audits", "zoe: For tax"]
  })
}

type Way = new_request | own_duplicate | public_voice | voice_beside_bo | voice_for_duplicate

test "however someone asked, a move leaves the old company nothing of theirs, and brings nothing else"
    with scenarios, test_tabs {
  play(() => {
    (mia, ann, bo, zoe) =
      (signed_in("admin"), customer("ann@acme"), customer("bo@birch"), zoe_at("birch"))
    way = Way.all[each(0..Way.all.size)]
    is_bo_first = way is :voice_beside_bo | :voice_for_duplicate
    first = if is_bo_first {
      ask_for(bo, "Birch payroll feed", "For Birch's bank")
    } else if way is :public_voice {
      ask_for(customer("cy@cove"), "Export")
    } else {
      ask_for(zoe, "Export", "Us too.")
    }

    if is_bo_first { zoe.send(seconding(first, "Birch payroll feed")) }
    is_joined = way is :own_duplicate | :voice_for_duplicate
    id = if is_joined { ask_for(customer("cy@cove"), "Export") } else { first }
    if is_joined { join_to(mia, first, id) }
    postpone_until(mia, id, Condition { companies: 9 })
    if way is :public_voice { zoe.send(seconding(id)) }
    count = standing(mia, id).company_count

    place("zoe", "acme")
    move_by_form(mia, id)
    expect standing(mia, id).company_count == (if is_bo_first { count + 1 } else { count })
    expect reasons_seen_by(ann, id) == ["zoe: Us too."]
    expect reasons_seen_by(bo, id) == (if is_bo_first { ["bo: For Birch's bank"] } else { [] })
    expect not ann.post_call(Server.requests.details(id)).body.lower_ascii().contains("birch")
  })
}
