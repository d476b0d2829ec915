// Keeping the names of the companies that asked out of public words.
import test_tabs { css }
import server/scenarios { TestClient }
import ../share/conditions { Condition }
import ./hearing
import ./helpers {
  accept_as, add_company, ask_and_postpone, ask_for, customer, join_to, joined, moving, place,
  postpone_until, rename, seconding, signed_in, standing,
}
import ./main { play }

// ## What a manager is refused

test "what customers will read can't name a company that asked" with scenarios {
  play(() => {
    (mia, id) = (signed_in("admin"), ask_for(customer("ann@acme"), "Export"))
    join_to(mia, ask_for(customer("bo@birch"), "CSV"), id)
    expect accept_as(mia, id, "Export", "As Birch asked") fails e
      and e.message.starts_with("This names birch")
    expect postpone_until(mia, id, Condition { companies: 3 }, "Acme's export") fails e
      and e.message.starts_with("This names acme")
  })
}

test "a request isn't joined to one whose message names its company" with scenarios {
  play(() => {
    (mia, id) = (signed_in("admin"), ask_for(customer("ann@acme"), "Export"))
    duplicate = ask_for(customer("bo@birch"), "CSV")
    accept_as(mia, id, "Export", "Birch wants this too")
    expect join_to(mia, duplicate, id) fails e
      and e.message
        == "The public title or message of “Export” names birch. Decide it again in other words first."
    accept_as(mia, id, "Export", "Others want this too")
    join_to(mia, duplicate, id)
  })
}

type Slip = write_name | join_company | give_name

test "whichever of a manager's changes would put an asker's name in public is refused"
    with scenarios {
  play(() => {
    (mia, ann) = (signed_in("admin"), customer("ann@acme"))
    (id, duplicate) = (ask_for(ann, "Export"), ask_for(ann, "Download"))
    join_to(mia, ask_for(customer("bo@brich"), "CSV"), duplicate)
    (title, message) = each(("Export for Birch", ""), ("Export", "As Birch asked"))

    // Any two of these are harmless, so only the last may be refused.
    var slips: List<Slip> = copy Slip.all
    while not slips.is_empty() {
      slip = slips.remove(each(0..slips.size))
      is_refused = match slip {
        :write_name => accept_as(mia, id, title, message) fails _
        :join_company => join_to(mia, duplicate, id) fails _
        :give_name => rename("brich", "Birch") fails _
      }

      expect is_refused == slips.is_empty()
    }
  })
}

// ## Ways to write a name

test "a company's name is refused without its spelled-out ending too" with scenarios {
  play(() => {
    _ = (
      add_company("Acme Corporation", "acme.example"),
      add_company("Dune Limited", "dune.example"),
    )
    (mia, id) = (signed_in("admin"), ask_for(joined("ann@acme"), "SSO"))
    join_to(mia, ask_for(joined("di@dune"), "SAML"), id)
    expect accept_as(mia, id, "SSO for Acme") fails e
      and e.message.starts_with("This names Acme Corporation")
    expect postpone_until(mia, id, Condition { companies: 3 }, "SSO for Dune") fails e
      and e.message.starts_with("This names Dune Limited")
    accept_as(mia, id, "Limited SSO for any corporation")
  })
}

test "a company's name is refused beside a symbol, or without its space" with scenarios {
  play(() => {
    _ = add_company("Harbor Freight", "harbor.example")
    (mia, id) = (signed_in("admin"), ask_for(joined("hal@harbor"), "SSO"))
    title = each("Harbor Freight→SAP sync", "SSO for Harbor Freight™", "SSO for harborfreight.com")
    expect accept_as(mia, id, title) fails e and e.message.starts_with("This names Harbor Freight")
  })
}

// Lists a company, and returns the id of a request that it has made.
fn request_from(company: Str) -> Text {
  _ = add_company(company, "asker.example")
  ask_for(joined("sam@asker"), "Wish")
}

// Expects the same answer whether the words are the title or the message.
fn expect_verdict(company: Str, words: Str, is_refused: Bool = true) {
  play(() => {
    (mia, id) = (signed_in("admin"), request_from(company))
    for (title, message) in [(words, ""), ("Export", words)] {
      if is_refused {
        expect accept_as(mia, id, title, message) fails e
          and e.message.starts_with("This names {company},")
      } else {
        expect accept_as(mia, id, title, message) succeeds
      }
    }
  })
}

test "a name is refused when it's run together with its The or an ending" with scenarios {
  (company, words) = each(
    ("The Body Shop", "Order feed for thebodyshop.com"),
    ("The Body Shop", "TheBodyShop SSO"),
    ("Dune Corporation", "DuneCorp SSO"),
    ("Dune Corporation", "Feed for dunecorp.com"),
    ("Birch", "SSO for BirchInc"),
    ("Tex", "Texas sales tax"),
  )
  expect_verdict(company, words)
}

test "a longer word isn't a name, and nor is a part of one" with scenarios {
  (company, words) =
    each(("Dune Corporation", "Dunes of data"), ("Birch", "Birchwood theme"), ("Visa", "Vi keys"))
  expect_verdict(company, words, is_refused: false)
}

test "everyday words aren't taken for a company's initials" with scenarios {
  (company, words) = each(
    ("T.S.A.", "We can't do this yet."),
    ("T.S.A.", "We can’t do this yet."),
    ("S.A.S.", "It's on our list."),
    ("S Group", "It's on our list."),
    ("I.A.G.", "I think this can wait."),
  )
  expect_verdict(company, words, is_refused: false)
}

test "a name is refused beside dots and apostrophes" with scenarios {
  (company, words) = each(
    ("T.S.A.", "TSA feed"),
    ("T.S.A.", "T.S.A. feed"),
    ("Nestlé S.A.", "Nestle feed"),
    ("B.M.W. AG", "BMW feed"),
    ("X Corp", "SSO for X"),
    ("L'Oréal", "L’Oreal feed"),
    ("Acme", "Acme’s feed"),
    ("Acme", "Flux d'Acme"),
  )
  expect_verdict(company, words)
}

test "everyday words don't stop a join that earns a hearing" with scenarios {
  play(() => {
    (mia, id) = (signed_in("admin"), ask_for(customer("bo@birch"), "Export"))
    message = "It's a good idea, but we can't do it yet."
    postpone_until(mia, id, Condition { companies: 2 }, "Export", message)
    join_to(mia, request_from("T.S.A."), id)
    expect standing(mia, id).status is :due
  })
}

// ## Duplicates' titles

fn duplicate_names(title: Str, company: Str) -> Text {
  "The public title of “{title}” names {company}. Decide it again in other words first. It's among the duplicates of “Export”."
}

test "a move or a join waits until a duplicate's title no longer names the company"
    with scenarios, test_tabs {
  play(() => {
    (mia, bo, cy) = (signed_in("admin"), customer("bo@birch"), customer("cy@cove"))
    (id, dump) = (ask_and_postpone(customer("di@dune"), "Export"), ask_for(bo, "Dump"))
    feed = ask_and_postpone(customer("zoe@acme"), "Birch payroll feed")
    cy.send(seconding(feed, "Birch payroll feed"))
    join_to(mia, feed, id)
    place("zoe@acme", "birch")

    refusal = duplicate_names("Birch payroll feed", "birch")
    expect mia.send(moving(id)) fails e and e.message == refusal
    expect join_to(mia, dump, id) fails e and e.message == refusal
    expect mia.send(Server.hearing.open(id)).entry.companies == ["dune", "acme", "cove"]
    hearing = mia.open_tab("/desk/{id}")
    hearing.click("Move zoe's ask to birch")
    hearing.type("Why are you moving it?", "Placed by mistake")
    hearing.click("Move it")
    expect hearing.has_text(css("dialog"), refusal)

    postpone_until(mia, feed, Condition { companies: 9 }, "Payroll feed")
    join_to(mia, feed, id)
    mia.send(moving(id))
    join_to(mia, dump, id)
    expect cy.open_tab("/requests/{id}").screen().contains("Asked as “Payroll feed”")
    board = cy.open_tab("/board")
    for (search, count) in [("payroll", 1), ("birch", 0)] {
      board.type("Search the board", search)
      expect board.count(css(".request-card")) == count
    }
  })
}

test "no company that asked is given a name that's in a duplicate's title, at any depth"
    with scenarios {
  play(() => {
    (mia, _) = (signed_in("admin"), customer("bo@birch"))
    sso = ask_and_postpone(customer("eve@elm"), "Nimbus SSO")
    customer("cy@cove").send(seconding(sso, "Nimbus SSO"))
    login = ask_and_postpone(customer("di@dune"), "Login")
    join_to(mia, sso, login)
    join_to(mia, login, ask_and_postpone(customer("ann@acme"), "Export"))
    for company in ["elm", "acme"] {
      expect rename(company, "Nimbus") fails e
        and e.message == duplicate_names("Nimbus SSO", "Nimbus")
    }

    expect rename("birch", "Nimbus") succeeds
  })
}

test "a join doesn't bring a title that names a company that asked for the other" with scenarios {
  play(() => {
    (mia, di) = (signed_in("admin"), customer("di@dune"))
    (id, sso) =
      (ask_and_postpone(customer("bo@birch"), "Export"), ask_and_postpone(di, "Birch SSO"))
    customer("cy@cove").send(seconding(sso, "Birch SSO"))
    refusal = "The public title of “Birch SSO” names birch. Decide it again in other words first."
    expect join_to(mia, sso, id) fails e and e.message == refusal

    login = ask_and_postpone(di, "Login")
    join_to(mia, sso, login)
    expect join_to(mia, login, id) fails e
      and e.message == "{refusal} It's among the duplicates of “Login”."
  })
}

test "a duplicate's message stops nothing, since no customer sees it" with scenarios {
  play(() => {
    (mia, id) = (signed_in("admin"), ask_and_postpone(customer("bo@birch"), "Export"))
    sso = ask_for(customer("di@dune"), "SSO")
    accept_as(mia, sso, "SSO", "Birch and Nimbus have this")
    expect join_to(mia, sso, id) succeeds
    expect rename("dune", "Nimbus") succeeds
  })
}

test "a voice counts though a title names its company, and holds up no other company"
    with scenarios {
  play(() => {
    (mia, bo, di) = (signed_in("admin"), customer("bo@birch"), customer("di@dune"))
    (id, sso) = (ask_and_postpone(di, "Export"), ask_and_postpone(di, "Birch SSO"))
    join_to(mia, sso, id)
    bo.send(seconding(id))
    expect standing(mia, id).company_count == 2

    join_to(mia, ask_for(customer("zoe@acme"), "Dump"), id)
    rename("dune", "Nimbus")
    place("zoe@acme", "birch")
    mia.send(moving(id))
    backup = ask_and_postpone(customer("cy@cove"), "Backup")
    join_to(mia, id, backup)
    expect mia.send(Server.hearing.open(backup)).entry.companies == ["Nimbus", "birch", "cove"]
  })
}

// ## Generated histories

const nouns: List<Text> = ["acme", "birch", "cove", "dune", "elm", "fir"]
const people: List<Text> = ["ann@acme", "bo@birch", "cy@cove", "di@dune"]

// There are four companies, and each begins with one person, who has made one request.
type Nth = Int where 0 <= it < 4
type Noun = Int where 0 <= it < 6

type Step =
  | retitle(Nth, Noun)
  | join(Nth, Nth)
  | move(request: Nth, company: Nth)
  | rename(Nth, Noun)
  | add_voice(person: Nth, request: Nth)

data Ask { request: Int, person: Int, company: Int }

// A company's name and a request's title are each one of the `nouns`.
data Model {
  names: List<Int> = [0, 1, 2, 3],
  titles: List<Int> = [1, 4, 5, 4],
  targets: List<Int?> = [none, none, none, none],
  asks: List<Ask> = [0, 1, 2, 3].map(it => Ask { request: it, person: it, company: it }),
}

fn Model.lead_of(self, request: Int) -> Int {
  if @targets[request] is some(target) { @lead_of(target) } else { request }
}

// Returns each request and company such that the one's title gives the other away.
fn Model.giveaways(self) -> List<(Int, Int)> {
  [0, 1, 2, 3].flat_map(request => {
    @asks
      .filter(it => @lead_of(it.request) == @lead_of(request))
      .filter(it => @names[it.company] == @titles[request])
      .map(it => (request, it.company))
  })
}

// Returns none if the step is refused whatever the titles say.
fn Model.after(self, step: Step) -> Model? {
  var next = copy self
  match step {
    :retitle(request, noun) => {
      next.titles[request] = noun
      next.targets[request] = none
    }
    :join(request, target) => {
      if request == target or @targets[target] is not none or @targets[request] == target {
        return none
      }

      next.targets[request] = target
    }
    :move(request, company) => {
      if @asks[request].company == company { return none }
      next.asks[request].company = company
    }
    :rename(company, noun) => {
      if @names.has(noun) { return none }
      next.names[company] = noun
    }
    :add_voice(person, request) => {
      lead = @lead_of(request)
      if @asks.any(it => it.person == person and @lead_of(it.request) == lead) { return none }
      next.asks.push(Ask { request: lead, person, company: @asks[person].company })
    }
  }

  next
}

fn send_step(step: Step, model: Model, customers: [TestClient], ids: [Text]) {
  mia = signed_in("admin")
  match step {
    :retitle(request, noun) => accept_as(mia, ids[request], nouns[noun])
    :join(request, target) => join_to(mia, ids[request], ids[target])
    :move(request, company) => {
      place(people[request], nouns[model.names[company]])
      mia.send(moving(ids[request], people[request].cut('@').0))
    }
    :rename(company, noun) => rename(nouns[model.names[company]], nouns[noun])
    :add_voice(person, request) => {
      lead = model.lead_of(request)
      place(people[person], nouns[model.names[model.asks[person].company]])
      customers[person].send(seconding(ids[lead], nouns[model.titles[lead]]))
    }
  }
}

test "no manager's change gives an asker away, and none that leaves them all hidden is refused" (
  steps: [Step; 20],
) with scenarios {
  set_time_limit(5m)
  play(() => {
    var model = Model {}
    customers = people.map(name => customer(name))
    ids = [0, 1, 2, 3].map(it => ask_and_postpone(customers[it], nouns[model.titles[it]]))
    for step in steps {
      next = model.after(step) else continue
      refusal = refusal_of(() => send_step(step, model, customers, ids))
      if step is :add_voice(_, _) or next.giveaways().is_empty() {
        expect refusal is none
      } else if not next.giveaways().all(it => model.giveaways().has(it)) {
        expect refusal is not none
      }

      if refusal is some(message) { expect message.contains(" names ") } else { model = next }
    }
  })
}

fn refusal_of(call: fn() fails calls.CallError) -> Text? {
  call() catch e { return e.message }
  none
}
