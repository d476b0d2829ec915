// These tests break each rule in `State.rules` on purpose. The mutations never do, so nothing else
// would notice if a rule were weakened or removed.
import time
import ../share/conditions { Condition }
import ./helpers { by_mia, decide, put_request }
import ./records { Decision, Notice, Outcome }

// Ann and Al work at Acme, and Bo at Birch. Ann has asked for "export", which is postponed, and
// Bo's "csv" is joined to it. All three have asked for "fresh", which has had no decision. Nor has
// Ann's "themes", to which Bo's "colors" is joined.
fn sample_state() -> State {
  var db = State {}
  for id in ["acme", "birch"] { put_company(edit db, id, id) }
  for id in ["ann", "al"] { db.placements.put(id, "acme") }
  db.placements.put("bo", "birch")
  for id in ["export", "csv", "fresh", "themes", "colors"] { db.requests.put(id, Request {}) }
  put_ask(edit db, "1", "acme", ask_by("ann"))
  db.asks.put(("csv", "bo"), Private("birch", ask_by("bo")))
  db.asks.put(("themes", "ann"), Private("acme", ask_by("ann")))
  db.asks.put(("colors", "bo"), Private("birch", ask_by("bo")))
  for (id, company_id) in db.placements.all().to_list() {
    db.asks.put(("fresh", id), Private(company_id, ask_by(id)))
  }

  decide(edit db, "export", by_mia(until_companies(3)))
  decide(edit db, "csv", by_mia(:joined("export")))
  decide(edit db, "colors", by_mia(:joined("themes")))
  db.news = store.Table()
  db
}

fn ask_by(author_id: Str) -> Ask {
  Ask { author_id, title: "Export", reason: "For audits", asked_at: Moment.epoch() }
}

fn put_ask(edit db: State, id: Str, company_id: Str, ask: Ask) {
  db.asks.put(("export", id), Private(company_id, ask))
}

fn until_companies(count: Int) -> Outcome { :postponed(Condition { companies: count }) }

fn put_company(edit db: State, id: Str, name: Str) {
  db.companies.put(id, Private(id, Company { name, domain: "{id}.example" }))
}

// Returns whether the rules let someone make this edit to the sample. Mia is the only manager.
fn is_allowed(user_id: Str, make_edit: fn(edit State)) -> Bool {
  is_allowed_on(sample_state(), user_id, make_edit)
}

fn is_allowed_on(before: State, user_id: Str, make_edit: fn(edit State)) -> Bool {
  role = if user_id == "mia" { Role.manager } else { Role.customer }
  var after = copy before, tx = saved_state.fake_tx(user_id, Moment.epoch(), role.rank())
  make_edit(edit after)
  saved_state.run_rules(before, after, edit tx)
  tx.broken_rule is none
}

test "only a manager can set someone else's name" {
  expect is_allowed(each("ann", "mia"), db => db.names.put("ann", "Ann"))
  expect not is_allowed("bo", db => db.names.put("ann", "Ann"))
}

test "people turn only their own mail off or on" {
  user_id = each("ann", "bo", "mia", "")
  expect is_allowed(user_id, db => db.muted.put("ann", ())) == (user_id == "ann")
  var before = sample_state()
  before.muted.put("ann", ())
  expect is_allowed_on(before, user_id, db => db.muted.remove("ann")) == (user_id == "ann")
}

test "only a manager can add or edit a company, and nobody can remove one" {
  id = each("acme", "new")
  expect is_allowed("mia", db => put_company(edit db, id, "Renamed"))
  expect not is_allowed("ann", db => put_company(edit db, id, "Renamed"))
  expect not is_allowed("mia", db => db.companies.remove("acme"))
}

test "customers can't choose their own company, or anyone else's" {
  expect is_allowed("mia", db => db.placements.put("ann", "birch"))
  expect not is_allowed(each("ann", "bo"), db => db.placements.put("ann", "birch"))
  expect not is_allowed("newcomer", db => db.placements.put("newcomer", "birch"))
}

test "people are only placed in a company that's listed" {
  expect not is_allowed("mia", db => db.placements.put("ann", "nowhere"))
}

test "a request begins with an ask" {
  has_ask = each(true, false)
  expect has_ask == is_allowed("bo", db => {
    db.requests.put("new", Request {})
    if has_ask { db.asks.put(("new", "1"), Private("birch", ask_by("bo"))) }
  })
}

test "a customer asks in their own name, for their own company" {
  expect is_allowed("bo", db => put_ask(edit db, "2", "birch", ask_by("bo")))
  expect not is_allowed("bo", db => put_ask(edit db, "2", "acme", ask_by("bo")))
  expect not is_allowed("al", db => put_ask(edit db, "2", "acme", ask_by("ann")))
  expect not is_allowed("mia", db => put_ask(edit db, "2", "acme", ask_by("mia")))
  expect not is_allowed("bo", db => db.asks.put(("nothing", "2"), Private("birch", ask_by("bo"))))
}

test "a voice doesn't go to another company's undecided request, even through a duplicate" {
  (user_id, company_id) = each(("al", "acme"), ("bo", "birch"))
  voice = Private(company_id, ask_by(user_id))
  expect is_allowed(user_id, db => db.asks.put(("themes", "2"), voice)) == (company_id == "acme")
}

test "no company asks more than 200 times in a day, or gets round that by mislabeling an ask" {
  total = each(200, 201)
  expect (total == 200) == is_allowed("bo", db => {
    for count in 3..total { put_ask(edit db, "more-{count}", "birch", ask_by("bo")) }  // It has 3.
  })

  misdated = Ask { ..ask_by("bo"), asked_at: Moment.epoch() + 24h }
  expect not is_allowed("bo", db => put_ask(edit db, "2", "birch", misdated))
  passed_off = Ask { ..ask_by("bo"), moved_from: ["acme"] }
  expect not is_allowed("bo", db => put_ask(edit db, "2", "birch", passed_off))
}

test "an ask is never removed, or moved by its author, and only its author rewords it" {
  reworded = Ask { ..ask_by("ann"), reason: "For tax", is_edited: true }
  expect is_allowed("ann", db => put_ask(edit db, "1", "acme", reworded))
  expect not is_allowed(each("al", "mia"), db => put_ask(edit db, "1", "acme", reworded))
  expect not is_allowed("ann", db => put_ask(edit db, "1", "birch", reworded))
  expect not is_allowed("ann", db => put_ask(edit db, "1", "acme", Ask {
    ..reworded,
    is_edited: false,
  }))

  expect not is_allowed(each("ann", "mia"), db => db.asks.remove(("export", "1")))
}

// Bo is now placed in Acme, and this is what a move of his ask for "csv" saves.
data Moving {
  company_id: Text = "acme",
  ask: Ask = Ask { ..ask_by("bo"), moved_from: ["birch"] },
  noted_on: List<Text> = ["csv", "export"],
  move: Move = Move {
    author_id: "bo",
    from: "birch",
    to: "acme",
    manager_id: "mia",
    moved_at: Moment.epoch(),
    reasoning: "A slip",
  },
}

fn may_move(user_id: Str, moving: Moving, first: Ask = ask_by("bo")) -> Bool {
  var before = sample_state()
  before.placements.put("bo", "acme")
  before.asks.put(("csv", "a"), Private("birch", first))
  is_allowed_on(before, user_id, db => {
    db.asks.put(("csv", "bo"), Private(moving.company_id, moving.ask))
    for id in moving.noted_on { db.moves.put((id, "bo", 0), Private(managers, moving.move)) }
  })
}

test "an ask changes company only by a manager's recorded move to its author's own company" {
  right = Moving {}
  Moving { ask, move, .. } = right
  expect may_move("mia", right)
  expect not may_move("bo", Moving { move: Move { ..move, manager_id: "bo" } })
  for wrong in [
    Moving { company_id: "cove", move: Move { ..move, to: "cove" } },
    Moving { noted_on: ["csv"] },
    Moving { noted_on: ["export"] },
    Moving { ask: Ask { ..ask, reason: "Other" } },
    Moving { ask: Ask { ..ask, moved_from: [] } },
    Moving { move: Move { ..move, author_id: "ann" } },
    Moving { move: Move { ..move, from: "cove" } },
    Moving { move: Move { ..move, manager_id: "max" } },
    Moving { move: Move { ..move, moved_at: Moment.epoch() + 1h } },
  ] {
    expect not may_move("mia", wrong)
  }
}

test "only a manager records a move, and it's never changed or removed" {
  var before = sample_state()
  key: (Text, Text, Int) = ("csv", "bo", 0)
  move = Moving {}.move
  expect not is_allowed("bo", db => db.moves.put(key, Private(managers, move)))
  before.moves.put(key, Private(managers, move))
  reworded = Private(managers, Move { ..move, reasoning: "Other" })
  expect not is_allowed_on(before, "mia", db => db.moves.put(key, reworded))
  expect not is_allowed_on(before, "mia", db => db.moves.remove(key))
}

test "a moved ask has a title that its author wrote, or else a public one" {
  (ask, by_bea) = (Moving {}.ask, ask_by("bea"))
  expect not may_move("mia", Moving {}, by_bea)
  expect not may_move("mia", Moving {}, Ask { ..ask_by("bo"), title: "Other" })
  (title, source) = (each("Export", "Other"), each("export", "csv"))
  retitled = Moving { ask: Ask { ..ask, title, titled_after: source } }
  expect may_move("mia", retitled, by_bea) == (title == "Export" and source == "export")
}

test "a condition can be replaced only by a new recorded decision" {
  harder = by_mia(until_companies(9))
  expect is_allowed("mia", db => decide(edit db, "export", harder))
  expect not is_allowed("mia", db => put_request(edit db, "export", Request {
    decisions: [harder],
  }))

  expect not is_allowed("mia", db => {
    put_request(edit db, "export", Request { decisions: [harder] })
    decide(edit db, "export", harder)
  })
}

test "a decision and its reasoning are never changed or removed" {
  expect not is_allowed("mia", db => put_request(edit db, "export", Request {}))
  expect not is_allowed("mia", db => db.requests.remove("export"))
  expect not is_allowed("mia", db => db.reasonings.remove(("export", 0)))
  expect not is_allowed("mia", db => db.reasonings.put(("export", 0), Private(managers, "Other")))
}

test "no reasoning is saved ahead of its decision" {
  key = each(("export", 1), ("fresh", 0), ("nothing", 0))
  expect not is_allowed(
    each("ann", "mia"),
    db => db.reasonings.put(key, Private(managers, "Draft")),
  )
}

test "only a manager decides, in their own name and with their reasoning" {
  accepted = by_mia(:accepted)
  by_ann = Decision { ..accepted, manager_id: "ann" }
  misdated = Decision { ..accepted, decided_at: Moment.epoch() + 1h }
  expect is_allowed("mia", db => decide(edit db, "fresh", accepted))
  expect not is_allowed(each("ann", "mia"), db => decide(edit db, "fresh", by_ann))
  expect not is_allowed("mia", db => decide(edit db, "fresh", misdated))
  expect not is_allowed("mia", db => put_request(edit db, "fresh", Request {
    decisions: [accepted],
  }))
}

test "a condition isn't already met when it's set" {
  until_today = Outcome.postponed(Condition { date: time.date(Moment.epoch()) })
  expect not is_allowed("mia", db => decide(edit db, "fresh", by_mia(until_today)))
  expect not is_allowed("mia", db => decide(edit db, "fresh", by_mia(until_companies(2))))
}

test "a decision records how many companies have really asked" {
  (id, company_count) = (each("export", "fresh"), each(1, 2, 3))
  decision = Decision { ..by_mia(until_companies(9)), company_count }
  expect is_allowed("mia", db => decide(edit db, id, decision)) == (company_count == 2)
}

test "a condition that's met can't be slipped through by recording too low a count" {
  understated = Decision { ..by_mia(until_companies(2)), company_count: 1 }
  expect not is_allowed("mia", db => decide(edit db, "export", understated))
}

test "a request is only joined to one that stands by itself" {
  expect is_allowed("mia", db => decide(edit db, "fresh", by_mia(:joined("export"))))
  target = each("fresh", "csv", "nothing")
  expect not is_allowed("mia", db => decide(edit db, "fresh", by_mia(:joined(target))))
}

test "a published request is never newly joined to one that isn't" {
  expect is_allowed("mia", db => decide(edit db, "fresh", by_mia(:joined("themes"))))
  is_target_published = each(true, false)
  expect is_target_published == is_allowed("mia", db => {
    if is_target_published { decide(edit db, "themes", by_mia(:accepted)) }
    decide(edit db, "export", by_mia(:joined("themes")))
  })
}

test "nor is a duplicate that counts toward one, at any depth" {
  var before = sample_state()
  decide(edit before, "themes", by_mia(:joined(each("export", "csv"))))
  is_target_published = each(true, false)
  if is_target_published { decide(edit before, "fresh", by_mia(:accepted)) }

  // An earlier release could save this join, which leaves an undecided request at the top.
  before.requests.put("old", Request {})
  if each(false, true) { decide(edit before, "export", by_mia(:joined("old"))) }

  expect is_target_published == is_allowed_on(before, "mia", db => {
    decide(edit db, "colors", Decision { ..by_mia(:joined("fresh")), company_count: 1 })
    for id in ["themes", "csv", "export", "old"] { db.departures.put((id, "colors", 1), ()) }
  })
}

test "a duplicate only stops counting toward a request if that one's record says so, for good" {
  var before = sample_state()
  decide(edit before, "themes", by_mia(:joined("export")))
  (is_rejoined, tells_themes, tells_export) =
    (each(true, false), each(true, false), each(true, false))
  outcome = if is_rejoined { Outcome.joined("export") } else { Outcome.accepted }
  expect (tells_themes and (tells_export or is_rejoined)) == is_allowed_on(before, "mia", db => {
    decide(edit db, "colors", Decision { ..by_mia(outcome), company_count: 1 })
    if tells_themes { db.departures.put(("themes", "colors", 1), ()) }
    if tells_export { db.departures.put(("export", "colors", 1), ()) }
  })

  before.departures.put(("fresh", "csv", 0), ())
  expect not is_allowed_on(before, "mia", db => db.departures.remove(("fresh", "csv", 0)))
}

const anns_news: NewsKey = ("ann", "export", "1")
const bos_news: NewsKey = ("bo", "csv", "bo")

test "a decision is saved with news for everyone who has asked for its request or a duplicate" {
  key = each(anns_news, bos_news)
  expect not is_allowed("mia", db => {
    decide(edit db, "export", by_mia(:accepted))
    db.news.remove(key)
  })
}

test "only a decision makes news, and only for those who asked" {
  news = News { decided_at: Moment.epoch(), is_queued: each(false, true) }
  expect not is_allowed(each("ann", "mia", ""), db => db.news.put(anns_news, news))
  bystanders: List<NewsKey> = [("al", "export", "1"), ("al", "export", "2"), ("al", "fresh", "al")]
  for key in bystanders {
    expect not is_allowed("mia", db => {
      decide(edit db, "export", by_mia(:accepted))
      db.news.put(key, news)
    })
  }
}

test "news keeps its time, and isn't removed before it's been queued" {
  var before = sample_state()
  (decided_at, is_queued) = (Moment.epoch() - 15m, each(false, true))
  before.news.put(anns_news, News { decided_at, is_queued })
  expect is_allowed_on(before, "", db => db.news.remove(anns_news)) == is_queued
  expect is_allowed_on(before, "", db => db.news.put(anns_news, News {
    decided_at,
    is_queued: true,
  }))

  expect not is_allowed_on(before, "", db => {
    db.news.put(anns_news, News { decided_at: decided_at - 1m, is_queued })
  })
}

test "the test that a start makes finds a circle among the saved joins" {
  var db = sample_state()
  target = each("fresh", "export", "csv")
  decide(edit db, "export", by_mia(:joined(target)))
  expect joins.all_have_leads(db.requests) == (target == "fresh")
}
