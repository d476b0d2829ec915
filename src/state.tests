// These tests break each rule in `State.rules` on purpose. The mutations never do, so nothing else
// would notice if a rule were weakened or removed.

fn sample_state() -> State {
  var db = State {}
  for id in ["acme", "birch"] { put_company(edit db, id, id) }
  db
}

fn put_company(edit db: State, id: Str, name: Str) {
  db.companies.put(id, Private(id, Company { name, domain: "{id}.example" }))
}

// Returns whether the rules let someone make this edit to the sample. Mia is the only manager.
fn is_allowed(user_id: Str, make_edit: fn(edit State)) -> Bool {
  (before, role) = (sample_state(), if user_id == "mia" { Role.manager } else { Role.customer })
  var after = copy before, tx = saved_state.fake_tx(user_id, Moment.epoch(), role.rank())
  make_edit(edit after)
  saved_state.run_rules(before, after, edit tx)
  tx.broken_rule is none
}

test "only a manager can set someone else's name" {
  expect is_allowed(each("ann", "mia"), db => db.names.put("ann", "Ann"))
  expect not is_allowed("bo", db => db.names.put("ann", "Ann"))
}

test "only a manager can add or edit a company, and nobody can remove one" {
  id = each("acme", "new")
  expect is_allowed("mia", db => put_company(edit db, id, "Renamed"))
  expect not is_allowed("ann", db => put_company(edit db, id, "Renamed"))
  expect not is_allowed("mia", db => db.companies.remove("acme"))
}
