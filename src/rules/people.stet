// The rules about people and their companies.
part of rules

pub fn about_people(before: State, after: State, edit tx: Tx) {
  tx.guard_rule(
    "only a manager can set someone else's name",
    names_are_their_own(before, after, tx),
  )

  kept_switches = tx.keeps_rule(
    "people turn only their own mail off or on",
    switches_are_their_own(before, after, tx),
  )
  proved require kept_switches

  kept_companies = tx.keeps_rule(
    "only a manager can add or edit a company, and nobody can remove one",
    companies_are_managed(before, after, tx),
  )
  proved require kept_companies

  tx.guard_rule(
    "people are placed by a manager, or by their email's domain",
    nobody_chooses_their_company(before, after, tx),
  )

  kept_places = tx.keeps_rule(
    "people are only placed in a company that's listed",
    places_are_listed(before, after),
  )
  proved require kept_places
}

fn names_are_their_own(before: State, after: State, tx: Tx) -> Bool {
  after.names.all_changes(before.names, (id, _, _) => is_by_manager(tx) or id == tx.user_id)
}

fn switches_are_their_own(before: State, after: State, tx: Tx) -> Bool {
  after.muted.all_changes(before.muted, (id, _, _) => id == tx.user_id)
}

fn companies_are_managed(before: State, after: State, tx: Tx) -> Bool {
  after.companies.all_changes(before.companies, (id, _, company) => {
    is_by_manager(tx) and company?.owner == id
  })
}

fn nobody_chooses_their_company(before: State, after: State, tx: Tx) -> Bool {
  after.placements.all_changes(before.placements, (id, old_company, company) => {
    is_by_manager(tx)
      or (id == tx.user_id
        and old_company is none
        and company == before.company_by_email(tx.members, id))
  })
}

// The desk names each request's companies, so one that was missing would keep every hearing from
// the managers.
fn places_are_listed(before: State, after: State) -> Bool {
  after.placements.all_new_values(before.placements, id => id, id => after.companies.has(id))
}
