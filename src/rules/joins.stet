// The rules about joining a duplicate to a request, and taking it away again.
part of rules

pub fn about_joins(before: State, after: State, edit tx: Tx) {
  kept_joins = tx.keeps_rule(
    "a request is only joined to one that stands by itself",
    joins_lead_somewhere(before, after),
  )
  proved require kept_joins

  kept_published = tx.keeps_rule(
    "what counts toward a published request is never joined to an undecided one",
    published_stays_published(before, after),
  )
  proved require kept_published

  kept_departures = tx.keeps_rule(
    "a duplicate only stops counting toward a request if that one's record says so, for good",
    departures_are_recorded(before, after),
  )
  proved require kept_departures
}

// This keeps joins from going round in a circle, where no manager would ever see them again.
// `State.invariants` has the proof.
fn joins_lead_somewhere(before: State, after: State) -> Bool {
  all_new_decisions(before, after, decision => {
    :joined(target_id) = decision.outcome else return true
    after.requests.get(target_id) is some(target) and target.joined_to() is none
  })
}

// Customers are shown a duplicate as the request that it's joined to. If that weren't published,
// they'd go back to "Not yet heard".
fn published_stays_published(before: State, after: State) -> Bool {
  after.requests.all_changes(before.requests, (id, _, request) => {
    target = after.requests.get(request?.joined_to() else return true) else return true
    is_published(target) or joins.chain_from(before.requests, id).all(counted_id => {
      not is_published(before.requests.get(counted_id) else return true)
    })
  })
}

fn departures_are_recorded(before: State, after: State) -> Bool {
  are_recorded = after.requests.all_changes(before.requests, (id, old_request, _) => {
    position = (old_request else return true).decisions.size
    still_counts_toward = joins.chain_from(after.requests, id)
    joins.chain_from(before.requests, id).all(other => {
      still_counts_toward.has(other) or after.departures.has((other, id, position))
    })
  })

  are_recorded and after.departures.all_old_rows(before.departures, _ => false)
}
