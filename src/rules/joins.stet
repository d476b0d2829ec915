// The rules about joining a duplicate to a request, and taking it away again.
part of rules

pub fn about_joins(before: State, after: State, edit tx: Tx) {
  kept_joins = tx.keeps_rule(
    "a request is only joined to one that stands by itself",
    joins_lead_somewhere(before, after),
  )
  proved require kept_joins

  kept_answers = tx.keeps_rule(
    "what counts toward an accepted or postponed request is never joined to an undecided one",
    joins_keep_answers(before, after),
  )
  proved require kept_answers

  kept_departures = tx.keeps_rule(
    "a duplicate only stops counting toward a request if that one's record says so, for good",
    departures_are_recorded(before, after),
  )
  proved require kept_departures
}

// This keeps joins from going round in a circle, where no manager would ever see them again.
// `State.invariants` has the proof.
fn joins_lead_somewhere(before: State, after: State) -> Bool {
  all_new_decisions(before, after, decision => {
    :joined(target_id) = decision.outcome else return true
    after.requests.get(target_id) is some(target) and target.joined_to() is none
  })
}

// Customers are shown a duplicate as the request that it's joined to. If that had never been heard,
// they'd lose the answer that they were given.
fn joins_keep_answers(before: State, after: State) -> Bool {
  after.requests.all_changes(before.requests, (id, _, request) => {
    target = after.requests.get(request?.joined_to() else return true) else return true
    has_been_answered(target) or joins.chain_from(before.requests, id).all(counted_id => {
      not has_been_answered(before.requests.get(counted_id) else return true)
    })
  })
}

fn has_been_answered(request: Request) -> Bool {
  request.decisions.any(it => it.outcome is :accepted | :postponed(_))
}

fn departures_are_recorded(before: State, after: State) -> Bool {
  are_recorded = after.requests.all_changes(before.requests, (id, old_request, _) => {
    position = (old_request else return true).decisions.size
    still_counts_toward = joins.chain_from(after.requests, id)
    joins.chain_from(before.requests, id).all(other => {
      still_counts_toward.has(other) or after.departures.has((other, id, position))
    })
  })

  are_recorded and after.departures.all_old_rows(before.departures, _ => false)
}
