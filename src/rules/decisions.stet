// The rules about every decision.
part of rules

pub fn about_decisions(before: State, after: State, edit tx: Tx) {
  kept_record = tx.keeps_rule(
    "a request changes only by a new decision, and the earlier ones stay as they were",
    record_only_grows(before, after),
  )
  proved require kept_record

  kept_signed = tx.keeps_rule(
    "only a manager decides, in their own name and with their reasoning",
    decisions_are_signed(before, after, tx),
  )
  proved require kept_signed

  kept_reasonings = tx.keeps_rule(
    "no reasoning is saved ahead of its decision",
    reasonings_have_decisions(before, after),
  )
  proved require kept_reasonings

  kept_counts = tx.keeps_rule(
    "a decision records how many companies have really asked",
    counts_are_true(before, after),
  )
  proved require kept_counts

  kept_unmet = tx.keeps_rule(
    "a condition isn't already met when it's set",
    conditions_start_unmet(before, after),
  )
  proved require kept_unmet
}

fn record_only_grows(before: State, after: State) -> Bool {
  has_one_more = after.requests.all_changes(before.requests, (_, old_request, new_request) => {
    decisions = (new_request else return false).decisions
    earlier = (old_request else return decisions.is_empty()).decisions
    decisions.size == earlier.size + 1 and decisions[..earlier.size] == earlier
  })

  has_one_more and after.reasonings.all_old_rows(before.reasonings, _ => false)
}

fn decisions_are_signed(before: State, after: State, tx: Tx) -> Bool {
  after.requests.all_changes(before.requests, (id, _, request) => {
    decisions = (request else return true).decisions
    decision = decisions.last() else return true
    is_by_manager(tx)
      and decision.manager_id == tx.user_id
      and decision.decided_at == tx.now
      and after.reasonings.get((id, decisions.size - 1))?.owner == state.managers
  })
}

// One that came early could never be replaced, so its request could never be decided again.
fn reasonings_have_decisions(before: State, after: State) -> Bool {
  after.reasonings.all_changes(before.reasonings, (key, _, _) => {
    after.requests.get(key.0) is some(request) and key.1 == request.decisions.size - 1
  })
}

fn counts_are_true(before: State, after: State) -> Bool {
  after.requests.all_changes(before.requests, (id, _, request) => {
    decision = request?.decisions.last() else return true
    decision.company_count == cases.company_count(after, id)
  })
}

// This can go by the decision's own date and count, since `decisions_are_signed` and
// `counts_are_true` hold it to the true ones.
fn conditions_start_unmet(before: State, after: State) -> Bool {
  all_new_decisions(before, after, decision => {
    :postponed(condition) = decision.outcome else return true
    not condition.is_met(time.date(decision.decided_at), decision.company_count)
  })
}
