// The rules about requests, which `State.rules` applies to every change. Each looks only at the
// rows that changed, where a row is none before it's added and after it's removed.
import time
import server/saved_state { Tx }
import ./records { Ask, Decision, Request }
import ./roles { Role }
import ./state { State }
import ./cases
import ./joins

pub fn asks_stay_with_their_company(before: State, after: State, tx: Tx) -> Bool {
  after.asks.all_changes(before.asks, (key, old_ask, new_ask) => {
    ask = new_ask else return false
    if old_ask is some(earlier) and earlier.owner != ask.owner { return false }
    before.placements.get(tx.user_id) == ask.owner
      and (old_ask is not none or after.requests.has(key.0))
  })
}

// A join can be undone, so it isn't enough that the company asked for one of its duplicates.
pub fn asks_are_for_known_requests(before: State, after: State) -> Bool {
  after.asks.all_changes(before.asks, (key, old_ask, new_ask) => {
    (none, some(ask), some(request)) =
      (old_ask, new_ask, before.requests.get(key.0)) else return true
    request.public_title() is not none
      or cases.filed_at(before, key.0).any(earlier => earlier.row.owner == ask.owner)
  })
}

pub fn requests_begin_with_an_ask(before: State, after: State) -> Bool {
  after.requests.all_changes(before.requests, (id, old_request, _) => {
    old_request is not none or after.asks.count_under(id) > 0
  })
}

// No ask is ever removed, and each list reads them all. So without a limit, one customer could put
// the desk out of use for good. It's for a company, since a person can make any number of accounts.
pub const max_daily_asks = 200

pub fn no_company_floods(before: State, after: State, tx: Tx) -> Bool {
  after.asks.all_changes(before.asks, (_, old_ask, new_ask) => {
    (none, some(ask)) = (old_ask, new_ask) else return true
    after.asks_today(ask.owner, tx.now) <= max_daily_asks
  })
}

// Whether the user may save this ask. They may only change the reason of one that they've made.
pub fn is_own_wording(tx: Tx, old_ask: Ask?, ask: Ask) -> Bool {
  earlier = old_ask else return ask.author_id == tx.user_id and ask.asked_at == tx.now
  earlier.author_id == tx.user_id and ask == Ask { ..earlier, reason: ask.reason, is_edited: true }
}

pub fn record_only_grows(before: State, after: State) -> Bool {
  has_one_more = after.requests.all_changes(before.requests, (_, old_request, new_request) => {
    decisions = (new_request else return false).decisions
    earlier = (old_request else return decisions.is_empty()).decisions
    decisions.size == earlier.size + 1 and decisions[..earlier.size] == earlier
  })

  has_one_more and after.reasonings.all_old_rows(before.reasonings, _ => false)
}

pub fn decisions_are_signed(before: State, after: State, tx: Tx) -> Bool {
  after.requests.all_changes(before.requests, (id, _, request) => {
    decisions = (request else return true).decisions
    decision = decisions.last() else return true
    tx.role >= Role.manager.rank()
      and decision.manager_id == tx.user_id
      and decision.decided_at == tx.now
      and after.reasonings.get((id, decisions.size - 1))?.owner == state.managers
  })
}

// One that came early could never be replaced, so its request could never be decided again.
pub fn reasonings_have_decisions(before: State, after: State) -> Bool {
  after.reasonings.all_changes(before.reasonings, (key, _, _) => {
    after.requests.get(key.0) is some(request) and key.1 == request.decisions.size - 1
  })
}

pub fn counts_are_true(before: State, after: State) -> Bool {
  after.requests.all_changes(before.requests, (id, _, request) => {
    decision = request?.decisions.last() else return true
    decision.company_count == cases.company_count(after, id)
  })
}

// The two rules above hold a decision to the true date and count.
pub fn conditions_start_unmet(before: State, after: State) -> Bool {
  all_new_decisions(before, after, decision => {
    :postponed(condition) = decision.outcome else return true
    not condition.is_met(time.date(decision.decided_at), decision.company_count)
  })
}

// This keeps joins from going round in a circle, where no manager would ever see them again.
// `State.invariants` has the proof.
pub fn joins_lead_somewhere(before: State, after: State) -> Bool {
  all_new_decisions(before, after, decision => {
    :joined(target_id) = decision.outcome else return true
    after.requests.get(target_id) is some(target) and target.joined_to() is none
  })
}

// Customers are shown a duplicate as the request that it's joined to. If that had never been heard,
// they'd lose the answer that they were given.
pub fn joins_keep_answers(before: State, after: State) -> Bool {
  after.requests.all_changes(before.requests, (_, _, new_request) => {
    request = new_request else return true
    target = after.requests.get(request.joined_to() else return true) else return true
    has_been_answered(target) or not has_been_answered(request)
  })
}

fn has_been_answered(request: Request) -> Bool {
  request.decisions.any(it => it.outcome is :accepted | :postponed(_))
}

pub fn departures_are_recorded(before: State, after: State) -> Bool {
  are_recorded = after.requests.all_changes(before.requests, (id, old_request, _) => {
    position = (old_request else return true).decisions.size
    still_counts_toward = joins.chain_from(after.requests, id)
    joins.chain_from(before.requests, id).all(other => {
      still_counts_toward.has(other) or after.departures.has((other, id, position))
    })
  })

  are_recorded and after.departures.all_old_rows(before.departures, _ => false)
}

fn all_new_decisions(before: State, after: State, rule: fn(Decision) -> Bool) -> Bool {
  after.requests.all_changes(before.requests, (_, _, request) => {
    decision = request?.decisions.last() else return true
    rule(decision)
  })
}
