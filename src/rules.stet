// The rules about requests, which `State.rules` applies to every change. Each looks only at the
// rows that changed, where a row is none before it's added and after it's removed.
import time
import server/private_rows { Private }
import server/saved_state { Tx }
import ./records { Ask, Decision, Move, News, Request }
import ./roles { Role }
import ./state { State }
import ./cases
import ./joins

pub fn asks_are_for_own_company(before: State, after: State, tx: Tx) -> Bool {
  after.asks.all_changes(before.asks, (key, old_ask, new_ask) => {
    ask = new_ask else return false
    if is_move(old_ask, ask) { return true }
    before.placements.get(tx.user_id) == ask.owner
      and (old_ask is not none or after.requests.has(key.0))
  })
}

// The other rules about an ask's owner and its words leave a move to this one.
pub fn moves_are_recorded(before: State, after: State, tx: Tx) -> Bool {
  are_recorded = all_moves(before, after, (key, from, to) => {
    (earlier, ask) = (opened(from), opened(to))
    moved_from = earlier.moved_from + [from.owner]
    tx.role >= Role.manager.rank()
      and before.placements.get(ask.author_id) == to.owner
      and ask == Ask { ..earlier, title: ask.title, titled_after: ask.titled_after, moved_from }
      and joins.chain_from(before.requests, key.0).all(request_id => {
        at = (request_id, key.1, earlier.moved_from.size)
        stored = after.moves.get(at) else return false
        not before.moves.has(at)
          and stored == Private(state.managers, Move {
            author_id: ask.author_id,
            from: from.owner,
            to: to.owner,
            manager_id: tx.user_id,
            moved_at: tx.now,
            reasoning: opened(stored).reasoning,
          })
      })
  })

  are_recorded and after.moves.all_changes(before.moves, (_, old_move, _) => {
    old_move is none and tx.role >= Role.manager.rank()
  })
}

// Only a request's first ask has a title that its author wrote. A voice copies one.
pub fn moves_bring_no_other_title(before: State, after: State) -> Bool {
  all_moves(before, after, (key, _, to) => {
    ask = opened(to)
    if ask.titled_after is some(id) and after.requests.get(id)?.public_title() == ask.title {
      return true
    }

    first = opened(cases.first_ask(before, key.0) else return false)
    first.author_id == ask.author_id and first.title == ask.title
  })
}

fn is_move(old_row: Private<Ask>?, row: Private<Ask>) -> Bool {
  old_row is some(earlier) and earlier.owner != row.owner
}

fn all_moves(
  before: State,
  after: State,
  rule: fn((Text, Text), Private<Ask>, Private<Ask>) -> Bool,
) -> Bool {
  after.asks.all_changes(before.asks, (key, old_row, new_row) => {
    (some(from), some(to)) = (old_row, new_row) else return true
    from.owner == to.owner or rule(key, from, to)
  })
}

// main.stet's claim keeps anything but `State.rules` from reaching this.
fn opened<T: Copy + Owned>(stored: Private<T>) -> T {
  stored.read(private_rows.read_as(stored.owner)) else panic("that's the row's own reader")
}

// A join can be undone, so it isn't enough that the company asked for one of its duplicates.
pub fn asks_are_for_known_requests(before: State, after: State) -> Bool {
  after.asks.all_changes(before.asks, (key, old_ask, new_ask) => {
    (none, some(ask), some(request)) =
      (old_ask, new_ask, before.requests.get(key.0)) else return true
    request.public_title() is not none
      or cases.filed_at(before, key.0).any(earlier => earlier.row.owner == ask.owner)
  })
}

pub fn requests_begin_with_an_ask(before: State, after: State) -> Bool {
  after.requests.all_changes(before.requests, (id, old_request, _) => {
    old_request is not none or after.asks.count_under(id) > 0
  })
}

// No ask is ever removed, and each list reads them all. So without a limit, one customer could put
// the desk out of use for good. It's for a company, since a person can make any number of accounts.
pub const max_daily_asks = 200

pub fn no_company_floods(before: State, after: State, tx: Tx) -> Bool {
  after.asks.all_changes(before.asks, (_, old_ask, new_ask) => {
    (none, some(ask)) = (old_ask, new_ask) else return true
    after.asks_today(ask.owner, tx.now) <= max_daily_asks
  })
}

pub fn words_are_their_own(before: State, after: State, tx: Tx) -> Bool {
  after.asks.all_changes(before.asks, (_, old_row, new_row) => {
    row = new_row else return true
    is_move(old_row, row) or is_own_wording(tx, old_row.map(it => opened(it)), opened(row))
  })
}

// Whether the user may save this ask. They may only change the reason of one that they've made.
fn is_own_wording(tx: Tx, old_ask: Ask?, ask: Ask) -> Bool {
  earlier = old_ask
    else return ask.author_id == tx.user_id and ask.asked_at == tx.now and ask.moved_from.is_empty()
  earlier.author_id == tx.user_id and ask == Ask { ..earlier, reason: ask.reason, is_edited: true }
}

pub fn record_only_grows(before: State, after: State) -> Bool {
  has_one_more = after.requests.all_changes(before.requests, (_, old_request, new_request) => {
    decisions = (new_request else return false).decisions
    earlier = (old_request else return decisions.is_empty()).decisions
    decisions.size == earlier.size + 1 and decisions[..earlier.size] == earlier
  })

  has_one_more and after.reasonings.all_old_rows(before.reasonings, _ => false)
}

pub fn decisions_are_signed(before: State, after: State, tx: Tx) -> Bool {
  after.requests.all_changes(before.requests, (id, _, request) => {
    decisions = (request else return true).decisions
    decision = decisions.last() else return true
    tx.role >= Role.manager.rank()
      and decision.manager_id == tx.user_id
      and decision.decided_at == tx.now
      and after.reasonings.get((id, decisions.size - 1))?.owner == state.managers
  })
}

// One that came early could never be replaced, so its request could never be decided again.
pub fn reasonings_have_decisions(before: State, after: State) -> Bool {
  after.reasonings.all_changes(before.reasonings, (key, _, _) => {
    after.requests.get(key.0) is some(request) and key.1 == request.decisions.size - 1
  })
}

pub fn counts_are_true(before: State, after: State) -> Bool {
  after.requests.all_changes(before.requests, (id, _, request) => {
    decision = request?.decisions.last() else return true
    decision.company_count == cases.company_count(after, id)
  })
}

// The two rules above hold a decision to the true date and count.
pub fn conditions_start_unmet(before: State, after: State) -> Bool {
  all_new_decisions(before, after, decision => {
    :postponed(condition) = decision.outcome else return true
    not condition.is_met(time.date(decision.decided_at), decision.company_count)
  })
}

// This keeps joins from going round in a circle, where no manager would ever see them again.
// `State.invariants` has the proof.
pub fn joins_lead_somewhere(before: State, after: State) -> Bool {
  all_new_decisions(before, after, decision => {
    :joined(target_id) = decision.outcome else return true
    after.requests.get(target_id) is some(target) and target.joined_to() is none
  })
}

// Customers are shown a duplicate as the request that it's joined to. If that had never been heard,
// they'd lose the answer that they were given.
pub fn joins_keep_answers(before: State, after: State) -> Bool {
  after.requests.all_changes(before.requests, (id, _, request) => {
    target = after.requests.get(request?.joined_to() else return true) else return true
    has_been_answered(target) or joins.chain_from(before.requests, id).all(counted_id => {
      not has_been_answered(before.requests.get(counted_id) else return true)
    })
  })
}

fn has_been_answered(request: Request) -> Bool {
  request.decisions.any(it => it.outcome is :accepted | :postponed(_))
}

pub fn departures_are_recorded(before: State, after: State) -> Bool {
  are_recorded = after.requests.all_changes(before.requests, (id, old_request, _) => {
    position = (old_request else return true).decisions.size
    still_counts_toward = joins.chain_from(after.requests, id)
    joins.chain_from(before.requests, id).all(other => {
      still_counts_toward.has(other) or after.departures.has((other, id, position))
    })
  })

  are_recorded and after.departures.all_old_rows(before.departures, _ => false)
}

pub fn decisions_are_news(before: State, after: State, tx: Tx) -> Bool {
  after.requests.all_changes(before.requests, (id, old_request, request) => {
    old_request is none or request is none or cases.asks_under(before, id).all(filed => {
      key = (opened(filed.row).author_id, filed.request_id, filed.id)
      after.news.get(key) == News { decided_at: tx.now }
    })
  })
}

pub fn news_is_of_decisions(before: State, after: State, tx: Tx) -> Bool {
  after.news.all_changes(before.news, (key, old_news, new_news) => {
    news = new_news else return old_news?.is_queued != false
    if news.is_queued { return old_news?.decided_at == news.decided_at }
    (author_id, request_id, id) = key
    stored = before.asks.get((request_id, id)) else return false
    news.decided_at == tx.now
      and opened(stored).author_id == author_id
      and joins.chain_from(before.requests, request_id)
        .any(it => after.requests.get(it) != before.requests.get(it))
  })
}

fn all_new_decisions(before: State, after: State, rule: fn(Decision) -> Bool) -> Bool {
  after.requests.all_changes(before.requests, (_, _, request) => {
    decision = request?.decisions.last() else return true
    rule(decision)
  })
}
