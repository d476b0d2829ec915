// The rules about making and rewording an ask. They leave a move to those in moves.stet.
part of rules

pub fn about_asks(before: State, after: State, edit tx: Tx) {
  kept_firsts =
    tx.keeps_rule("a request begins with an ask", requests_begin_with_an_ask(before, after))
  proved require kept_firsts

  kept_asks = tx.keeps_rule(
    "a customer asks for their own company, and an ask is never removed",
    asks_are_for_own_company(before, after, tx),
  )
  proved require kept_asks

  kept_known = tx.keeps_rule(
    "a voice only goes to a request that's published, or that its company has itself asked for",
    asks_are_for_known_requests(before, after),
  )
  proved require kept_known

  kept_pace = tx.keeps_rule(
    "no company asks more than its share in a day",
    no_company_floods(before, after, tx),
  )
  proved require kept_pace

  kept_words = tx.keeps_rule(
    "people ask in their own name, and reword only their own reason",
    words_are_their_own(before, after, tx),
  )
  proved require kept_words
}

// The desk shows each request's first ask, so one that was missing would keep every hearing from
// the managers.
fn requests_begin_with_an_ask(before: State, after: State) -> Bool {
  after.requests.all_changes(before.requests, (id, old_request, _) => {
    old_request is not none or after.asks.count_under(id) > 0
  })
}

fn asks_are_for_own_company(before: State, after: State, tx: Tx) -> Bool {
  after.asks.all_changes(before.asks, (key, old_ask, new_ask) => {
    ask = new_ask else return false
    if is_move(old_ask, ask) { return true }
    before.placements.get(tx.user_id) == ask.owner
      and (old_ask is not none or after.requests.has(key.0))
  })
}

// A join can be undone, so it isn't enough that the company asked for one of its duplicates.
fn asks_are_for_known_requests(before: State, after: State) -> Bool {
  after.asks.all_changes(before.asks, (key, old_ask, new_ask) => {
    (none, some(ask), some(request)) =
      (old_ask, new_ask, before.requests.get(key.0)) else return true
    is_published(request)
      or cases.filed_at(before, key.0).any(earlier => earlier.row.owner == ask.owner)
  })
}

// No ask is ever removed, and each list reads them all. So without a limit, one customer could put
// the desk out of use for good. It's for a company, since a person can make any number of accounts.
pub const max_daily_asks = 200

fn no_company_floods(before: State, after: State, tx: Tx) -> Bool {
  after.asks.all_changes(before.asks, (_, old_ask, new_ask) => {
    (none, some(ask)) = (old_ask, new_ask) else return true
    after.asks_today(ask.owner, tx.now) <= max_daily_asks
  })
}

fn words_are_their_own(before: State, after: State, tx: Tx) -> Bool {
  after.asks.all_changes(before.asks, (_, old_row, new_row) => {
    row = new_row else return true
    is_move(old_row, row) or is_own_wording(tx, old_row.map(it => opened(it)), opened(row))
  })
}

// Whether the user may save this ask. They may only change the reason of one that they've made.
fn is_own_wording(tx: Tx, old_ask: Ask?, ask: Ask) -> Bool {
  earlier = old_ask
    else return ask.author_id == tx.user_id and ask.asked_at == tx.now and ask.moved_from.is_empty()
  earlier.author_id == tx.user_id and ask == Ask { ..earlier, reason: ask.reason, is_edited: true }
}

fn is_move(old_row: Private<Ask>?, row: Private<Ask>) -> Bool {
  old_row is some(earlier) and earlier.owner != row.owner
}
