// The rules about the news that customers are mailed.
part of rules

pub fn about_news(before: State, after: State, edit tx: Tx) {
  kept_told = tx.keeps_rule(
    "a decision is saved with news for everyone who has asked for its request or a duplicate",
    decisions_are_news(before, after, tx),
  )
  proved require kept_told

  kept_news = tx.keeps_rule(
    "only a decision makes news, and none is removed before it's been queued to be mailed",
    news_is_of_decisions(before, after, tx),
  )
  proved require kept_news
}

fn decisions_are_news(before: State, after: State, tx: Tx) -> Bool {
  after.requests.all_changes(before.requests, (id, old_request, request) => {
    old_request is none or request is none or cases.asks_under(before, id).all(filed => {
      key = (opened(filed.row).author_id, filed.request_id, filed.id)
      after.news.get(key) == News { decided_at: tx.now }
    })
  })
}

fn news_is_of_decisions(before: State, after: State, tx: Tx) -> Bool {
  after.news.all_changes(before.news, (key, old_news, new_news) => {
    news = new_news else return old_news?.is_queued != false
    if news.is_queued { return old_news?.decided_at == news.decided_at }
    (author_id, request_id, id) = key
    stored = before.asks.get((request_id, id)) else return false
    news.decided_at == tx.now
      and opened(stored).author_id == author_id
      and joins.chain_from(before.requests, request_id)
        .any(it => after.requests.get(it) != before.requests.get(it))
  })
}
