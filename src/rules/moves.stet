// The rules about moving an ask to another company.
part of rules

pub fn about_moves(before: State, after: State, edit tx: Tx) {
  kept_moves = tx.keeps_rule(
    "an ask changes company only by a manager's recorded move to its author's own company",
    moves_are_recorded(before, after, tx),
  )
  proved require kept_moves

  kept_titles = tx.keeps_rule(
    "a moved ask has a title that its author wrote, or else a public one",
    moves_bring_no_other_title(before, after),
  )
  proved require kept_titles
}

fn moves_are_recorded(before: State, after: State, tx: Tx) -> Bool {
  are_recorded = all_moves(before, after, (key, from, to) => {
    (earlier, ask) = (opened(from), opened(to))
    moved_from = earlier.moved_from + [from.owner]
    is_by_manager(tx)
      and before.placements.get(ask.author_id) == to.owner
      and ask == Ask { ..earlier, title: ask.title, titled_after: ask.titled_after, moved_from }
      and joins.chain_from(before.requests, key.0).all(request_id => {
        at = (request_id, key.1, earlier.moved_from.size)
        stored = after.moves.get(at) else return false
        not before.moves.has(at)
          and stored == Private(state.managers, Move {
            author_id: ask.author_id,
            from: from.owner,
            to: to.owner,
            manager_id: tx.user_id,
            moved_at: tx.now,
            reasoning: opened(stored).reasoning,
          })
      })
  })

  are_recorded and after.moves.all_changes(before.moves, (_, old_move, _) => {
    old_move is none and is_by_manager(tx)
  })
}

// Only a request's first ask has a title that its author wrote. A voice copies one.
fn moves_bring_no_other_title(before: State, after: State) -> Bool {
  all_moves(before, after, (key, _, to) => {
    ask = opened(to)
    if ask.titled_after is some(id) and after.requests.get(id)?.public_title() == ask.title {
      return true
    }

    first = opened(cases.first_ask(before, key.0) else return false)
    first.author_id == ask.author_id and first.title == ask.title
  })
}

fn all_moves(
  before: State,
  after: State,
  rule: fn((Text, Text), Private<Ask>, Private<Ask>) -> Bool,
) -> Bool {
  after.asks.all_changes(before.asks, (key, old_row, new_row) => {
    (some(from), some(to)) = (old_row, new_row) else return true
    from.owner == to.owner or rule(key, from, to)
  })
}
