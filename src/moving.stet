// Undoing a slip in placing someone, by moving what they asked to the company that they're in now.
import calls { Seen }
import server/backend { Staff, Tx }
import server/private_rows { Private }
import ./access
import ./cases { FiledAsk }
import ./joins
import ./notices
import ./records { Ask, Move, NewReason }
import ./roles
import ./state { State }
import ./titles

// Where an ask counts, and where its author is. If either has changed since the manager looked,
// they're asked again.
pub data Whereabouts { request_id: Text, id: Text, company_id: Text, author_company_id: Text? }

pub fn whereabouts_of(db: State, filed: FiledAsk, author_id: Text) -> Whereabouts {
  Whereabouts {
    request_id: filed.request_id,
    id: filed.id,
    company_id: filed.row.owner,
    author_company_id: db.placements.get(author_id),
  }
}

export mutation move_ask(
  manager: Staff,
  edit db: State,
  edit tx: Tx,
  seen: Seen<Whereabouts>,
  reasoning: NewReason,
) {
  // A move isn't a hearing, and touches no other ask.
  claim identical(db, State { ..old db, asks: db.asks, moves: db.moves })
  claim db.asks.differs_only_at((old db).asks, (seen.value.request_id, seen.value.id))

  (request_id, id) = (seen.value.request_id, seen.value.id)
  row = db.asks.get((request_id, id)) else fail calls.not_found("There's no such ask.")
  asked = access.open(manager, row)
  seen.check_unchanged(whereabouts_of(db, FiledAsk { request_id, id, row }, asked.author_id))
  to = company_of(db, tx, asked.author_id)
    else fail calls.invalid("Its author is no longer a customer.")
  if to == row.owner {
    fail calls.invalid("This already counts for its author's company.")
  }

  case = cases.containing(db, request_id)
  notices.check_move(manager, db, case, to)
  ask = titles.fit_to_move(manager, db, request_id, case.id, asked)
  move = Move {
    author_id: ask.author_id,
    from: row.owner,
    to,
    manager_id: tx.user_id,
    moved_at: tx.now,
    reasoning,
  }

  record(edit db, request_id, id, ask.moved_from.size, Private(state.managers, move))
  db.asks.put((request_id, id), Private(to, Ask {
    ..ask,
    moved_from: ask.moved_from + [row.owner],
  }))
}

// Saves a move for each request that the ask counts toward, so that it outlasts a separation.
fn record(edit db: State, request_id: Text, id: Text, position: Int, move: Private<Move>) {
  claim (old db).moves.row((request_id, id, position)) is none
    and db.moves.row((request_id, id, position)) == move

  chain = joins.chain_from(db.requests, request_id)
  for at, counted_id in chain {
    invariant every done in chain[..at] {
      (old db).moves.row((done, id, position)) is none
        and db.moves.row((done, id, position)) == move
    }

    invariant every key: (Text, Text, Int) {
      if (old db).moves.row(key) is some(earlier) { db.moves.row(key) == earlier }
    }

    db.moves.insert((counted_id, id, position), move)
  }

  proof joins.leads_to_itself(db.requests, request_id)
}

// A manager has no company, even one who was once placed.
fn company_of(db: State, tx: Tx, user_id: Text) -> Text? {
  member = try tx.members.get(user_id)
  if roles.with_rank(member.role) is :customer { db.placements.get(user_id) } else { none }
}
