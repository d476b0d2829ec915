// All that a manager needs to decide one request.
import server/backend { Now, Staff }
import ./access
import ./cases { Case }
import ./desk { Entry, Ruling }
import ./moving { Whereabouts }
import ./records { Ask, Move }
import ./state { State }
import ./joins

// `move_to` names the company that its author is now placed in, if that's another.
pub data HeardAsk {
  key id: Text,
  author: Text,
  title: Text,
  reason: Text,
  asked_at: Moment,
  is_edited: Bool,
  whereabouts: Whereabouts,
  move_to: Text?,
}

// A company that asked, with what each of its people said.
pub data AskingCompany { key company_id: Text, company: Text, asks: List<HeardAsk> }

// A duplicate that stopped counting toward the request, and the decision that took it away.
pub data Departure {
  request_id: Text,
  title: Text,
  is_joined_elsewhere: Bool,
  manager: Text,
  left_at: Moment,
}

// A move of an ask, with its people and companies named.
pub data HeardMove {
  author: Text,
  from: Text,
  to: Text,
  manager: Text,
  moved_at: Moment,
  reasoning: Text,
}

// `rulings`, `departures` and `moves` have the oldest first. `duplicates` are joined to this
// request, and `targets` are those that it has ever been joined to.
pub data Hearing {
  entry: Entry,
  voices: List<AskingCompany>,  // This has first asks too. Its name is part of the export.
  rulings: List<Ruling>,
  departures: List<Departure>,
  moves: List<HeardMove>,
  duplicates: List<Entry>,
  targets: List<Entry>,
}

export query open(manager: Staff, db: State, now: Now, id: Text) -> Hearing {
  case = cases.headed_by(db, id)
  decisions = case.request.decisions
  target_ids = Set.of(decisions.filter_map(decision => decision.joined_to())).into_list()
  Hearing {
    entry: desk.entry_for(manager, db, case, now),
    voices: case.company_ids().map(company_id => asking_company(manager, db, case, company_id)),
    rulings: List.filled_by(
      decisions.size,
      position => desk.ruling_at(manager, db, case, position),
    ),
    departures: db.departures.all()
      .under(id)
      .keys()
      .map(((_, request_id, position)) => departure_of(manager, db, request_id, position))
      .sorted_by(departure => departure.left_at),
    moves: db.moves.all()
      .under(id)
      .values()
      .map(stored => heard_move(manager, db, access.open(manager, stored)))
      .sorted_by(move => move.moved_at),
    duplicates: entries_for(manager, db, joins.duplicates_of(db.requests, id), now),
    targets: entries_for(manager, db, target_ids, now),
  }
}

fn entries_for(manager: Staff, db: State, ids: [Text], now: Moment) -> List<Entry> {
  ids.map(id => desk.entry_for(manager, db, cases.headed_by(db, id), now))
}

// It goes by its own title, since the desk's may be that of an older duplicate.
fn departure_of(manager: Staff, db: State, request_id: Text, position: Int) -> Departure {
  request = db.requests.get(request_id) else panic("a request is never removed")
  decision = request.decisions[position]
  Departure {
    request_id,
    title: request.public_title() else access.first_ask(manager, db, request_id).title,
    is_joined_elsewhere: decision.outcome is :joined(_),
    manager: db.name_of(decision.manager_id),
    left_at: decision.decided_at,
  }
}

fn heard_move(manager: Staff, db: State, move: Move) -> HeardMove {
  HeardMove {
    author: db.name_of(move.author_id),
    from: access.company_name(manager, db, move.from),
    to: access.company_name(manager, db, move.to),
    manager: db.name_of(move.manager_id),
    moved_at: move.moved_at,
    reasoning: move.reasoning,
  }
}

fn asking_company(manager: Staff, db: State, case: Case, company_id: Str) -> AskingCompany {
  asks = case.asks.filter(filed => filed.row.owner == company_id).map(filed => {
    Ask { author_id, title, reason, asked_at, is_edited, .. } = access.open(manager, filed.row)
    whereabouts = moving.whereabouts_of(db, filed, author_id)
    move_to = if whereabouts.author_company_id is some(id) and id != company_id {
      some(access.company_name(manager, db, id))
    } else {
      none
    }

    author = db.name_of(author_id)
    HeardAsk { id: filed.id, author, title, reason, asked_at, is_edited, whereabouts, move_to }
  })

  AskingCompany { company_id, company: access.company_name(manager, db, company_id), asks }
}
