// A case is a request together with the duplicates that have been joined to it, and theirs in turn.
// A join moves no rows, so a later decision can separate a request again.
part proofs/cases

import calls
import time
import server/private_rows { Private }
import ../share/conditions { different_companies }
import ./joins
import ./records { Ask, Request, Title }
import ./standing { Standing, standing_of }
import ./state { Requests, State }

pub data FiledAsk { request_id: Text, id: Text, row: Private<Ask> }

// `asks` has the oldest first.
pub data Case { id: Text, request: Request, asks: List<FiledAsk> }

pub fn Case.company_ids(self) -> List<Text> {
  claim result.all_distinct(id => id)
  claim every ask in @asks { result.has(ask.row.owner) }
  claim every id in result {
    any ask in @asks { ask.row.owner == id }
  }

  different_companies(@asks.map(ask => ask.row.owner))
}

pub fn Case.standing(self, now: Moment) -> Standing {
  standing_of(@request, time.date(now), @company_ids().size)
}

// Every request is in exactly one of these.
pub fn all(db: State) -> List<Case> {
  claim every id: Text {
    if db.requests.row(id) is some(request) and request.joined_to() is none {
      any case in result { case.id == id and case.request == request }
    }
  }

  claim every case in result { case.is_from(db) and case.request.joined_to() is none }
  claim result.all_distinct(case => case.id)

  leads = db.requests.all().to_list().filter(((_, request)) => request.joined_to() is none)
  leads.map(((id, request)) => Case { id, request, asks: asks_under(db, id) })
}

// Returns a request and its own duplicates, even if it has itself been joined to another.
pub fn headed_by(db: State, id: Str) -> Case {
  claim succeeds == (db.requests.row(id) is not none)
  claim if succeeds { result.id == id and result.is_from(db) }

  request = db.requests.get(id) else fail no_such_request()
  Case { id, request, asks: asks_under(db, id) }
}

// Returns the whole case that a request is part of.
pub fn containing(db: State, id: Str) -> Case {
  claim if succeeds {
    result.is_from(db)
      and joins.leads_to(db.requests, id, result.id)
      and result.request.joined_to() is none
  }

  headed_by(db, joins.lead_of(db.requests, id) else panic("joins never form a circle"))
}

// This runs for each mail of a mailing, so it doesn't copy what people wrote.
pub fn company_count(db: State, id: Text) -> Int {
  claim is_company_count(db, id, result)

  owners = joins.family_of(db.requests, id).flat_map(request_id => owners_at(db, request_id))
  companies = different_companies(owners)
  prove every key: (Text, Text) {
    if db.asks.row(key) is some(row) {
      is_saved(db, FiledAsk { request_id: key.0, id: key.1, row })
    }
  }

  prove are_companies_of(db, id, companies)
  companies.size
}

fn owners_at(db: State, request_id: Text) -> List<Text> {
  claim every owner in result {
    any id: Text { db.asks.row((request_id, id))?.owner == owner }
  }

  claim every id: Text {
    if db.asks.row((request_id, id)) is some(row) { result.has(row.owner) }
  }

  var owners = List<Text>()
  for row in db.asks.all().under(request_id) {
    invariant every owner in owners {
      any id: Text { db.asks.row((request_id, id))?.owner == owner }
    }

    invariant every id: Text {
      if db.asks.row((request_id, id)) is some(stored) {
        owners.has(stored.owner) or _rest.rows_left().get((request_id, id)) is not none
      }
    }

    owners.push(row.read(stored => copy stored.owner))
  }

  owners
}

pub fn no_such_request() -> calls.CallError { calls.not_found("There's no such request.") }

pub fn asks_under(db: State, lead_id: Text) -> List<FiledAsk> {
  claim terminates
  claim are_asks_under(db, lead_id, result)

  var asks = List<FiledAsk>()
  family = joins.family_of(db.requests, lead_id)
  for at, request_id in family {
    invariant asks.all_distinct(ask => (ask.id, ask.request_id))
    invariant every ask: FiledAsk {
      asks.has(ask) == (is_saved(db, ask) and family[..at].has(ask.request_id))
    }

    asks.append(filed_at(db, request_id))
  }

  // Ids sort in the order that they were made.
  asks.sort_with(is_older)
  asks
}

pub fn filed_at(db: State, request_id: Text) -> List<FiledAsk> {
  claim result.all_distinct(ask => ask.id)
  claim every ask: FiledAsk {
    result.has(ask) == (is_saved(db, ask) and ask.request_id == request_id)
  }

  db.asks.all()
    .under(request_id)
    .to_list()
    .map(((key, row)) => FiledAsk { request_id, id: key.1, row })
}

// Returns the ask that a request began with, which is the only one whose author wrote its title.
pub fn first_ask(db: State, request_id: Text) -> Private<Ask>? {
  db.asks.all().under(request_id).limit(1).values().first()
}

pub fn is_older(a: FiledAsk, b: FiledAsk) -> Bool {
  if a.id == b.id { a.request_id < b.request_id } else { a.id < b.id }
}

// ## What the claims mean

pub spec fn is_saved(db: State, ask: FiledAsk) -> Bool {
  db.asks.row((ask.request_id, ask.id)) == ask.row
}

// Whether these are all the asks for a request and for its duplicates, each once and oldest first.
pub spec fn are_asks_under(db: State, lead_id: Text, asks: [FiledAsk]) -> Bool {
  asks.strictly_sorted(is_older) and every ask: FiledAsk {
    asks.has(ask) == (is_saved(db, ask) and joins.leads_to(db.requests, ask.request_id, lead_id))
  }
}

pub spec fn Case.is_from(self, db: State) -> Bool {
  db.requests.row(@id) == @request and are_asks_under(db, @id, @asks)
}

// Whether any of a company's people asked for a request, or for any of its duplicates.
pub spec fn has_asked(db: State, company_id: Text, lead_id: Text) -> Bool {
  any ask: FiledAsk {
    is_saved(db, ask)
      and ask.row.owner == company_id
      and joins.leads_to(db.requests, ask.request_id, lead_id)
  }
}

// Whether an ask counts under this title. That's the one that it was asked under, unless that was a
// public one or a move replaced it. Then it's only the newest.
pub spec fn counts_under(requests: Requests, request_id: Text, ask: Ask, title: Text) -> Bool {
  request = requests.row(request_id) else return false
  if ask.titled_after is some(id) {
    return (request.newest_notice() else requests.row(id)?.newest_notice())?.title == title
  }

  was_public =
    request.decisions.any(it => it.decided_at <= ask.asked_at and it.notice?.title == ask.title)
  if was_public { request.newest_notice()?.title == title } else { ask.title == title }
}

pub spec fn is_filed_under(requests: Requests, filed: FiledAsk, title: Text) -> Bool {
  filed.row.read(private_rows.read_as(filed.row.owner)) is some(ask)
    and counts_under(requests, filed.request_id, ask, title)
}

pub spec fn has_title(requests: Requests, asks: [FiledAsk], title: Text) -> Bool {
  any filed in asks { is_filed_under(requests, filed, title) }
}

// Whether any of a company's asks for a request, or for a duplicate, counts under this title.
pub spec fn has_asked_under(db: State, company_id: Text, lead_id: Text, title: Text) -> Bool {
  any filed: FiledAsk {
    is_saved(db, filed)
      and joins.leads_to(db.requests, filed.request_id, lead_id)
      and filed.row.owner == company_id
      and is_filed_under(db.requests, filed, title)
  }
}

// Whether exactly `count` different companies have asked.
pub spec fn is_company_count(db: State, lead_id: Text, count: Int) -> Bool {
  any companies: List<Text> {
    are_companies_of(db, lead_id, companies) and companies.size == count
  }
}

pub spec fn are_companies_of(db: State, lead_id: Text, companies: List<Text>) -> Bool {
  companies.all_distinct(id => id)
    and every id: Text { companies.has(id) == has_asked(db, id, lead_id) }
}

// Whether this is where a request stands, going by its saved decisions and the true count.
pub spec fn is_standing(db: State, id: Text, now: Moment, shown: Standing) -> Bool {
  is_company_count(db, id, shown.company_count)
    and db.requests.row(id) is some(request)
    and shown == standing_of(request, time.date(now), shown.company_count)
}

pub spec fn have_same_decisions(before: State, after: State) -> Bool {
  every id: Text {
    after.requests.row(id)?.decisions.last() == before.requests.row(id)?.decisions.last()
  }
}

pub spec fn have_same_moves(before: State, after: State) -> Bool {
  every key: (Text, Text, Int) { after.moves.row(key) == before.moves.row(key) }
}

pub spec fn loses_no_company(before: State, after: State) -> Bool {
  every id: Text {
    every company_id: Text {
      if has_asked(before, company_id, id) { has_asked(after, company_id, id) }
    }
  }
}
