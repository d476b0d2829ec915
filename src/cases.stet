// A case is a request together with the duplicates that have been joined to it, and theirs in turn.
// A join moves no rows, so a later decision can separate a request again.
import calls
import time
import server/private_rows { Private }
import ../share/conditions { different_companies }
import ./joins
import ./records { Ask, Request }
import ./standing { Standing, standing_of }
import ./state { State }

pub data FiledAsk { request_id: Text, id: Text, row: Private<Ask> }

// `asks` has the oldest first.
pub data Case { id: Text, request: Request, asks: List<FiledAsk> }

pub fn Case.company_ids(self) -> List<Text> {
  claim result.all_distinct(id => id)
  claim every ask in @asks { result.has(ask.row.owner) }
  claim every id in result {
    any ask in @asks { ask.row.owner == id }
  }

  different_companies(@asks.map(ask => ask.row.owner))
}

pub fn Case.standing(self, now: Moment) -> Standing {
  standing_of(@request, time.date(now), @company_ids().size)
}

// Every request is in exactly one of these.
pub fn all(db: State) -> List<Case> {
  claim every id: Text {
    if db.requests.row(id) is some(request) and request.joined_to() is none {
      any case in result { case.id == id and case.request == request }
    }
  }

  leads = db.requests.all().to_list().filter(((_, request)) => request.joined_to() is none)
  leads.map(((id, request)) => Case { id, request, asks: asks_under(db, id) })
}

// Returns a request and its own duplicates, even if it has itself been joined to another.
pub fn headed_by(db: State, id: Str) -> Case {
  request = db.requests.get(id) else fail no_such_request()
  Case { id, request, asks: asks_under(db, id) }
}

// Returns the whole case that a request is part of.
pub fn containing(db: State, id: Str) -> Case {
  headed_by(db, joins.lead_of(db.requests, id) else panic("joins never form a circle"))
}

pub fn no_such_request() -> calls.CallError { calls.not_found("There's no such request.") }

pub fn duplicates_of(db: State, id: Str) -> List<Text> {
  db.requests.all_with_key(it => it.joined_to, id).keys()
}

fn asks_under(db: State, lead_id: Str) -> List<FiledAsk> {
  var asks = List<FiledAsk>(), to_visit: List<Text> = [lead_id]
  while to_visit.pop() is some(request_id) {
    for row in db.asks.all().under(request_id) {
      asks.push(FiledAsk { request_id, id: row.key().1, row: row.value() })
    }

    to_visit.append(duplicates_of(db, request_id))
  }

  // Ids sort in the order that they were made.
  asks.sorted_by(ask => ask.id)
}
