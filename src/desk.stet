// Requests as managers see them.
import server/backend { Now, Staff }
import ./access
import ./cases { Case }
import ./deciding { Revision, revision_of }
import ./standing { Standing }
import ./state { State }

pub data Entry {
  key id: Text,
  title: Text,
  standing: Standing,
  companies: List<Text>,
  first_asked_at: Moment,
  revision: Revision,
}

// Lists every request but the duplicates, oldest first.
export query list(manager: Staff, db: State, now: Now) -> List<Entry> {
  cases.all(db).map(case => entry_for(manager, db, case, now))
}

pub fn entry_for(manager: Staff, db: State, case: Case, now: Moment) -> Entry {
  first_ask =
    access.open(manager, (case.asks.first() else panic("a request begins with an ask")).row)
  Entry {
    id: case.id,
    title: case.request.public_title() else first_ask.title,
    standing: case.standing(now),
    companies: case.company_ids().map(id => access.company_name(manager, db, id)),
    first_asked_at: first_ask.asked_at,
    revision: revision_of(case),
  }
}
