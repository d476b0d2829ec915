// Who may see what. A private row can only be opened here, so an export has to say who is asking.
import calls
import server/backend { Staff, User }
import server/private_rows { Private }
import ./cases { Case, FiledAsk }
import ./joins
import ./records { Ask, Request, Title }
import ./roles { Role }
import ./state { Requests, State }

// ## Customers

// Someone who may use the customers' screens. A manager has no company, and so sees there just what
// any customer could. Only this module can make one.
pub check Viewer { id: Text, pub readonly company_id: Text? }

pub spec fn is_placed_customer(db: State, user: User) -> Bool {
  user.role < Role.manager.rank() and db.placements.row(user.id) is not none
}

pub spec fn may_see_requests(db: State, user: User) -> Bool {
  user.role >= Role.manager.rank() or db.placements.row(user.id) is not none
}

// Returns none for someone who is waiting to be placed.
pub fn find_viewer(db: State, user: User) -> Viewer? {
  claim if result?.company_id is some(id) { db.placements.get(user.id) == id }

  if user.role >= Role.manager.rank() { return Viewer { id: user.id, company_id: none } }
  Viewer { id: user.id, company_id: try db.placements.get(user.id) }
}

pub fn viewer(db: State, user: User) -> Viewer {
  find_viewer(db, user) else fail calls.forbidden("A manager has yet to place you in your company.")
}

pub fn Viewer.company_to_ask_for(self) -> Text {
  @company_id else fail calls.forbidden("Only customers can ask.")
}

// Returns none if the row isn't their company's.
pub fn Viewer.own<T: Copy + Owned>(self, stored: Private<T>) -> T? {
  claim (result is not none) == (@company_id == stored.owner)

  stored.read(private_rows.read_as(try @company_id))
}

pub fn Viewer.company_name(self, db: State) -> Text? {
  @own(try db.companies.get(try @company_id))?.name
}

// A case with only one company's asks. All that's left of the others is the count.
pub data CaseView { id: Text, request: Request, company_count: Int, our_asks: List<FiledAsk> }

pub fn Viewer.view_of(self, case: Case) -> CaseView {
  claim every db: State {
    if case.is_from(db) { @has_own_titles(db, result) }
  }

  ours = case.asks.filter(ask => @company_id == ask.row.owner)
  our_asks = ours.map(ask => @without_origin(ask))

  prove every requests: Requests {
    every title: Text {
      cases.has_title(requests, our_asks, title) == cases.has_title(requests, ours, title)
    }
  }

  CaseView { id: case.id, request: case.request, company_count: case.company_ids().size, our_asks }
}

// Leaves out which companies one of their asks was moved from.
pub fn Viewer.without_origin(self, filed: FiledAsk) -> FiledAsk {
  claim result.request_id == filed.request_id
    and result.id == filed.id
    and result.row.owner == filed.row.owner
  claim every requests: Requests {
    every title: Text {
      cases.is_filed_under(requests, result, title) == cases.is_filed_under(requests, filed, title)
    }
  }

  ask = @own(filed.row) else return filed
  FiledAsk {
    request_id: filed.request_id,
    id: filed.id,
    row: Private(filed.row.owner, Ask { ..ask, moved_from: [] }),
  }
}

pub fn Viewer.all_cases(self, db: State) -> List<CaseView> {
  claim every case in result {
    db.requests.row(case.id) == case.request
      and cases.is_company_count(db, case.id, case.company_count)
      and case.our_asks.is_empty() != (@company_id is some(id) and cases.has_asked(db, id, case.id))
      and case.our_asks.all(
        ask => @company_id == ask.row.owner and db.requests.row(ask.request_id) is not none
      )
  }

  claim every id: Text {
    if db.requests.row(id) is some(request) and request.joined_to() is none {
      any case in result { case.id == id }
    }
  }

  claim result.all_distinct(case => case.id)
  claim every case in result {
    case.request.joined_to() is none and @has_own_titles(db, case)
  }

  prove every id: Text {
    every lead_id: Text {
      if joins.leads_to(db.requests, id, lead_id) {
        id == lead_id or db.requests.row(id) is not none
      }
    }
  }

  cases.all(db).map(case => @view_of(case))
}

// Whether a view's asks have just the titles that their company asked under.
pub spec fn Viewer.has_own_titles(self, db: State, case: CaseView) -> Bool {
  every title: Text {
    (@company_id is some(id) and cases.has_asked_under(db, id, case.id, title))
      == cases.has_title(db.requests, case.our_asks, title)
  }
}

pub fn Viewer.case_containing(self, db: State, id: Text) -> CaseView {
  claim if succeeds {
    every ours in result.our_asks {
      db.asks.row((ours.request_id, ours.id)) is some(row)
        and @company_id == row.owner
        and cases.is_saved(db, FiledAsk { ..ours, row })
        and ours == @without_origin(FiledAsk { ..ours, row })
    }
  }

  @view_of(cases.containing(db, id))
}

// Returns none unless they wrote it themselves, for the company that they're in now.
pub fn Viewer.written(self, stored: Private<Ask>) -> Ask? {
  ask = try @own(stored)
  if ask.author_id == @id { ask } else { none }
}

// A customer may add their voice to a case once.
pub fn Viewer.may_second(self, case: CaseView) -> Bool {
  @company_id is not none and case.our_asks.all(ask => @written(ask.row) is none)
}

// ## Managers

// Managers may read every row. Only the server can make a `Staff`, and only for a manager.
pub fn open<T: Copy + Owned>(_manager: Staff, stored: Private<T>) -> T {
  stored.read(private_rows.read_as(stored.owner)) else panic("that's the row's own reader")
}

pub fn company_name(manager: Staff, db: State, id: Str) -> Text {
  open(manager, db.companies.get(id) else panic("a company is never removed")).name
}

pub fn first_ask(manager: Staff, db: State, request_id: Text) -> Ask {
  open(manager, cases.first_ask(db, request_id) else panic("a request begins with an ask"))
}
