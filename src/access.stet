// Who may see what. A private row can only be opened here, so an export has to say who is asking.
import server/backend { Staff }
import server/private_rows { Private }
import ./state { State }

// Managers may read every row. Only the server can make a `Staff`, and only for a manager.
pub fn open<T: Copy + Owned>(_manager: Staff, stored: Private<T>) -> T {
  stored.read(private_rows.read_as(stored.owner)) else panic("that's the row's own reader")
}

pub fn company_name(manager: Staff, db: State, id: Str) -> Text {
  open(manager, db.companies.get(id) else panic("a company is never removed")).name
}
