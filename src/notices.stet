// Keeps the names of the companies that asked out of what every customer can read. This catches a
// manager's slip, such as leaving a customer's own title as it was. It can't catch a hint.
import calls
import server/backend { Staff }
import ../share/wording { Name, Passage }
import ./access
import ./cases { Case }
import ./records { Notice, Request }
import ./state { State }

pub fn check_new(manager: Staff, db: State, case: Case, notice: Notice) {
  (title, message) = (Passage.of(notice.title), Passage.of(notice.message))
  for name in askers_of(manager, db, case) {
    refusal = "This names {name.listed}, and every customer would see it. Reword it."
    if title.mentions(name) { fail calls.invalid(refusal, field: "title") }
    if message.mentions(name) { fail calls.invalid(refusal, field: "message") }
  }
}

pub fn check_join(manager: Staff, db: State, case: Case, target: Request) {
  check_published(target, askers_of(manager, db, case))
}

pub fn check_move(manager: Staff, db: State, case: Case, company_id: Text) {
  if case.company_ids().has(company_id) { return }
  check_published(case.request, [Name.of(access.company_name(manager, db, company_id))])
}

pub fn check_renaming(db: State, company_id: Text, name: Str) {
  names = [Name.of(name)]
  for case in cases.all(db) {
    if case.company_ids().has(company_id) { check_published(case.request, names) }
  }
}

fn askers_of(manager: Staff, db: State, case: Case) -> List<Name> {
  case.company_ids().map(id => Name.of(access.company_name(manager, db, id)))
}

fn check_published(request: Request, names: [Name]) {
  notice = request.newest_notice() else return
  (title, message) = (Passage.of(notice.title), Passage.of(notice.message))
  if names.first_where(it => title.mentions(it) or message.mentions(it)) is some(name) {
    fail calls.invalid(
      "The public title or message of “{notice.title}” names {name.listed}. Decide it again in other words first."
    )
  }
}
