// Keeps the names of the companies that asked out of what every customer can read. This catches a
// manager's slip, such as leaving a customer's own title as it was. It can't catch a hint.
import calls
import server/backend { Staff }
import ../share/wording { mentions }
import ./access
import ./cases { Case }
import ./records { Notice, Request }
import ./state { State }

pub fn check_new(manager: Staff, db: State, case: Case, notice: Notice) {
  for id in case.company_ids() {
    name = access.company_name(manager, db, id)
    refusal = "This names {name}, and every customer would see it. Reword it."
    if mentions(notice.title, name) { fail calls.invalid(refusal, field: "title") }
    if mentions(notice.message, name) { fail calls.invalid(refusal, field: "message") }
  }
}

pub fn check_join(manager: Staff, db: State, case: Case, target: Request) {
  for id in case.company_ids() {
    check_published(target, access.company_name(manager, db, id))
  }
}

pub fn check_move(manager: Staff, db: State, case: Case, company_id: Text) {
  if case.company_ids().has(company_id) { return }
  check_published(case.request, access.company_name(manager, db, company_id))
}

pub fn check_renaming(db: State, company_id: Text, name: Str) {
  for case in cases.all(db) {
    if case.company_ids().has(company_id) { check_published(case.request, name) }
  }
}

fn check_published(request: Request, name: Str) {
  notice = request.newest_notice() else return
  if mentions(notice.title, name) or mentions(notice.message, name) {
    fail calls.invalid(
      "The public title or message of “{notice.title}” names {name}. Decide it again in other words first."
    )
  }
}
