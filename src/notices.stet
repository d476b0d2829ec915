// Keeps the names of the companies that asked out of what every customer can read. This catches a
// manager's slip, such as leaving a customer's own title as it was. It can't catch a hint.
import calls
import server/backend { Staff }
import ./access
import ./cases { Case }
import ./company_names { Name, Passage }
import ./joins
import ./records { Notice, Request }
import ./state { State }

pub fn check_new(manager: Staff, db: State, case: Case, notice: Notice) {
  (title, message) = (Passage.of(notice.title), Passage.of(notice.message))
  for name in askers_of(manager, db, case) {
    refusal = "This names {name.listed}, and every customer would see it. Reword it."
    if title.mentions(name) { fail calls.invalid(refusal, field: "title") }
    if message.mentions(name) { fail calls.invalid(refusal, field: "message") }
  }
}

pub fn check_join(manager: Staff, db: State, case: Case, target: Case) {
  check_public_words(db, target, askers_of(manager, db, case))

  // Customers don't see a duplicate's message, so only its title matters once it's joined.
  names = askers_of(manager, db, target)
  if title_refusal(db, case.id, names) is some(refusal) { fail calls.invalid(refusal) }
  check_duplicates(db, case, names)
}

pub fn check_move(manager: Staff, db: State, case: Case, company_id: Text) {
  if case.company_ids().has(company_id) { return }
  check_public_words(db, case, [Name.of(access.company_name(manager, db, company_id))])
}

pub fn check_renaming(db: State, company_id: Text, name: Str) {
  names = [Name.of(name)]
  for case in cases.all(db) {
    if case.company_ids().has(company_id) { check_public_words(db, case, names) }
  }
}

fn askers_of(manager: Staff, db: State, case: Case) -> List<Name> {
  case.company_ids().map(id => Name.of(access.company_name(manager, db, id)))
}

// Checks a request's newest title and message, and its duplicates' titles.
fn check_public_words(db: State, case: Case, names: [Name]) {
  if case.request.newest_notice() is some(notice) {
    (title, message) = (Passage.of(notice.title), Passage.of(notice.message))
    if names.first_where(it => title.mentions(it) or message.mentions(it)) is some(name) {
      fail calls.invalid(
        "The public title or message of “{notice.title}” names {name.listed}. Decide it again in other words first."
      )
    }
  }

  check_duplicates(db, case, names)
}

// A duplicate's public title stays on the voices that were added under it.
fn check_duplicates(db: State, case: Case, names: [Name]) {
  for id in joins.family_of(db.requests, case.id) {
    if id == case.id { continue }
    refusal = title_refusal(db, id, names) else continue
    heading = case.request.public_title() else fail calls.invalid(refusal)
    fail calls.invalid("{refusal} It's among the duplicates of “{heading}”.")
  }
}

// Returns none unless the request has a public title, and one of the names is in it.
fn title_refusal(db: State, id: Text, names: [Name]) -> Text? {
  title = try db.requests.get(id)?.public_title()
  passage = Passage.of(title)
  name = try names.first_where(it => passage.mentions(it))
  "The public title of “{title}” names {name.listed}. Decide it again in other words first."
}
