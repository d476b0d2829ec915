// The managers' list of customer companies.
import calls { Edit }
import email { Email }
import fields
import unicode
import server/backend { Staff, Tx }
import server/private_rows { Private }
import ../share/visible_text { is_visible }
import ./access
import ./company_names
import ./notices
import ./public_mail
import ./records { Company, CompanyName }
import ./state { State }

pub data CompanyDetails { name: CompanyName, domain: Text? }
pub data ListedCompany { key id: Text, details: CompanyDetails }

pub CompanyDetails is fields.Fields
pub ListedCompany is fields.Fields

export query list(manager: Staff, db: State) -> List<ListedCompany> {
  db.companies.all_by(it => it.name).map(row => {
    ListedCompany { id: row.key(), details: details_of(access.open(manager, row.value())) }
  })
}

export mutation add(manager: Staff, edit db: State, edit tx: Tx, details: CompanyDetails) -> Text {
  id = tx.new_id()
  company = checked_company(db, id, details)
  check_not_listed(manager, db, id, company.name)
  db.companies.insert(id, Private(id, company))
  id
}

export mutation update(
  manager: Staff,
  edit db: State,
  id: Text,
  change: Edit<CompanyDetails>,
) -> CompanyDetails {
  stored = db.companies.get(id) else fail calls.not_found("There's no such company.")
  earlier = access.open(manager, stored)
  company = checked_company(db, id, change.over(details_of(earlier)))
  if company.name != earlier.name {
    check_not_listed(manager, db, id, company.name)
    notices.check_renaming(db, id, company.name)
  }

  db.companies.put(id, Private(id, company))
  details_of(company)
}

fn details_of(company: Company) -> CompanyDetails {
  CompanyDetails { name: company.name, domain: company.domain }
}

// A company that was listed twice would count twice toward a condition.
fn check_not_listed(manager: Staff, db: State, id: Str, name: Str) {
  for other in list(manager, db) {
    if other.id != id and company_names.is_same_company(name, other.details.name) {
      fail calls.invalid(
        "There's already a company called “{other.details.name}”. If this is another, add a word that tells them apart.",
        field: "name",
      )
    }
  }
}

fn checked_company(db: State, id: Str, details: CompanyDetails) -> Company {
  unnamed = calls.invalid("Enter a name of up to 80 characters.", field: "name")
  name = CompanyName.of(unicode.trim(details.name)) else fail unnamed
  if not is_visible(name) { fail unnamed }
  if db.companies.find(it => it.name, unicode.name_key(name)) is some((other, _)) and other != id {
    fail calls.invalid("There's already a company with that name.", field: "name")
  }

  domain = checked_domain(details.domain else "")
  if domain is some(wanted) and db.company_at(wanted) is some(other) and other != id {
    fail calls.invalid("Another company has that domain.", field: "domain")
  }

  Company { name, domain }
}

fn checked_domain(typed: Str) -> Text? {
  trimmed = unicode.trim(typed)
  domain = (trimmed.strip_prefix("@") else trimmed).lower_ascii()
  if domain.is_empty() { return none }
  if Email.read("someone@{domain}") is none or not domain.has('.') {
    fail calls.invalid("Enter just the part after the @, such as example.com.", field: "domain")
  }

  if public_mail.is_at(domain) {
    fail calls.invalid(
      "Anyone can get an address there. Leave this blank, and place their people by hand.",
      field: "domain",
    )
  }

  domain
}
