// What managers and admins do to other people's accounts. Each can change those of a lower rank,
// and admins can also demote or disable each other. Nobody can change their own, so an admin is
// always left.
//
// Nothing here sets a password or an address, since whoever can do that can sign in as anyone, and
// read what's private to them. People choose their own passwords, by a link that's mailed to them.
import calls { Seen }
import fields
import unicode
import server/backend { After, Staff, Tx }
import server/members
import server/password_reset
import ./access
import ./account_mail
import ./records { NewUserName }
import ./roles { Role }
import ./state { database, State }

// If the role went to whoever joined first, a stranger could take over a new server. If no admin
// can sign in, a new ADMIN_EMAIL adds another, who can then disable the old ones.
pub fn add_first_admin() {
  members.add_admin_from_env_with(
    "ADMIN_EMAIL",
    "ADMIN_PASSWORD",
    database,
    Role.admin.rank(),
    (draft, admin) => { draft.state.names.insert(admin.id, "Admin") },
  )
}

pub data Person {
  key id: Text,
  name: Text,
  email: Text,
  role: Role,
  company: Text?,
  is_waiting: Bool,
  is_invited: Bool,
  is_disabled: Bool,
  may_change: Bool,
}

pub Person is fields.Fields

// Customers who are waiting to be placed come first.
export query list(staff: Staff) -> List<Person> {
  db = database.state()
  everyone = database.members().list().items.map(member => describe(staff, db, member))
  everyone.sorted_by(person => (not person.is_waiting, unicode.name_key(person.name)))
}

fn describe(staff: Staff, db: State, member: members.Member) -> Person {
  role = roles.with_rank(member.role)
  company_id = if role is :customer { db.placements.get(member.id) } else { none }
  Person {
    id: member.id,
    name: db.name_of(member.id),
    email: member.name,
    role,
    company: company_id.map(id => access.company_name(staff, db, id)),
    is_waiting: role is :customer and company_id is none and not member.disabled,
    is_invited: member.invited,
    is_disabled: member.disabled,
    may_change: member.role < staff.role
      or (member.role == staff.role and staff.role >= Role.admin.rank() and member.id != staff.id),
  }
}

// What they've already asked for stays with the old company, since people do change jobs.
export mutation place(
  staff: Staff,
  edit db: State,
  edit tx: Tx,
  seen: Seen<Person>,
  company_id: Text,
) {
  id = seen.value.id
  member = tx.members.get(id) else fail calls.not_found("That account no longer exists.")
  seen.check_unchanged(describe(staff, db, member))
  if roles.with_rank(member.role) is not :customer {
    fail calls.invalid("Only a customer can be placed in a company.")
  }

  put_in_company(edit db, id, company_id)
}

fn put_in_company(edit db: State, user_id: Str, company_id: Str) {
  if not db.companies.has(company_id) { fail calls.not_found("There's no such company.") }
  db.placements.put(user_id, company_id)
}

// Adds a member, and mails them a link. Until they've used it, inviting them again sends a new one.
// Checking the mail settings needs a port, which a transaction can't use. So this returns `After`,
// and Invitation's `save` is the transaction.
export mutation invite(
  _: Staff,
  role: Role,
  name: NewUserName,
  email: Text,
  company_id: Text? = none,
) -> After<Invitation, ()> {
  account_mail.check_can_send()
  After(Invitation { name, email, role, company_id })
}

data Invitation { name: NewUserName, email: Text, role: Role, company_id: Text? }

Invitation is backend.Change {
  fn save(self, staff: Staff, edit db: State, edit tx: Tx) {
    if @role is not :customer { roles.check_at_least(staff.role, :admin) }
    member = password_reset.invite(edit tx, @email, members.as_staff(staff), database)
    members.set_role(edit tx, member.id, @role.rank(), members.as_staff(staff), database)
    db.names.put(member.id, @name)
    company = if @company_id is none {
      db.company_by_email(tx.members, member.id)
    } else {
      @company_id
    }

    if @role is :customer and company is some(id) {
      put_in_company(edit db, member.id, id)
    } else {
      db.placements.remove(member.id)  // An earlier invitation may have placed them.
    }
  }
}

// Removes someone who hasn't accepted, which ends their link and frees their address.
export mutation withdraw(staff: Staff, edit db: State, edit tx: Tx, id: Text) {
  members.withdraw_invitation(edit tx, id, members.as_staff(staff), database)
  db.names.remove(id)
  db.placements.remove(id)
}

export mutation set_role(staff: Staff, edit _db: State, edit tx: Tx, id: Text, role: Role) {
  roles.check_at_least(staff.role, :admin)
  members.set_role(edit tx, id, role.rank(), members.as_staff(staff), database)
}

// For someone who has left. They're signed out and can't sign in, and their rows stay.
export mutation set_disabled(
  staff: Staff,
  edit _db: State,
  edit tx: Tx,
  id: Text,
  is_disabled: Bool,
) {
  if is_disabled {
    members.disable(edit tx, id, members.as_staff(staff), database)
  } else {
    members.enable(edit tx, id, members.as_staff(staff), database)
  }
}
