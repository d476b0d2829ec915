// Joining, signing in, and a user's own account.
import calls
import server/backend { Password, Session, Tx, User }
import ./access
import ./account_mail
import ./records { NewUserName }
import ./roles { Role }
import ./state { database, State }

pub data Me { name: Text, role: Role, company: Text? }

export query me(user: User, db: State) -> Me {
  company = access.find_viewer(db, user)?.company_name(db)
  Me { name: db.name_of(user.id), role: roles.with_rank(user.role), company }
}

// The page calls this twice: the first call mails a code, and the second brings it. Without that, a
// stranger could take someone's address, and be given their records by managers who go by it. Their
// name and company are saved in the same change as their account.
export mutation join(
  edit session: Session,
  name: NewUserName,
  email: Text,
  password: Password,
  code: Text?,
) by anyone {
  safe to repeat

  account_mail.check_can_send()
  backend.sign_up_with_code(edit session, email, password, code, database, (draft, user) => {
    draft.state.names.insert(user.id, name)
    if draft.state.company_by_email(draft.tx.members, user.id) is some(company_id) {
      draft.state.placements.insert(user.id, company_id)
    }
  })
}

export mutation sign_in(edit session: Session, email: Text, password: Password) by anyone {
  safe to repeat

  backend.sign_in(edit session, email, password, database)
}

export mutation change_password(
  edit session: Session,
  user: User,
  old_password: Password,
  new_password: Password,
) {
  backend.change_password(edit session, user, old_password, new_password, database, (_, _) => {})
}

// Whether they're mailed about requests. Codes, invitations and password resets go regardless.
export query wants_mail(user: User, db: State) -> Bool { not db.muted.has(user.id) }

export mutation set_wants_mail(_: User, edit db: State, edit tx: Tx, is_wanted: Bool) {
  if is_wanted { db.muted.remove(tx.user_id) } else { db.muted.put(tx.user_id, ()) }
}
