// What customers write.
import server/backend { Tx, User }
import server/private_rows { Private }
import ./access
import ./records { Ask, Reason, Request, Title }
import ./state { State }

// Returns the new request's id.
export mutation submit(
  user: User,
  edit db: State,
  edit tx: Tx,
  title: Title,
  reason: Reason,
) -> Text {
  company_id = access.viewer(db, user).company_to_ask_for()
  id = tx.new_id()
  db.requests.insert(id, Request {})
  ask = Ask { author_id: tx.user_id, title, reason, asked_at: tx.now }
  db.asks.insert((id, tx.new_id()), Private(company_id, ask))
  id
}
