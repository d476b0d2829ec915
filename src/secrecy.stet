// Proofs that customers can't read what isn't theirs. Each changes a secret, and claims that the
// customers' queries answer just as they did before. Nothing calls these.
import calls { CallError }
import error
import server/backend { Now, User }
import server/private_rows { Private }
import ./records { Company, Reason }
import ./requests { Details, Summary }
import ./state { State }

type Reply<T> = answered(T) | refused(CallError) | failed(Text)

data Replies { ours: Reply<List<Summary>>, board: Reply<List<Summary>>, details: Reply<Details> }

pub fn reasoning_is_hidden(
  edit db: State,
  user: User,
  now: Now,
  id: Text,
  key: (Text, Int),
  other: Private<Reason>,
) -> Bool fails nothing {
  claim result

  before = replies_to(user, db, now, id)
  db.reasonings.put(key, other)
  replies_to(user, db, now, id) == before
}

pub fn company_names_are_hidden(
  edit db: State,
  user: User,
  now: Now,
  id: Text,
  company_id: Text,
  other: Private<Company>,
) -> Bool fails nothing {
  claim result

  before = replies_to(user, db, now, id)
  db.companies.put(company_id, other)
  replies_to(user, db, now, id) == before
}

fn replies_to(user: User, db: State, now: Now, id: Text) -> Replies {
  Replies {
    ours: reply(() => requests.ours(user, db, now)),
    board: reply(() => requests.board(user, db, now)),
    details: reply(() => requests.details(user, db, now, id)),
  }
}

fn reply<T>(ask: fn() -> T fails CallError | error.Error) -> Reply<T> {
  :answered(ask() catch e {
    return match e {
      CallError(refusal) => :refused(refusal)
      error.Error(failure) => :failed("{failure}")
    }
  })
}
