// Proofs that customers can't read what isn't theirs. Each calls their exports on two states that
// differ in a secret, and claims that the answers and refusals are the same. Nothing calls these.
part proofs/secrecy

import calls { CallError, Edit, Seen }
import error
import server/backend { Now, Tx, User }
import server/private_rows { Private }
import ./access { Viewer }
import ./account
import ./asking { Subject }
import ./cases { Case }
import ./joins
import ./records { Company, Reason, Title }
import ./requests { Details, Summary }
import ./state { State }

type Reply<T> = answered(T) | refused(CallError) | failed(Text)

data Replies { ours: Reply<List<Summary>>, board: Reply<List<Summary>>, details: Reply<Details> }

// ## Reasoning and companies' names

pub fn reasoning_is_hidden(
  edit db: State,
  user: User,
  now: Now,
  id: Text,
  key: (Text, Int),
  other: Private<Reason>,
) -> Bool fails nothing {
  claim result

  before = replies_to(user, db, now, id)
  db.reasonings.put(key, other)
  replies_to(user, db, now, id) == before
}

pub fn company_names_are_hidden(
  edit db: State,
  user: User,
  now: Now,
  id: Text,
  company_id: Text,
  other: Private<Company>,
) -> Bool fails nothing {
  claim result

  before = replies_to(user, db, now, id)
  db.companies.put(company_id, other)
  replies_to(user, db, now, id) == before
}

fn replies_to(user: User, db: State, now: Now, id: Text) -> Replies {
  Replies {
    ours: reply(() => requests.ours(user, db, now)),
    board: reply(() => requests.board(user, db, now)),
    details: reply(() => requests.details(user, db, now, id)),
  }
}

fn reply<T>(ask: fn() -> T fails CallError | error.Error) -> Reply<T> {
  :answered(ask() catch e {
    return match e {
      CallError(refusal) => :refused(refusal)
      error.Error(failure) => :failed("{failure}")
    }
  })
}

// ## Who else asked

// Whether two states agree on all that the user may know. They may differ in anything else: which
// other companies asked, how often, who for them and in what words, and those people's names.
pub spec fn look_alike(db: State, other: State, user: User) -> Bool {
  company_id = db.placements.row(user.id)
  identical(other.requests, db.requests)
    and have_same_counts(db, other)
    and other.placements.row(user.id) == company_id
    and other.names.row(user.id) == db.names.row(user.id)
    and (if company_id is some(id) {
      identical(other.companies.row(id), db.companies.row(id))
        and have_same_asks(db, other, id)
        and have_same_authors(db, other, id)
    })
}

spec fn have_same_counts(db: State, other: State) -> Bool {
  every id: Text {
    every count: Int {
      if joins.target_of(db.requests, id) is none and cases.is_company_count(db, id, count) {
        cases.is_company_count(other, id, count)
      }
    }
  }
}

spec fn have_same_asks(db: State, other: State, company_id: Text) -> Bool {
  every key: (Text, Text) {
    if db.asks.row(key)?.owner == company_id or other.asks.row(key)?.owner == company_id {
      other.asks.row(key) == db.asks.row(key)
    }
  }
}

spec fn have_same_authors(db: State, other: State, company_id: Text) -> Bool {
  every key: (Text, Text) {
    if db.asks.row(key) is some(stored)
        and stored.read(private_rows.read_as(company_id)) is some(ask) {
      other.names.row(ask.author_id) == db.names.row(ask.author_id)
    }
  }
}

pub fn me_tells_nothing(db: State, other: State, user: User) -> Bool fails nothing {
  proved require look_alike(db, other, user)
  claim result

  reply(() => account.me(user, db)) == reply(() => account.me(user, other))
}

pub fn lists_tell_nothing(db: State, other: State, user: User, now: Now) -> Bool fails nothing {
  proved require look_alike(db, other, user)
  claim result

  proof all_views_agree(db, other, user)
  reply(() => requests.ours(user, db, now)) == reply(() => requests.ours(user, other, now))
    and reply(() => requests.board(user, db, now)) == reply(() => requests.board(user, other, now))
}

pub fn details_tells_nothing(db: State, other: State, user: User, now: Now, id: Text) -> Bool
    fails nothing {
  proved require look_alike(db, other, user)
  claim result

  proof one_view_agrees(db, other, user, id)
  proof descriptions_agree(db, other, user, id)
  reply(() => requests.details(user, db, now, id))
    == reply(() => requests.details(user, other, now, id))
}

pub fn second_tells_nothing(
  edit db: State,
  edit other: State,
  edit tx: Tx,
  user: User,
  seen: Seen<Subject>,
  reason: Reason,
) -> Bool fails nothing {
  proved require look_alike(db, other, user)
  claim result

  proof one_view_agrees(db, other, user, seen.value.id)
  reply(() => asking.second(user, edit db, edit tx, seen, reason))
    == reply(() => asking.second(user, edit other, edit tx, seen, reason))
}

pub fn reword_tells_nothing(
  edit db: State,
  edit other: State,
  user: User,
  request_id: Text,
  id: Text,
  change: Edit<Reason>,
) -> Bool fails nothing {
  proved require look_alike(db, other, user)
  claim result

  reply(() => asking.reword(user, edit db, request_id, id, change))
    == reply(() => asking.reword(user, edit other, request_id, id, change))
}

pub fn submit_tells_nothing(
  edit db: State,
  edit other: State,
  edit tx: Tx,
  edit same_tx: Tx,
  user: User,
  title: Title,
  reason: Reason,
) -> Bool fails nothing {
  proved require look_alike(db, other, user) and identical(tx, same_tx)
  claim result

  reply(() => asking.submit(user, edit db, edit tx, title, reason))
    == reply(() => asking.submit(user, edit other, edit same_tx, title, reason))
}
