// Proofs that customers can't read what isn't theirs. Each calls their exports on two states that
// differ in a secret, and claims that the answers and refusals are the same. Nothing calls these.
part proofs/secrecy

import calls { CallError, Edit, Seen }
import error
import time
import server/backend { Now, Tx, User }
import server/members { Member }
import server/private_rows { Private }
import ./access { Viewer }
import ./account
import ./asking { Subject }
import ./cases { Case, FiledAsk }
import ./joins
import ./news
import ./records { Ask, Company, NewReason, NewTitle, Reason, UserName }
import ./requests { Details, Summary }
import ./state { State }

type Reply<T> = answered(T) | refused(CallError) | failed(Text)

data Replies { ours: Reply<List<Summary>>, board: Reply<List<Summary>>, details: Reply<Details> }

// ## Reasoning and companies' names

pub fn reasoning_is_hidden(
  edit db: State,
  user: User,
  now: Now,
  id: Text,
  key: (Text, Int),
  other: Private<Reason>,
) -> Bool fails nothing {
  claim result

  before = replies_to(user, db, now, id)
  db.reasonings.put(key, other)
  replies_to(user, db, now, id) == before
}

pub fn company_names_are_hidden(
  edit db: State,
  user: User,
  now: Now,
  id: Text,
  company_id: Text,
  other: Private<Company>,
) -> Bool fails nothing {
  claim result

  before = replies_to(user, db, now, id)
  db.companies.put(company_id, other)
  replies_to(user, db, now, id) == before
}

fn replies_to(user: User, db: State, now: Now, id: Text) -> Replies {
  Replies {
    ours: reply(() => requests.ours(user, db, now)),
    board: reply(() => requests.board(user, db, now)),
    details: reply(() => requests.details(user, db, now, id)),
  }
}

fn reply<T>(ask: fn() -> T fails CallError | error.Error) -> Reply<T> {
  :answered(ask() catch e {
    return match e {
      CallError(refusal) => :refused(refusal)
      error.Error(failure) => :failed("{failure}")
    }
  })
}

// ## Who else asked

// Whether two states agree on all that the user may know. They may differ in anything else: which
// other companies asked, how often, who for them and in what words, those people's names, and which
// of them an ask of the user's own company was moved from.
pub spec fn look_alike(db: State, other: State, user: User) -> Bool {
  company_id = db.placements.row(user.id)
  identical(other.requests, db.requests)
    and have_same_counts(db, other)
    and other.placements.row(user.id) == company_id
    and other.names.row(user.id) == db.names.row(user.id)
    and (if company_id is some(id) {
      identical(other.companies.row(id), db.companies.row(id))
        and have_same_asks(db, other, id)
        and have_same_authors(db, other, id)
        and have_same_times(db, other, id)
    })
}

spec fn have_same_counts(db: State, other: State) -> Bool {
  every id: Text {
    every count: Int {
      if joins.target_of(db.requests, id) is none and cases.is_company_count(db, id, count) {
        cases.is_company_count(other, id, count)
      }
    }
  }
}

spec fn have_same_asks(db: State, other: State, company_id: Text) -> Bool {
  every key: (Text, Text) {
    own_ask(other, key, company_id) == own_ask(db, key, company_id)
  }
}

// A company knows all of its own asks, apart from which companies they were moved from.
spec fn own_ask(db: State, key: (Text, Text), company_id: Text) -> Ask? {
  stored = try db.asks.row(key)
  Ask { ..try stored.read(private_rows.read_as(company_id)), moved_from: [] }
}

spec fn have_same_authors(db: State, other: State, company_id: Text) -> Bool {
  every key: (Text, Text) {
    if db.asks.row(key) is some(stored)
        and stored.read(private_rows.read_as(company_id)) is some(ask) {
      other.names.row(ask.author_id) == db.names.row(ask.author_id)
    }
  }
}

// A company knows when its own people asked, even if an ask has since been moved away.
spec fn have_same_times(db: State, other: State, company_id: Text) -> Bool {
  every key: (Text, Text) {
    time_asked(other, key, company_id) == time_asked(db, key, company_id)
  }
}

spec fn time_asked(db: State, key: (Text, Text), company_id: Text) -> Moment? {
  stored = try db.asks.row(key)
  ask = try stored.read(private_rows.read_as(stored.owner))
  if (ask.moved_from.first() else stored.owner) == company_id { ask.asked_at } else { none }
}

pub fn me_tells_nothing(db: State, other: State, user: User) -> Bool fails nothing {
  proved require look_alike(db, other, user)
  claim result

  reply(() => account.me(user, db)) == reply(() => account.me(user, other))
}

pub fn lists_tell_nothing(db: State, other: State, user: User, now: Now) -> Bool fails nothing {
  proved require look_alike(db, other, user)
  claim result

  proof all_views_agree(db, other, user)
  reply(() => requests.ours(user, db, now)) == reply(() => requests.ours(user, other, now))
    and reply(() => requests.board(user, db, now)) == reply(() => requests.board(user, other, now))
}

pub fn details_tells_nothing(db: State, other: State, user: User, now: Now, id: Text) -> Bool
    fails nothing {
  proved require look_alike(db, other, user)
  claim result

  proof one_view_agrees(db, other, user, id)
  proof descriptions_agree(db, other, user, id)
  reply(() => requests.details(user, db, now, id))
    == reply(() => requests.details(user, other, now, id))
}

// A write could also copy a secret into the user's own ask, to be read later. So these compare what
// it leaves there too.
spec fn have_same_own_asks(db: State, other: State, user: User) -> Bool {
  if db.placements.row(user.id) is some(company_id) { have_same_asks(db, other, company_id) }
}

pub fn submit_tells_nothing(
  edit db: State,
  edit other: State,
  edit tx: Tx,
  edit same_tx: Tx,
  user: User,
  title: NewTitle,
  reason: NewReason,
) -> ProofOnly<Bool> fails nothing {
  proved require look_alike(db, other, user) and identical(tx, same_tx)
  claim result

  proof paces_agree(db, other, user, tx.now)
  answer = reply(() => asking.submit(user, edit db, edit tx, title, reason))
  other_answer = reply(() => asking.submit(user, edit other, edit same_tx, title, reason))
  proof_only(answer == other_answer and have_same_own_asks(db, other, user))
}

pub fn second_tells_nothing(
  edit db: State,
  edit other: State,
  edit tx: Tx,
  edit same_tx: Tx,
  user: User,
  seen: Seen<Subject>,
  reason: NewReason,
) -> ProofOnly<Bool> fails nothing {
  proved require look_alike(db, other, user) and identical(tx, same_tx)
  claim result

  proof one_view_agrees(db, other, user, seen.value.id)
  proof paces_agree(db, other, user, tx.now)
  answer = reply(() => asking.second(user, edit db, edit tx, seen, reason))
  other_answer = reply(() => asking.second(user, edit other, edit same_tx, seen, reason))
  prove answer == other_answer
  proof_only(answer == other_answer and have_same_own_asks(db, other, user))
}

pub fn reword_tells_nothing(
  edit db: State,
  edit other: State,
  user: User,
  request_id: Text,
  id: Text,
  change: Edit<Reason>,
) -> ProofOnly<Bool> fails nothing {
  proved require look_alike(db, other, user)
  claim result

  answer = reply(() => asking.reword(user, edit db, request_id, id, change))
  other_answer = reply(() => asking.reword(user, edit other, request_id, id, change))
  proof_only(answer == other_answer and have_same_own_asks(db, other, user))
}

// ## Mail

// A customer's mail is worded from an Update alone. The request's page opens for them at that
// moment, and has all of it.
pub fn mail_tells_nothing_more(db: State, member: Member, user: User, now: Now, id: Text) -> Bool
    fails nothing {
  proved require user.id == member.id and user.role == member.role
  claim result

  :send(_, update) = news.plan_for(db, member, id, now) else return true
  :answered(page) = reply(() => requests.details(user, db, now, update.id)) else return false
  page.summary.id == update.id
    and page.summary.title == update.notice.title
    and page.summary.standing == update.standing
    and page.decisions.first()?.message == update.notice.message
}

// Reading their switch and turning it depend on nothing else that's saved.
pub fn switch_tells_nothing(
  edit db: State,
  edit other: State,
  edit tx: Tx,
  edit same_tx: Tx,
  user: User,
  is_wanted: Bool,
) -> Bool fails nothing {
  proved require other.muted.row(user.id) == db.muted.row(user.id) and identical(tx, same_tx)
  claim result

  agreed = reply(() => account.wants_mail(user, db)) == reply(() => account.wants_mail(user, other))
  answer = reply(() => account.set_wants_mail(user, edit db, edit tx, is_wanted))
  other_answer = reply(() => account.set_wants_mail(user, edit other, edit same_tx, is_wanted))
  agreed and answer == other_answer and db.muted.has(user.id) == other.muted.has(user.id)
}

// ## Examples of states that look alike

// If `look_alike` asked for too much, the proofs above would say little. So these show that it
// doesn't. Here two other companies trade all their asks, and rewrite them in any way. They may be
// the same company. An ask that was moved to them from the user's keeps its time.
pub proof fn other_asks_are_free(db: State, other: State, user: User, birch: Text, cove: Text) {
  require identical(other, State { ..db, asks: other.asks })
  require db.placements.row(user.id) != birch, db.placements.row(user.id) != cove
  require every key: (Text, Text) {
    if db.asks.row(key)?.owner is some(owner) and (owner == birch or owner == cove) {
      other.asks.row(key)?.owner == traded(owner, birch, cove)
    } else {
      other.asks.row(key) == db.asks.row(key)
    }
  }

  require if db.placements.row(user.id) is some(ours) { have_same_times(db, other, ours) }

  claim look_alike(db, other, user)

  trading_keeps_counts(db, other, birch, cove)
}

spec fn traded(id: Text, one: Text, another: Text) -> Text {
  if id == one { another } else if id == another { one } else { id }
}

// An ask that was moved to the user's company may have come from any other, by way of any more.
pub fn origins_are_free(
  edit db: State,
  user: User,
  key: (Text, Text),
  ours: Text,
  ask: Ask,
  moved_from: List<Text>,
) -> ProofOnly<Bool> {
  proved require db.placements.row(user.id) == ours and db.asks.row(key) == Private(ours, ask)
  proved require (ask.moved_from.first() else ours) != ours, (moved_from.first() else ours) != ours
  claim result

  db.asks.put(key, Private(ours, Ask { ..ask, moved_from }))
  proof trading_keeps_counts(old db, db, ours, ours)
  proof_only(look_alike(old db, db, user))
}

// Anyone else may have any name and any company, unless they've asked for the user's.
pub fn other_people_are_free(
  edit db: State,
  user: User,
  id: Text,
  name: UserName,
  company_id: Text,
) -> ProofOnly<Bool> {
  proved require id != user.id
  proved require every key: (Text, Text) {
    if db.placements.row(user.id) is some(ours) and db.asks.row(key) is some(stored) {
      stored.read(private_rows.read_as(ours))?.author_id != id
    }
  }

  claim result

  db.names.put(id, name)
  db.placements.put(id, company_id)
  proof_only(look_alike(old db, db, user))
}
