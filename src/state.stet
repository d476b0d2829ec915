// What the server saves, and the rules that it follows. Rows are held in memory, and each change is
// synced to a log on disk before the reply is sent.
import time
import unicode
import server/members
import server/private_rows { Private }
import server/saved_state
import server/store
import ../share/news_delay { news_delay }
import ./joins
import ./records { Ask, Company, Move, News, NewsKey, Reason, Request, UserName }
import ./roles { Role }
import ./rules
import ./cases

// A private row can only be opened through access.stet.
pub type State {
  pub names: store.Table<Text, UserName> = store.Table(),  // by user id

  // By id. Each company owns its own row.
  pub companies: store.Table<Text, Private<Company>, store.InMemory, CompanyIndexes> =
    store.Table(),

  // The id of each customer's company, by user id.
  pub placements: store.Table<Text, Text> = store.Table(),

  // By id. Nothing in these rows says who asked.
  pub requests: store.Table<Text, Request, store.InMemory, RequestIndexes> = store.Table(),

  // By the request's id and their own. Each is owned by the company that it counts for.
  pub asks: store.Table<(Text, Text), Private<Ask>, store.InMemory, AskIndexes> = store.Table(),

  // By the request's id and the decision's position. No company owns these.
  pub reasonings: store.Table<(Text, Int), Private<Reason>> = store.Table(),

  // The decisions that took a duplicate away from a request. The key has that request's id, the
  // duplicate's, and the position of the duplicate's decision.
  pub departures: store.Table<(Text, Text, Int), ()> = store.Table(),

  // A move is saved for each request that its ask counted toward. The key has that request's id,
  // the ask's, and how many moves of the ask came before. No company owns these.
  pub moves: store.Table<(Text, Text, Int), Private<Move>> = store.Table(),

  pub news: store.Table<NewsKey, News, store.InMemory, NewsIndexes> = store.Table(),

  // When a morning first found each postponement due, by its request's id and its position.
  pub found_due: store.Table<(Text, Int), Moment> = store.Table(),

  // The id of the newest request as of the last morning.
  pub newest_request_seen: Text = "",

  // The ids of the people who have turned off their mail about requests.
  pub muted: store.Table<Text, ()> = store.Table(),
}

pub State is store.Tables

// The owner of the rows that only managers may read. It isn't any company's id.
pub const managers = "managers"

pub data CompanyIndexes { name: store.Index<Text>, domain: store.Index<Text> }

pub CompanyIndexes is store.Indexes<Text, Private<Company>> {
  fn add_keys(edit self, _id: Text, stored: Private<Company>) {
    company = stored.read_for_index(@name)
    @name.add_unique(unicode.name_key(company.name))
    if company.domain is some(domain) { @domain.add_unique(domain) }
  }
}

pub type Requests = store.Table<Text, Request, store.InMemory, RequestIndexes>

pub data RequestIndexes { joined_to: store.Index<Text> }

pub RequestIndexes is store.Indexes<Text, Request> {
  fn add_keys(edit self, _id: Text, request: Request) {
    if request.joined_to() is some(target_id) { @joined_to.add(target_id) }
  }
}

pub data AskIndexes { company_and_day: store.Index<(Text, time.Date)> }

pub AskIndexes is store.Indexes<(Text, Text), Private<Ask>> {
  fn add_keys(edit self, _key: (Text, Text), stored: Private<Ask>) {
    ask = stored.read_for_index(@company_and_day)
    @company_and_day.add((ask.moved_from.first() else stored.owner, time.date(ask.asked_at)))
  }
}

pub data NewsIndexes { due: store.Due }

pub NewsIndexes is store.Indexes<NewsKey, News> {
  fn add_keys(edit self, _key: NewsKey, news: News) {
    if not news.is_queued { @due.add(news.decided_at + news_delay) }
  }
}

// Counts a company's new requests and voices together, wherever they've since been moved.
pub fn State.asks_today(self, company_id: Text, now: Moment) -> Int {
  @asks.count_by(it => it.company_and_day, (company_id, time.date(now)))
}

pub fn State.name_of(self, user_id: Str) -> Text { @names.get(user_id) else "" }

// Returns the id of the company that has this email domain.
pub fn State.company_at(self, domain: Str) -> Text? { @companies.find(it => it.domain, domain)?.0 }

// Returns the id of the company that an account's email address puts it in. An address that hasn't
// been confirmed may be someone else's.
pub fn State.company_by_email(self, accounts: members.Members, user_id: Str) -> Text? {
  account = try accounts.get(user_id)
  if account.unconfirmed { return none }
  @company_at((try account.name.cut_last('@').1).lower_ascii())
}

pub const database = saved_state.Database<State>.new()

// Users sign in with an email address that they've shown is theirs. Their session is in a cookie.
pub const store_options: saved_state.Options = saved_state.Options {
  members: members.Options {
    token_transport: :cookie,
    names: :confirmed_emails,
    // So that an admin who leaves can be removed by another. Any admin can then demote or disable
    // the rest.
    top_role: Role.admin.rank(),
  },
}

pub State is saved_state.Stored {
  keeps_members = true
  keeps_jobs = true
  staff_role = Role.manager.rank()  // The lowest rank for an export that takes `Staff`.

  // This runs after every change, whichever mutation, job or sign-up made it. If a rule is broken,
  // nothing is saved.
  fn rules(before: State, after: State, edit tx: saved_state.Tx) {
    // A new table won't compile until it's listed here, so that its rules aren't forgotten.
    State {
      names: _,
      companies: _,
      placements: _,
      muted: _,
      asks: _,
      requests: _,
      reasonings: _,
      departures: _,
      moves: _,
      news: _,
      found_due: _,
      newest_request_seen: _,
    } = after

    rules.about_people(before, after, edit tx)
    rules.about_asks(before, after, edit tx)
    rules.about_moves(before, after, edit tx)
    rules.about_decisions(before, after, edit tx)
    rules.about_joins(before, after, edit tx)
    rules.about_news(before, after, edit tx)

    // These two are only proved, and never run. The `if` leaves out the changes in state.tests,
    // which break rules on purpose. None of the server's own changes skips its proof.
    if not tx.skips_proof {
      // No count falls without a decision or a move, so nothing else takes a request off the desk.
      proof cases.only_a_decision_loses_a_company(before, after)
      proved require if cases.have_same_decisions(before, after)
          and cases.have_same_moves(before, after) {
        cases.loses_no_company(before, after)
      }

      // No change takes a customer from a published request back to "Not yet heard".
      proof joins.only_changed_rows_can_lose_a_published_lead(before.requests, after.requests)
      proved require joins.keep_published_leads(before.requests, after.requests)
    }
  }

  // These are true of all the rows, so a start also tests those that another release saved.
  fn invariants(before: State, after: State, edit checks: saved_state.Checks) {
    // A start comes from an empty State. After that, the rule about each new join is enough.
    joins_end = before.requests.size() > 0 or joins.all_have_leads(after.requests)
    checks.guard_rule("joins never go round in a circle", joins_end)

    // `stet prove` calls these steps empty, but the proof about a start fails without them.
    prove if checks.have_passed() { joins_end }
    prove if before.requests.size() == 0 and checks.have_passed() { after.is_valid() }
    proof joins.only_changed_rows_can_close_a_circle(before.requests, after.requests)
    proved require if before.is_valid() and checks.have_passed() { after.is_valid() }
  }
}

pub spec fn State.is_valid(self) -> Bool { joins.form_no_circle(@requests) }

pub proof fn new_state_is_valid() { claim State {}.is_valid() }
