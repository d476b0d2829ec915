// What the server saves, and the rules that it follows. Rows are held in memory, and each change is
// synced to a log on disk before the reply is sent.
import time
import unicode
import server/members
import server/private_rows { Private }
import server/saved_state
import server/store
import ../share/news_delay { news_delay }
import ./joins
import ./records { Ask, Company, Move, News, NewsKey, Reason, Request, UserName }
import ./roles { Role }
import ./rules
import ./cases

// A private row can only be opened through access.stet.
pub type State {
  pub names: store.Table<Text, UserName> = store.Table(),  // by user id

  // By id. Each company owns its own row.
  pub companies: store.Table<Text, Private<Company>, store.InMemory, CompanyIndexes> =
    store.Table(),

  // The id of each customer's company, by user id.
  pub placements: store.Table<Text, Text> = store.Table(),

  // By id. Nothing in these rows says who asked.
  pub requests: store.Table<Text, Request, store.InMemory, RequestIndexes> = store.Table(),

  // By the request's id and their own. Each is owned by the company that it counts for.
  pub asks: store.Table<(Text, Text), Private<Ask>, store.InMemory, AskIndexes> = store.Table(),

  // By the request's id and the decision's position. No company owns these.
  pub reasonings: store.Table<(Text, Int), Private<Reason>> = store.Table(),

  // The decisions that took a duplicate away from a request. The key has that request's id, the
  // duplicate's, and the position of the duplicate's decision.
  pub departures: store.Table<(Text, Text, Int), ()> = store.Table(),

  // A move is saved for each request that its ask counted toward. The key has that request's id,
  // the ask's, and how many moves of the ask came before. No company owns these.
  pub moves: store.Table<(Text, Text, Int), Private<Move>> = store.Table(),

  pub news: store.Table<NewsKey, News, store.InMemory, NewsIndexes> = store.Table(),

  // When a morning first found each postponement due, by its request's id and its position.
  pub found_due: store.Table<(Text, Int), Moment> = store.Table(),

  // The id of the newest request as of the last morning.
  pub newest_request_seen: Text = "",

  // The ids of the people who have turned off their mail about requests.
  pub muted: store.Table<Text, ()> = store.Table(),
}

pub State is store.Tables

// The owner of the rows that only managers may read. It isn't any company's id.
pub const managers = "managers"

pub data CompanyIndexes { name: store.Index<Text>, domain: store.Index<Text> }

pub CompanyIndexes is store.Indexes<Text, Private<Company>> {
  fn add_keys(edit self, _id: Text, stored: Private<Company>) {
    company = stored.read_for_index(@name)
    @name.add_unique(unicode.name_key(company.name))
    if company.domain is some(domain) { @domain.add_unique(domain) }
  }
}

pub type Requests = store.Table<Text, Request, store.InMemory, RequestIndexes>

pub data RequestIndexes { joined_to: store.Index<Text> }

pub RequestIndexes is store.Indexes<Text, Request> {
  fn add_keys(edit self, _id: Text, request: Request) {
    if request.joined_to() is some(target_id) { @joined_to.add(target_id) }
  }
}

pub data AskIndexes { company_and_day: store.Index<(Text, time.Date)> }

pub AskIndexes is store.Indexes<(Text, Text), Private<Ask>> {
  fn add_keys(edit self, _key: (Text, Text), stored: Private<Ask>) {
    ask = stored.read_for_index(@company_and_day)
    @company_and_day.add((ask.moved_from.first() else stored.owner, time.date(ask.asked_at)))
  }
}

pub data NewsIndexes { due: store.Due }

pub NewsIndexes is store.Indexes<NewsKey, News> {
  fn add_keys(edit self, _key: NewsKey, news: News) {
    if not news.is_queued { @due.add(news.decided_at + news_delay) }
  }
}

// Counts a company's new requests and voices together, wherever they've since been moved.
pub fn State.asks_today(self, company_id: Text, now: Moment) -> Int {
  @asks.count_by(it => it.company_and_day, (company_id, time.date(now)))
}

pub fn State.name_of(self, user_id: Str) -> Text { @names.get(user_id) else "" }

// Returns the id of the company that has this email domain.
pub fn State.company_at(self, domain: Str) -> Text? { @companies.find(it => it.domain, domain)?.0 }

// Returns the id of the company that an account's email address puts it in. An address that hasn't
// been confirmed may be someone else's.
pub fn State.company_by_email(self, accounts: members.Members, user_id: Str) -> Text? {
  account = try accounts.get(user_id)
  if account.unconfirmed { return none }
  @company_at((try account.name.cut_last('@').1).lower_ascii())
}

pub const database = saved_state.Database<State>.new()

// Users sign in with an email address that they've shown is theirs. Their session is in a cookie.
pub const store_options: saved_state.Options = saved_state.Options {
  members: members.Options {
    token_transport: :cookie,
    names: :confirmed_emails,
    // So that an admin who leaves can be removed by another. Any admin can then demote or disable
    // the rest, so say that in your README.
    top_role: Role.admin.rank(),
  },
}

pub State is saved_state.Stored {
  keeps_members = true
  keeps_jobs = true
  staff_role = Role.manager.rank()  // The lowest rank for an export that takes `Staff`.

  // This runs after every change, whichever mutation, job or sign-up made it. If a rule is broken,
  // nothing is saved. Each `proved require` has `stet prove` show that no change breaks its rule.
  fn rules(before: State, after: State, edit tx: saved_state.Tx) {
    State {
      names,
      companies,
      placements,
      muted,
      asks: _,
      requests: _,
      reasonings: _,
      departures: _,
      moves: _,
      news: _,
      found_due: _,
      newest_request_seen: _,
    } = after

    is_manager = tx.role >= Role.manager.rank()

    only_own_name = names.all_changes(before.names, (id, _, _) => is_manager or id == tx.user_id)
    tx.guard_rule("only a manager can set someone else's name", only_own_name)

    only_own_switch = muted.all_changes(before.muted, (id, _, _) => id == tx.user_id)
    kept_switches = tx.keeps_rule("people turn only their own mail off or on", only_own_switch)
    proved require kept_switches

    companies_are_managed = companies.all_changes(
      before.companies,
      (id, _, company) => is_manager and company?.owner == id,
    )
    kept_companies = tx.keeps_rule(
      "only a manager can add or edit a company, and nobody can remove one",
      companies_are_managed,
    )
    proved require kept_companies

    placed_properly = placements.all_changes(before.placements, (id, old_company, company) => {
      is_manager
        or (id == tx.user_id
          and old_company is none
          and company == before.company_by_email(tx.members, id))
    })

    tx.guard_rule("people are placed by a manager, or by their email's domain", placed_properly)

    // The desk shows each request's first ask and its companies' names, so one that was missing
    // would keep every hearing from the managers.
    companies_exist =
      placements.all_new_values(before.placements, id => id, id => companies.has(id))
    kept_places =
      tx.keeps_rule("people are only placed in a company that's listed", companies_exist)
    proved require kept_places

    kept_firsts =
      tx.keeps_rule("a request begins with an ask", rules.requests_begin_with_an_ask(before, after))
    proved require kept_firsts

    kept_asks = tx.keeps_rule(
      "a customer asks for their own company, and an ask is never removed",
      rules.asks_are_for_own_company(before, after, tx),
    )
    proved require kept_asks

    kept_moves = tx.keeps_rule(
      "an ask changes company only by a manager's recorded move to its author's own company",
      rules.moves_are_recorded(before, after, tx),
    )
    proved require kept_moves

    kept_titles = tx.keeps_rule(
      "a moved ask has a title that its author wrote, or else a public one",
      rules.moves_bring_no_other_title(before, after),
    )
    proved require kept_titles

    kept_known = tx.keeps_rule(
      "a voice only goes to a request that's public, or that its company has itself asked for",
      rules.asks_are_for_known_requests(before, after),
    )
    proved require kept_known

    kept_pace = tx.keeps_rule(
      "no company asks more than its share in a day",
      rules.no_company_floods(before, after, tx),
    )
    proved require kept_pace

    kept_words = tx.keeps_rule(
      "people ask in their own name, and reword only their own reason",
      rules.words_are_their_own(before, after, tx),
    )
    proved require kept_words

    kept_record = tx.keeps_rule(
      "a request changes only by a new decision, and the earlier ones stay as they were",
      rules.record_only_grows(before, after),
    )
    proved require kept_record

    kept_signed = tx.keeps_rule(
      "only a manager decides, in their own name and with their reasoning",
      rules.decisions_are_signed(before, after, tx),
    )
    proved require kept_signed

    kept_reasonings = tx.keeps_rule(
      "no reasoning is saved ahead of its decision",
      rules.reasonings_have_decisions(before, after),
    )
    proved require kept_reasonings

    kept_counts = tx.keeps_rule(
      "a decision records how many companies have really asked",
      rules.counts_are_true(before, after),
    )
    proved require kept_counts

    kept_unmet = tx.keeps_rule(
      "a condition isn't already met when it's set",
      rules.conditions_start_unmet(before, after),
    )
    proved require kept_unmet

    kept_joins = tx.keeps_rule(
      "a request is only joined to one that stands by itself",
      rules.joins_lead_somewhere(before, after),
    )
    proved require kept_joins

    kept_answers = tx.keeps_rule(
      "what counts toward an accepted or postponed request is never joined to an undecided one",
      rules.joins_keep_answers(before, after),
    )
    proved require kept_answers

    kept_departures = tx.keeps_rule(
      "a duplicate only stops counting toward a request if that one's record says so, for good",
      rules.departures_are_recorded(before, after),
    )
    proved require kept_departures

    kept_told = tx.keeps_rule(
      "a decision is saved with news for everyone who has asked for its request or a duplicate",
      rules.decisions_are_news(before, after, tx),
    )
    proved require kept_told

    kept_news = tx.keeps_rule(
      "only a decision makes news, and none is removed before it's been queued to be mailed",
      rules.news_is_of_decisions(before, after, tx),
    )
    proved require kept_news

    // No count falls without a decision or a move, so nothing else takes a request off the desk.
    if not tx.skips_proof {
      proof cases.only_a_decision_loses_a_company(before, after)
      proved require if cases.have_same_decisions(before, after)
          and cases.have_same_moves(before, after) {
        cases.loses_no_company(before, after)
      }

      // No change takes a customer from an accepted or postponed request back to "Not yet heard".
      proof joins.only_changed_rows_can_lose_an_answer(before.requests, after.requests)
      proved require joins.loses_no_answer(before.requests, after.requests)
    }
  }

  // These are true of all the rows, so a start also tests those that another release saved.
  fn invariants(before: State, after: State, edit checks: saved_state.Checks) {
    // A start comes from an empty State. After that, the rule about each new join is enough.
    joins_end = before.requests.size() > 0 or joins.all_have_leads(after.requests)
    checks.guard_rule("joins never go round in a circle", joins_end)

    // `stet prove` calls these steps empty, but the proof about a start fails without them.
    prove if checks.have_passed() { joins_end }
    prove if before.requests.size() == 0 and checks.have_passed() { after.is_valid() }
    proof joins.only_changed_rows_can_close_a_circle(before.requests, after.requests)
    proved require if before.is_valid() and checks.have_passed() { after.is_valid() }
  }
}

pub spec fn State.is_valid(self) -> Bool { joins.form_no_circle(@requests) }

pub proof fn new_state_is_valid() { claim State {}.is_valid() }
