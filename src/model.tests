// A plain model of the whole app. Generated histories are played against it and the real server, to
// compare what the manager and each customer are shown and mailed.
import calls { Seen }
import server/scenarios { TestClient, checkpoint, wait }
import ../share/conditions { Condition }
import ../share/status { Status }
import ./account
import ./desk
import ./hearing
import ./helpers {
  accept_as, add_company, ask_for, email_of, join_to, joined, march, person_named, place,
  postpone_until, seconding, signed_in, wait_until,
}
import ./main { play }
import ./moving
import ./people
import ./requests
import ./standing { Standing }

// ## The model

const company_names: List<Text> = ["acme", "birch", "cove", "dune"]
const names: List<Text> = ["ann@acme", "al@acme", "bo@birch", "cy@cove"]
const first_employers: List<Int> = [0, 0, 1, 2]

// The person who made each of the requests.
const askers = [0, 1, 2, 2, 3]

type Position = Int where 0 <= it < 5
type Person = Int where 0 <= it < 4
type Company = Int where 0 <= it < 4
type Turn = Int where 0 <= it < 8
type Few = Int where 1 <= it <= 2

type Step =
  | join(Position, Position)
  | accept(Position)
  | wait_for_companies(Position, Few)
  | wait_for_days(Position, Few)
  | next_day
  | add_voice(Person, Position)
  | place(Person, Company)
  | place_and_move(Turn, Company)

type Fate = undecided | accepted | duplicate_of(Int) | until_companies(Int) | until_day(Int)

// `titled_after` is the request whose public title it was added under, or was given by a move.
// `news_at` is the minute of the latest decision that its author hasn't been mailed about.
data Ask {
  request: Int,
  person: Int,
  company: Int,
  reason: Text,
  titled_after: Int? = none,
  news_at: Int? = none,
}

data Move { request: Int, summary: Text }

data Departure { from: Int, duplicate: Int }

data Model {
  fates: List<Fate> = List.filled(5, Fate.undecided),
  is_published: List<Bool> = List.filled(5, false),
  public_titles: List<Text> = List.filled(5, ""),
  reasonings: List<Text> = List.filled(5, ""),
  employers: List<Int> = first_employers,
  asks: List<Ask> = [],
  departures: List<Departure> = [],
  moves: List<Move> = [],
  day: Int = 1,
  minute: Int = 0,
  is_muted: List<Bool> = List.filled(4, false),
  was_found_due: List<Bool> = List.filled(5, false),
}

data Progress { status: Status, company_count: Int, condition: Condition? }

fn Model.lead_of(self, request: Int) -> Int {
  if @fates[request] is :duplicate_of(other) { @lead_of(other) } else { request }
}

fn Model.counts_toward(self, request: Int, other: Int) -> Bool {
  request == other or (@fates[request] is :duplicate_of(next) and @counts_toward(next, other))
}

fn Model.counts_toward_published(self, request: Int) -> Bool {
  [0, 1, 2, 3, 4].any(other => @is_published[other] and @counts_toward(request, other))
}

fn Model.decide(edit self, request: Int, fate: Fate) {
  earlier = copy self
  @fates[request] = fate
  @was_found_due[request] = false
  for edit ask in @asks {
    if earlier.counts_toward(ask.request, request) { ask.news_at = @minute }
  }

  for from in 0..askers.size {
    if earlier.counts_toward(request, from) and not @counts_toward(request, from) {
      @departures.push(Departure { from, duplicate: request })
    }
  }
}

fn Model.publish(edit self, request: Int, title: Str) {
  @is_published[request] = true
  @public_titles[request] = title
}

fn first_title(request: Int) -> Text { "Wish {request}" }

fn Model.title_of(self, ask: Ask) -> Text {
  lender = ask.titled_after else return first_title(ask.request)
  @public_titles[if @is_published[ask.request] { ask.request } else { lender }]
}

fn Model.titles_of(self, asks: [Ask]) -> List<Text> {
  Set.of(asks.map(ask => @title_of(ask))).into_list()
}

fn Model.leads(self) -> List<Int> {
  [0, 1, 2, 3, 4].filter(request => @lead_of(request) == request)
}

fn Model.asks_for(self, lead: Int) -> List<Ask> {
  @asks.filter(ask => @lead_of(ask.request) == lead)
}

fn Model.company_count(self, lead: Int) -> Int {
  var has_asked = [false; 4]
  for ask in @asks_for(lead) { has_asked[ask.company] = true }
  has_asked.count(it => it)
}

fn Model.progress(self, lead: Int) -> Progress {
  company_count = @company_count(lead)
  (is_met, condition) = match @fates[lead] {
    :until_companies(count) => (company_count >= count, Condition { companies: count })
    :until_day(day) => (@day >= day, Condition { date: march(day) })
    :accepted => return Progress { status: :accepted, company_count, condition: none }
    else => return Progress { status: :undecided, company_count, condition: none }
  }

  Progress { status: if is_met { :due } else { :postponed }, company_count, condition }
}

fn Model.own_asks(self, person: Int, lead: Int) -> List<Ask> {
  @asks_for(lead).filter(ask => ask.company == @employers[person])
}

fn Model.may_see(self, person: Int, lead: Int) -> Bool {
  @is_published[lead] or not @own_asks(person, lead).is_empty()
}

// Until a request is published, a company only knows it as the one that it asked for.
fn Model.request_seen_by(self, person: Int, lead: Int) -> Int {
  if @is_published[lead] { lead } else { @own_asks(person, lead)[0].request }
}

fn Model.title_seen_by(self, person: Int, lead: Int) -> Text {
  if @is_published[lead] { return @public_titles[lead] }
  @own_asks(person, lead).first().map(ask => @title_of(ask)) else first_title(lead)
}

fn Model.may_add_voice(self, person: Int, lead: Int) -> Bool {
  @may_see(person, lead) and @own_asks(person, lead).all(ask => ask.person != person)
}

// Returns the request whose public title an ask would take if it were moved.
fn Model.lender_for(self, ask: Ask) -> Int? {
  if @is_published[ask.request] { return ask.request }
  if @is_published[@lead_of(ask.request)] { @lead_of(ask.request) } else { ask.titled_after }
}

fn Model.may_move(self, ask: Ask) -> Bool {
  @employers[ask.person] != ask.company
    and (askers[ask.request] == ask.person or @lender_for(ask) is not none)
}

fn Model.move(edit self, at: Int, reasoning: Str) {
  ask = copy @asks[at]
  company = @employers[ask.person]
  summary: Text = "{company_names[ask.company]} to {company_names[company]}: {reasoning}"
  for request in 0..askers.size {
    if @counts_toward(ask.request, request) { @moves.push(Move { request, summary }) }
  }

  @asks[at].company = company
  wrote_its_title = askers[ask.request] == ask.person and ask.titled_after is none
  if not wrote_its_title { @asks[at].titled_after = @lender_for(ask) }
}

// Lets time pass, and returns the person and the request of each mail that goes meanwhile.
fn Model.pass(edit self, minutes: Int) -> List<(Int, Int)> {
  @minute += minutes
  var mailed = List<(Int, Int)>()
  earlier = copy self
  for person in 0..names.size {
    for lead in earlier.leads() {
      news = earlier.asks_for(lead).filter(it => it.person == person and it.news_at is not none)
      if news.any(it => it.news_at is some(at) and at + 15 > @minute) { continue }
      still_counts = news.any(it => it.company == @employers[person])
      if still_counts and @is_published[lead] and not @is_muted[person] {
        mailed.push((person, lead))
      }

      for edit ask in @asks {
        if ask.person == person and earlier.lead_of(ask.request) == lead { ask.news_at = none }
      }
    }
  }

  mailed
}

// ## Playing a history

data Cast { mia: TestClient, customers: List<TestClient>, company_ids: List<Text>, ids: List<Text> }

// `words` differs at each step, so that one step's reason or title can't pass for another's.
fn take_step(step: Step, edit model: Model, cast: Cast, words: Str) {
  Cast { mia, customers, company_ids, ids } = cast
  match step {
    :join(request, target) => {
      is_allowed = request != target
        and model.lead_of(target) == target
        and model.fates[request] != :duplicate_of(target)
        and (model.is_published[target] or not model.counts_toward_published(request))
      expect is_allowed != (join_to(mia, ids[request], ids[target]) fails _)
      if is_allowed { model.decide(request, :duplicate_of(target)) }
    }
    :accept(request) => {
      model.decide(request, :accepted)
      model.publish(request, words)
      accept_as(mia, ids[request], words)
    }
    :wait_for_companies(request, more) => {
      model.decide(request, :undecided)
      postpone(
        edit model,
        cast,
        request,
        :until_companies(model.company_count(request) + more),
        words,
      )
    }
    :wait_for_days(request, days) =>
      postpone(edit model, cast, request, :until_day(model.day + days), words)
    :next_day => {
      model.day += 1
      wait(24h)
    }
    :add_voice(person, request) => {
      lead = model.lead_of(request)
      is_allowed = model.may_add_voice(person, lead)
      call = seconding(ids[lead], model.title_seen_by(person, lead), words)
      expect is_allowed != (customers[person].send(call) fails _)
      if not is_allowed { return }
      seen = model.request_seen_by(person, lead)
      model.asks.push(Ask {
        request: seen,
        person,
        company: model.employers[person],
        reason: words,
        titled_after: if model.is_published[lead] {
          some(lead)
        } else {
          model.own_asks(person, lead)[0].titled_after
        },
      })
    }
    :place(person, company) => {
      model.employers[person] = company
      mia.send(Server.people.place(Seen.of(person_named(names[person])), company_ids[company]))
    }
    :place_and_move(turn, company) => {
      at = model.asks.size - 1 - turn % model.asks.size
      ask = copy model.asks[at]
      take_step(:place(ask.person, company), edit model, cast, words)
      heard = mia.send(Server.hearing.open(ids[ask.request])).voices.flat_map(it => it.asks)
      shown = heard.first_where(it => it.reason == ask.reason) else panic("an ask is never removed")
      is_allowed = model.may_move(ask)
      expect is_allowed
        != (mia.send(Server.moving.move_ask(Seen.of(shown.whereabouts), words)) fails _)
      if is_allowed { model.move(at, words) }
    }
  }
}

fn postpone(edit model: Model, cast: Cast, request: Int, until: Fate, words: Str) {
  model.decide(request, until)
  model.publish(request, words)
  model.reasonings[request] = words
  condition = model.progress(request).condition else panic("that fate has a condition")
  postpone_until(cast.mia, cast.ids[request], condition, title: words, reasoning: words)
}

fn progress_in(shown: Standing) -> Progress {
  Progress {
    status: shown.status,
    company_count: shown.company_count,
    condition: shown.wait?.condition,
  }
}

fn check_desk(model: Model, cast: Cast) {
  listed = cast.mia.send(Server.desk.list())
  expect listed.map(entry => (entry.id, progress_in(entry.standing)))
    == model.leads().map(lead => (cast.ids[lead], model.progress(lead)))
  expect listed.map(entry => entry.asked_titles)
    == model.leads().map(lead => model.titles_of(model.asks_for(lead)))

  due = model.leads().filter(lead => model.progress(lead).status is :due)
  expect cast.mia.send(Server.desk.queue()).due
      .map(it => (it.entry.id, Text(it.last_ruling.reasoning)))
    == due.map(lead => (cast.ids[lead], model.reasonings[lead]))
}

fn check_record(model: Model, cast: Cast, request: Int) {
  heard = cast.mia.send(Server.hearing.open(cast.ids[request]))
  expect heard.departures.map(it => it.request_id)
    == model.departures.filter(it => it.from == request).map(it => cast.ids[it.duplicate])
  expect heard.moves.map(it => "{it.from} to {it.to}: {it.reasoning}")
    == model.moves.filter(it => it.request == request).map(it => it.summary)
}

fn check_lists(model: Model, cast: Cast, person: Int) {
  client = cast.customers[person]
  ours = model.leads().filter(lead => not model.own_asks(person, lead).is_empty()).reversed()
  expect client.send(Server.requests.ours()).map(it => (it.id, progress_in(it.standing)))
    == ours.map(lead => (cast.ids[lead], model.progress(lead)))

  published = model.leads().filter(lead => model.is_published[lead])
  board = published.sorted_by(lead => -model.company_count(lead))
  listed = client.send(Server.requests.board())
  expect listed.map(it => (it.id, progress_in(it.standing), it.is_ours))
    == board.map(lead => (cast.ids[lead], model.progress(lead), ours.has(lead)))
  expect listed.map(it => (it.title, it.asked_titles))
    == board.map(lead => (model.public_titles[lead], model.titles_of(model.own_asks(person, lead))))
}

fn check_page(model: Model, cast: Cast, person: Int, request: Int) {
  (client, lead) = (cast.customers[person], model.lead_of(request))
  opening = Server.requests.details(cast.ids[request])
  if not model.may_see(person, lead) {
    expect client.send(opening) fails e and e.message == "There's no such request."
    return
  }

  page = client.send(opening)
  expect page.summary.id == cast.ids[lead]
  expect progress_in(page.summary.standing) == model.progress(lead)
  expect page.our_asks.map(ask => ask.reason) == model.own_asks(person, lead).map(it => it.reason)
  expect page.may_second == model.may_add_voice(person, lead)
}

fn set_the_scene(edit model: Model) -> Cast {
  company_ids = company_names.map(name => add_company(name, "{name}.example"))
  customers = names.map(name => joined(name))
  var ids = List<Text>()
  for request, person in askers {
    reason: Text = "Request {request}"
    ids.push(ask_for(customers[person], first_title(request), reason))
    model.asks.push(Ask { request, person, company: first_employers[person], reason })
  }

  Cast { mia: signed_in("admin"), customers, company_ids, ids }
}

// The customers take turns to look after a step, and at the end each of them opens everything.
fn play_history(steps: [Step]) {
  play(() => {
    var model = Model {}
    cast = set_the_scene(edit model)
    for turn, step in steps {
      take_step(step, edit model, cast, "Step {turn}")
      check_desk(model, cast)
      check_lists(model, cast, turn % names.size)
    }

    for request in 0..askers.size { check_record(model, cast, request) }
    for person in 0..names.size {
      check_lists(model, cast, person)
      for request in 0..askers.size { check_page(model, cast, person, request) }
    }
  })
}

test "the desk and the customers' screens agree with a plain model" (steps: [Step; 16])
    with scenarios {
  set_time_limit(5m)
  play_history(steps)
}

test "a voice follows its request through joins, and stays with the company that it was added for"
    with scenarios {
  steps: List<Step> = [
    :wait_for_companies(0, 2),
    :accept(2),
    :add_voice(0, 2),
    :accept(1),
    :join(2, 1),
    :join(1, 0),
    :add_voice(2, 0),  // Bo has already asked, through a duplicate.
    :place(2, 3),
    :add_voice(2, 0),      // He now speaks for Dune, which earns the hearing.
    :wait_for_days(2, 1),  // Birch leaves with its request, so the other is short again.
  ]
  play_history(steps[..each(6..=10)])
}

test "a voice that's added before any title is public leaves with its company's own request"
    with scenarios {
  play_history([:join(0, 2), :join(2, 4), :add_voice(1, 4), :accept(each(0, 2))])
}

test "a duplicate is recorded as leaving just the requests that it no longer counts toward"
    with scenarios {
  leaving: List<Step> = [:accept(2), :join(2, 0), :join(2, 3), :join(1, 3)]
  play_history([:join(2, 1), :join(1, 0), leaving[each(0..leaving.size)], :accept(1)])
}

test "an ask can be moved on, and moved back, through joins and separations" with scenarios {
  steps: List<Step> = [
    :add_voice(1, 0),
    :place_and_move(0, 3),  // This is refused, since Ann wrote the title.
    :wait_for_companies(2, 2),
    :join(0, 2),
    :place_and_move(0, 3),  // Dune now earns it a hearing.
    :join(0, 4),            // This is refused, until that one has been decided.
    :accept(4),
    :join(0, 4),
    :place_and_move(0, 2),
    :place_and_move(0, 0),
  ]
  play_history(steps[..each(2, 5, 6, 9, 10)])
}

// ## Mail

// Someone may flip their switch after the step.
data Event { step: Step, flipped_by: Turn }

fn check_customer_mail(edit model: Model, cast: Cast, minutes: Int) {
  since = checkpoint()
  wait(1m * minutes)
  expected = model.pass(minutes)
  expect since.outgoing_calls("MAIL").size == expected.size
  for (person, lead) in expected {
    calls = since.outgoing_calls("MAIL {email_of(names[person])}")
    mail = calls.first_where(it => it.body.contains("/requests/{cast.ids[lead]}\n"))
      else panic("{names[person]} wasn't mailed about request {lead}")
    Progress { status, company_count, condition } = model.progress(lead)
    word = match status {
      :accepted => "Accepted"
      :due => "Earned a hearing"
      else => "Postponed"
    }

    expect mail.header("subject") == "{word}: {model.public_titles[lead]}"
    if condition?.companies is some(target) {
      expect mail.body.contains("\n{company_count} of {target} companies\n")
    }
  }
}

fn check_morning_mail(edit model: Model, cast: Cast) {
  since = checkpoint()
  model.day += 1
  wait_until(9, 0, day: model.day)
  due = model.leads().filter(lead => model.progress(lead).status is :due)
  unheard = model.fates.count(fate => fate is :undecided)
  has_news = due.any(lead => not model.was_found_due[lead]) or (model.day == 2 and unheard > 0)
  calls = since.outgoing_calls("MAIL")
  expect calls.size == (if has_news { 1 } else { 0 })
  if calls.first() is some(mail) {
    listed = due.map(lead => {
      mark = if model.was_found_due[lead] { "" } else { " (newly due)" }
      "- {model.public_titles[lead]}{mark}\n  https://app.example/desk/{cast.ids[lead]}\n\n"
    })

    expect mail.header("subject") == "On the desk: {due.size} due, {unheard} not yet heard"
    expect mail.body.contains("{listed.join("")}Open the desk")
  }

  for lead in due { model.was_found_due[lead] = true }
}

// Steps are four minutes apart, so the news of one is still waiting during the next three.
test "everyone's mail agrees with a plain model" (events: [Event; 20]) with scenarios {
  set_time_limit(5m)
  play(() => {
    var model = Model {}
    cast = set_the_scene(edit model)
    for turn, event in events[..] + [Event { step: :next_day, flipped_by: 7 }] {
      if event.step is :next_day {
        check_customer_mail(edit model, cast, 16)
        check_morning_mail(edit model, cast)
        continue
      }

      take_step(event.step, edit model, cast, "Step {turn}")
      if event.flipped_by is 1..=3 {
        person = event.flipped_by - 1
        cast.customers[person].send(Server.account.set_wants_mail(model.is_muted[person]))
        model.is_muted[person] = not model.is_muted[person]
      }

      check_customer_mail(edit model, cast, 4)
    }
  })
}
