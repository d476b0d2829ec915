// The helpers that the tests share. A scene begins with `play`, from main.tests.
//
// `Server.FILE.NAME(…)` makes the call that the page would. A client's `send` sends it and returns
// the result, or fails as it would on the page. `post_call` returns the whole reply. A helper whose
// name ends in -ing, such as `seconding`, only makes such a call, for a scene to send as it likes.
import calls { Edit, Seen }
import test_tabs { BrowserTab }
import time
import server/private_rows { Private }
import server/scenarios {
  Call, Checkpoint, OutgoingCall, Reply, TestClient, anonymous, as_user, becomes_true, checkpoint,
  last_as_reply, wait,
}
import ../share/conditions { CompanyTarget, Condition }
import ./account
import ./asking { Subject }
import ./cases
import ./companies { CompanyDetails, ListedCompany }
import ./deciding { NewNotice, Revision }
import ./desk
import ./hearing
import ./moving
import ./people { Person }
import ./records { Decision, News, Notice, Outcome, Request }
import ./reset
import ./roles { Role }
import ./standing { Standing }
import ./state { State, managers }

// ## People

// In a scene, "ann" is ann@example.com, and "ann@acme" is ann@acme.example.
pub fn email_of(name: Str) -> Text {
  if name.has('@') { "{name}.example" } else { "{name}@example.com" }
}

// The settings in `play` add an admin, who is `signed_in("admin")`.
pub fn signed_in(name: Str) -> TestClient {
  signing_in = Server.account.sign_in(email_of(name), "a-password")
  as_user(name).with_login(anonymous().post_call(signing_in))
}

pub fn joined(name: Str) -> TestClient {
  since = checkpoint()
  _ = post_join(name, none)
  as_user(name).with_login(post_join(name, mailed_code(name, since)))
}

pub fn post_join(name: Str, code: Text?) -> Reply {
  anonymous().post_call(Server.account.join(name.cut('@').0, email_of(name), "a-password", code))
}

// Returns the code in the newest mail to them, which starts with that or with a link that ends in
// it.
pub fn mailed_code(name: Str, since: Checkpoint) -> Text {
  to_them: Text = "MAIL {email_of(name).lower_ascii()}"
  expect becomes_true(20s, () => not since.outgoing_calls(to_them).is_empty())
  line = copy last_as_reply(since.outgoing_calls(to_them)).body.lines()[0]
  Text(line.cut('#').1 else line)
}

// Has someone such as "ann@acme" join, after adding their company if it's new.
pub fn customer(name: Str) -> TestClient {
  company = name.cut('@').1 else panic("the name has to say where they work")
  if company_named(company) is none { _ = add_company(company, "{company}.example") }
  joined(name)
}

// Returns someone whom the admin has invited, and their account's id.
pub fn invited(name: Str, role: Role = :customer) -> (TestClient, Text) {
  (admin, since) = (signed_in("admin"), checkpoint())
  admin.send(Server.people.invite(role, name, email_of(name)))
  anonymous().send(Server.reset.set_password(mailed_code(name, since), "a-password"))
  (signed_in(name), person_named(name).id)
}

pub fn person_named(name: Str) -> Person {
  everyone = signed_in("admin").send(Server.people.list())
  everyone.first_where(person => person.email == email_of(name)) else panic("not listed")
}

// Places someone in a company that's already listed.
pub fn place(name: Str, company: Str) {
  company_id = company_named(company)?.id else panic("not listed")
  signed_in("admin").send(Server.people.place(Seen.of(person_named(name)), company_id))
}

pub fn zoe_at_birch() -> TestClient {
  (zoe, _) = (joined("zoe"), customer("bea@birch"))
  place("zoe", "birch")
  zoe
}

pub fn join_by_form(tab: BrowserTab, name: Str) {
  tab.click("Create an account")
  tab.type("Email", email_of(name))
  tab.type("Name", name)
  tab.type("Password", "a-password")
  since = checkpoint()
  tab.click("Join")
  tab.type("Code", mailed_code(name, since))
  tab.click("Join")
}

pub fn sign_in_by_form(tab: BrowserTab, name: Str, password: Str) {
  tab.type("Email", email_of(name))
  tab.type("Password", password)
  tab.click("Sign in")
}

// ## Companies

// Adds a company whose people have addresses at `domain`, and returns its id.
pub fn add_company(name: Str, domain: Text? = none) -> Text {
  signed_in("admin").send(Server.companies.add(CompanyDetails { name, domain }))
}

pub fn company_named(name: Str) -> ListedCompany? {
  signed_in("admin").send(Server.companies.list()).first_where(it => it.details.name == name)
}

pub fn rename(old_name: Str, name: Str) {
  company = company_named(old_name) else panic("not listed")
  change = Edit.of(company.details, CompanyDetails { ..company.details, name })
  _ = signed_in("admin").send(Server.companies.update(company.id, change))
}

// ## Asking

// Asks for something new, and returns the request's id.
pub fn ask_for(asker: TestClient, title: Str, reason: Str = "It would save us time.") -> Text {
  asker.send(Server.asking.submit(title, reason))
}

pub fn seconding(id: Str, title: Str = "Export", reason: Str = "Us too.") -> calls.ExportCall<()> {
  Server.asking.second(Seen.of(Subject { id, title }), reason)
}

// ## Deciding and moving

pub fn as_seen(manager: TestClient, id: Str) -> Seen<Revision> {
  Seen.of(entry(manager, id).revision)
}

pub fn standing(manager: TestClient, id: Str) -> Standing { entry(manager, id).standing }

fn entry(manager: TestClient, id: Str) -> desk.Entry { manager.send(Server.hearing.open(id)).entry }

pub fn postpone_until(
  manager: TestClient,
  id: Str,
  condition: Condition,
  title: Str = "Export",
  message: Str = "",
  reasoning: Str = "Too costly",
) {
  manager.send(postponing(as_seen(manager, id), condition, title, message, reasoning))
}

pub fn postponing(
  seen: Seen<Revision>,
  condition: Condition,
  title: Str = "Export",
  message: Str = "",
  reasoning: Str = "Too costly",
) -> calls.ExportCall<()> {
  Server.deciding.postpone(seen, NewNotice { title, message }, condition, reasoning)
}

// Asks for something new, has the admin postpone it under the same title, and returns its id.
pub fn ask_and_postpone(asker: TestClient, title: Str, companies: CompanyTarget = 9) -> Text {
  id = ask_for(asker, title)
  postpone_until(signed_in("admin"), id, Condition { companies }, title)
  id
}

pub fn accept_as(manager: TestClient, id: Str, title: Str, message: Str = "") {
  manager.send(accepting(as_seen(manager, id), title, message))
}

pub fn accepting(
  seen: Seen<Revision>,
  title: Str = "Export",
  message: Str = "",
  reasoning: Str = "Worth it",
) -> calls.ExportCall<()> {
  Server.deciding.accept(seen, NewNotice { title, message }, reasoning)
}

pub fn join_to(manager: TestClient, id: Str, target_id: Str) {
  manager.send(Server.deciding.join(as_seen(manager, id), as_seen(manager, target_id), "The same"))
}

// Returns the call that moves the oldest of someone's asks for a request.
pub fn moving(
  id: Str,
  author: Str = "zoe",
  reasoning: Str = "Placed by mistake",
) -> calls.ExportCall<()> {
  asks = signed_in("admin").send(Server.hearing.open(id)).voices.flat_map(it => it.asks)
  ask = asks.filter(it => it.author == author).min_by(it => it.asked_at) else panic("they asked")
  Server.moving.move_ask(Seen.of(ask.whereabouts), reasoning)
}

// ## Text that a parameter's type refuses

// Sends a call with the text in place of HERE, and returns the status and any refusal.
pub fn answer_with(call: Call, text: Str) -> (Int, Text) {
  reply = Call { ..call, body: call.body.replace("HERE", text) }.send()
  (reply.status(), if reply.status() == 200 { "" } else { reply.text_at("message") })
}

// ## Time and mail

// A scene starts on March 1, just after 09:00 UTC.
pub fn march(day: Int) -> time.Date { time.Date.of(2027, 3, day) else panic("March has that day") }

pub fn wait_until(hour: Int, minute: Int, day: Int = 1) {
  left = march(day).start_of_day() + 1h * hour + 1m * minute - Moment.from_ms(checkpoint().at)
  expect left >= 0s
  wait(left)
}

// Lists the mail to "ann@acme" and her like, as in "10:15 ann Accepted: Export".
pub fn customer_mail(since: Checkpoint) -> List<Text> {
  since.outgoing_calls("MAIL")
    .filter(call => call.header("to").ends_with(".example"))
    .map(call => "{time_of(call)} {call.header("to").cut('@').0} {call.header("subject")}")
    .sorted()
}

pub fn time_of(call: OutgoingCall) -> Text {
  Text(call.header("date").words().list()[4].first_bytes(5))
}

pub fn only_mail_to(name: Str, since: Checkpoint) -> OutgoingCall {
  calls = since.outgoing_calls("MAIL {email_of(name)}")
  expect calls.size == 1
  calls[0]
}

// ## Saving rows with no server

pub fn by_mia(outcome: Outcome) -> Decision {
  notice = if outcome is :joined(_) { none } else { some(Notice { title: "Export", message: "" }) }
  Decision { outcome, notice, manager_id: "mia", decided_at: Moment.epoch(), company_count: 2 }
}

pub fn decide(edit db: State, id: Str, decision: Decision) {
  var request = db.requests.get(id) else panic("it's in the sample")
  db.reasonings.put((id, request.decisions.size), Private(managers, "Too costly"))
  request.decisions.push(decision)
  put_request(edit db, id, request)
}

// This saves the news too, so that a test breaks only the rule that it's about.
pub fn put_request(edit db: State, id: Str, request: Request) {
  db.requests.put(id, request)
  for filed in cases.asks_under(db, id) {
    ask = filed.row.read(private_rows.read_as(filed.row.owner)) else panic("it's their row")
    db.news.put((ask.author_id, filed.request_id, filed.id), News { decided_at: Moment.epoch() })
  }
}
