// Mailing managers each morning, if there's something new on the desk. Mail gets forwarded, so
// nothing here opens a private row.
import json { Json }
import time
import zone { Zone }
import server/jobs
import server/members { Member }
import server/saved_state { Tx }
import ./cases
import ./desk
import ./letters { DueItem, Report }
import ./mail_settings { Mailer }
import ./mailing
import ./records { Request }
import ./roles { Role }
import ./standing { standing_of }
import ./state { database, State }

// ## What a morning finds

// `earlier_id` is that of the newest request as of the previous morning.
pub data Morning { at: Moment, earlier_id: Text }

Morning is Json { is_saved = true }

// Returns what has earned another hearing, in the desk's order.
fn due_requests(db: State, now: Moment) -> List<(Text, Request)> {
  claim every (id, request) in result {
    db.requests.row(id) == request and desk.has_earned_hearing(db, id, now)
  }

  claim every id: Text {
    if desk.has_earned_hearing(db, id, now) {
      any due in result { due.0 == id }
    }
  }

  db.requests.all().to_list().filter(((id, request)) => {
    request.decisions.last()?.outcome is some(:postponed(_))
      and standing_of(request, time.date(now), cases.company_count(db, id)).status is :due
  })
}

// Describes the desk as it is now. Returns none if nothing on it was new that morning.
pub fn report_on(db: State, morning: Morning, now: Moment) -> Report? {
  // It lists just what has earned a hearing, and its only words are public titles.
  claim if result is some(report) {
    every item in report.due {
      desk.has_earned_hearing(db, item.id, now)
        and db.requests.row(item.id)?.public_title() == item.title
    }
  }

  claim if result is some(report) {
    every id: Text {
      if desk.has_earned_hearing(db, id, now) {
        any item in report.due { item.id == id }
      }
    }
  }

  due = due_requests(db, now).map(((id, request)) => DueItem {
    id,
    title: request.public_title() else panic("a postponement has a public title"),
    is_new: db.found_due.get((id, request.decisions.size - 1)) == morning.at,
  })

  unheard = db.requests.all().to_list().filter(((_, request)) => request.decisions.is_empty())

  // Ids sort in the order that they were made.
  has_news = due.any(it => it.is_new) or unheard.any(((id, _)) => id > morning.earlier_id)
  if has_news { Report { due, unheard_count: unheard.size } } else { none }
}

fn gets_reports(db: State, member: Member) -> Bool {
  member.role >= Role.manager.rank() and mailing.may_be_mailed(db, member)
}

// ## The queue

data QueuedReport { manager_id: Text, morning: Morning }

QueuedReport is Json { is_saved = true }

data MorningMails {}

MorningMails is jobs.Queue {
  name = "mornings"
  Value = QueuedReport
}

// Looks at the desk at 08:00 UTC each day, until the server stops.
pub fn queue_daily() {
  jobs.daily(database, "morning", Zone.new_utc(), queue, hour: 8)
}

fn queue(edit db: State, edit tx: Tx) {
  morning = Morning { at: tx.now, earlier_id: copy db.newest_request_seen }
  db.newest_request_seen = db.requests.all().reversed().limit(1).keys().first() else ""
  for (id, request) in due_requests(db, tx.now) {
    key = (id, request.decisions.size - 1)
    if not db.found_due.has(key) { db.found_due.insert(key, tx.now) }
  }

  if report_on(db, morning, tx.now) is none { return }
  for member in tx.members.list().items.filter(member => gets_reports(db, member)) {
    MorningMails {}.add(edit tx, member.id, QueuedReport { manager_id: member.id, morning })
  }
}

// Sends what's queued until the server stops. If the settings are wrong, it all stays queued.
pub fn send_queued() {
  (mailer, site_url) = mail_settings.read() catch _ { return }
  MorningMails {}.run_calls(
    database,
    :one_peer,
    job => try_to_send(mailer, site_url, job),
    options: mailing.queue_options,
  )
}

fn try_to_send(mailer: Mailer, site_url: Href, job: jobs.Job<QueuedReport>) {
  if mailing.has_expired(job) { return }
  to = address_of(job.value.manager_id) else return
  report = report_on(database.state(), job.value.morning, Clock.now()) else return
  letter = letters.to_manager(report, site_url)
  mailing.send(mailer, to, letter, () => address_of(job.value.manager_id) == to)
}

// Returns none if they no longer get these mails.
fn address_of(manager_id: Str) -> Text? {
  member = try database.members().get(manager_id)
  if gets_reports(database.state(), member) { member.name } else { none }
}
