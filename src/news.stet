// Mailing customers about decisions. Each ask's news waits, and then gets a job. Whichever of a
// person's jobs for a request goes first sends the one mail, and the rest find nothing left to
// send.
import json { Json }
import time
import server/jobs
import server/members { Member }
import server/saved_state { Tx }
import ../share/news_delay { news_delay }
import ./cases
import ./joins
import ./letters { Update }
import ./mail_settings { Mailer }
import ./mailing
import ./records { News, NewsKey }
import ./roles { Role }
import ./standing { standing_of }
import ./state { database, State }

// ## What a try does

pub type Plan = wait | drop | send(to: Text, update: Update)

// Returns all of someone's unsent news that now counts toward a request.
fn unsent(db: State, author_id: Text, lead_id: Text) -> List<(NewsKey, News)> {
  claim every key: NewsKey {
    every news: News {
      result.has((key, news))
        == (db.news.row(key) == news and is_about(db, key, author_id, lead_id))
    }
  }

  family = Set.of(joins.family_of(db.requests, lead_id))
  db.news.all().under(author_id).to_list().filter(((key, _)) => family.has(key.1))
}

// Settles what becomes of someone's unsent news of a request.
pub fn plan_for(db: State, member: Member, lead_id: Text, now: Moment) -> Plan {
  // It only goes to a customer who may have it, once all their news of the request has waited.
  claim if result is :send(to, _) {
    to == member.name and is_owed(db, member, lead_id) and every key: NewsKey {
      if is_about(db, key, member.id, lead_id) { db.news.row(key)?.is_queued != false }
    }
  }

  // It has the true standing, and words that have stood for 15 minutes without being replaced.
  claim if result is :send(_, update) {
    update.id == lead_id
      and cases.is_standing(db, lead_id, now, update.standing)
      and db.requests.row(lead_id)?.decisions.last() is some(last)
      and last.notice == update.notice
      and last.decided_at + 15m <= now
  }

  claim if result is :drop { not is_owed(db, member, lead_id) }

  pending = unsent(db, member.id, lead_id)
  if pending.any(((_, news)) => not news.is_queued) { return :wait }
  if member.role >= Role.manager.rank() or not mailing.may_be_mailed(db, member) { return :drop }
  company_id = db.placements.get(member.id) else return :drop
  if not pending.any(((key, _)) => db.asks.get((key.1, key.2))?.owner == company_id) {
    return :drop
  }

  request = db.requests.get(lead_id) else panic("a request is never removed")
  last = request.decisions.last() else return :drop
  notice = last.notice else return :drop
  if now < last.decided_at + news_delay { return :wait }
  standing = standing_of(request, time.date(now), cases.company_count(db, lead_id))
  :send(member.name, Update { id: lead_id, notice, standing })
}

// ## What the claims mean

spec fn is_about(db: State, key: NewsKey, author_id: Text, lead_id: Text) -> Bool {
  key.0 == author_id and joins.leads_to(db.requests, key.1, lead_id)
}

spec fn is_owed(db: State, member: Member, lead_id: Text) -> Bool {
  member.role < Role.manager.rank()
    and not member.disabled
    and db.muted.row(member.id) is none
    and db.requests.row(lead_id)?.decisions.last()?.outcome is some(:accepted | :postponed(_))
    and db.placements.row(member.id) is some(company_id)
    and any key: NewsKey {
      db.news.row(key) is not none
        and is_about(db, key, member.id, lead_id)
        and db.asks.row((key.1, key.2))?.owner == company_id
    }
}

// ## The queue

data QueuedNews { author_id: Text, request_id: Text, ask_id: Text, decided_at: Moment }

QueuedNews is Json { is_saved = true }

fn QueuedNews.row(self) -> (NewsKey, News) {
  ((@author_id, @request_id, @ask_id), News { decided_at: @decided_at, is_queued: true })
}

data NewsMails {}

NewsMails is jobs.Queue {
  name = "news"
  Value = QueuedNews
}

// Queues news as its time comes, until the server stops.
pub fn queue_when_due() {
  jobs.when_due(database, db => db.news.times(it => it.due), queue)
}

fn queue(edit db: State, edit tx: Tx, key: NewsKey) {
  decided_at = db.news.get(key)?.decided_at else panic("a row that's due is there")
  db.news.put(key, News { decided_at, is_queued: true })
  (author_id, request_id, ask_id) = key
  NewsMails {}.add(edit tx, author_id, QueuedNews { author_id, request_id, ask_id, decided_at })
}

// Sends what's queued until the server stops. If the settings are wrong, it all stays queued.
pub fn send_queued() {
  (mailer, site_url) = mail_settings.read() catch _ { return }
  NewsMails {}.run(
    database,
    :one_peer,
    job => try_to_send(mailer, site_url, job),
    forget,
    options: mailing.queue_options,
  )
}

// Returns the news that's been mailed or dropped.
fn try_to_send(mailer: Mailer, site_url: Href, job: jobs.Job<QueuedNews>) -> List<(NewsKey, News)> {
  if mailing.has_expired(job) { return [job.value.row()] }
  (plan, covered) = settle(job.value)
  match plan {
    :wait => fail jobs.again_in(30s)
    :drop => {}
    :send(to, update) => {
      letter = letters.to_customer(update, site_url)
      mailing.send(mailer, to, letter, () => settle(job.value) == (plan, covered))
    }
  }

  covered
}

fn settle(queued: QueuedNews) -> (Plan, List<(NewsKey, News)>) {
  (db, (key, news)) = (database.state(), queued.row())
  if db.news.get(key) != news { return (:drop, []) }  // It's been mailed, or replaced.
  member = database.members().get(queued.author_id) else return (:drop, [(key, news)])
  lead_id = joins.lead_of(db.requests, queued.request_id) else panic("joins never form a circle")
  (plan_for(db, member, lead_id, Clock.now()), unsent(db, member.id, lead_id))
}

// News that came while the mail was on its way stays.
fn forget(edit db: State, edit _tx: Tx, _queued: QueuedNews, covered: List<(NewsKey, News)>) {
  for (key, news) in covered {
    invariant every other: NewsKey {
      (db.news.row(other) is none and (old db).news.row(other)?.is_queued == true)
        or db.news.row(other) == (old db).news.row(other)
    }

    if news.is_queued and db.news.get(key) == news { db.news.remove(key) }
  }
}
