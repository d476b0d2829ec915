// Sending the mail about requests. It has queues of its own, so that a large mailing doesn't hold
// up codes or password resets.
import error
import logging
import smtp
import server/jobs
import server/mail
import server/members { Member }
import ./letters { Letter }
import ./mail_settings { Mailer }
import ./state { State }

// Each job is owned by the person that it's for. They get one try at a time, so that two jobs can't
// send the same mail, and a bad address can't take up every connection. A relay's refusal may only
// mean a full mailbox, so it's `has_expired` that ends the tries.
pub const queue_options = jobs.Options { give_up: :not_ever, max_concurrent_per_owner: 1 }

pub fn has_expired<T>(job: jobs.Job<T>) -> Bool {
  if Clock.now() - job.added_at <= 72h { return false }
  logging.warn("a mail about requests is dropped, since it has gone unsent for three days")
  true
}

pub fn may_be_mailed(db: State, member: Member) -> Bool {
  not member.disabled and not db.muted.has(member.id)
}

// A relay can be slow to take a mail. So `is_still_right` is asked at the last moment, and if it
// says no, the mail isn't sent and the job begins again.
pub fn send(mailer: Mailer, to: Str, letter: Letter, is_still_right: fn() -> Bool) {
  address =
    smtp.Address.parse_international(to) else fail error.other("that address can't be mailed")
  message = smtp.Mail {
    sender: smtp.Mailbox { name: "", address: mailer.sender },
    to: [smtp.Mailbox { name: "", address }],
    subject: letter.subject,
    text: letter.text,
  }

  var has_changed = false
  verdict = mail.try_send_smtp_if(mailer.relay, "", message, () => {
    has_changed = not is_still_right()
    not has_changed
  })

  if has_changed { fail jobs.again_in(1s) }
  jobs.require_sent(verdict)
}
