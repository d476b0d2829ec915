// Helpers for the scenes about mail. Their times are UTC, in March 2027.
import server/scenarios { Checkpoint, OutgoingCall, checkpoint, wait }
import ./account { email_of }
import ./deciding { march }

pub fn wait_until(hour: Int, minute: Int, day: Int = 1) {
  left = march(day).start_of_day() + 1h * hour + 1m * minute - Moment.from_ms(checkpoint().at)
  expect left >= 0s
  wait(left)
}

// Lists the mail to "ann@acme" and her like, as in "10:15 ann Accepted: Export".
pub fn customer_mail(since: Checkpoint) -> List<Text> {
  since.outgoing_calls("MAIL")
    .filter(call => call.header("to").ends_with(".example"))
    .map(call => "{time_of(call)} {call.header("to").cut('@').0} {call.header("subject")}")
    .sorted()
}

pub fn time_of(call: OutgoingCall) -> Text {
  Text(call.header("date").words().list()[4].first_bytes(5))
}

pub fn only_mail_to(name: Str, since: Checkpoint) -> OutgoingCall {
  calls = since.outgoing_calls("MAIL {email_of(name)}")
  expect calls.size == 1
  calls[0]
}
