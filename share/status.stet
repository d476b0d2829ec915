// Where a request stands, in the words that the page and the mail both use.
import locale
import ./conditions { Condition }

// A request is `due` if it was postponed and has earned another hearing. The order matters: "Our
// requests" is sorted by it, and the managers' filter by status lists them in it.
pub type Status = due | undecided | postponed | accepted | joined

pub table status_label(status: Status) -> Str {
  :due       => "Earned a hearing"
  :undecided => "Not yet heard"
  :postponed => "Postponed"
  :accepted  => "Accepted"
  :joined    => "Joined"
}

pub fn condition_text(condition: Condition) -> Text {
  match (condition.date, condition.companies) {
    (some(date), some(count)) =>
      "Another hearing on {locale.date(date)}, or sooner if {count} different companies ask"
    (some(date), none) => "Another hearing on {locale.date(date)}"
    (none, some(count)) => "Another hearing once {count} different companies have asked"
    (none, none) => never
  }
}

pub fn days_text(days_left: Int) -> Text {
  if days_left == 0 { return "Reached today" }
  days = days_left.abs().with_noun("day", "days")
  if days_left > 0 { "{days} to go" } else { "Reached {days} ago" }
}
