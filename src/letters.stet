// The words of the mail about requests. Nothing here can reach the saved rows.
import locale
import messages
import ../share/status { condition_text, days_text, status_label }
import ./records { Notice, Title }
import ./standing { Standing, Wait }

pub data Letter { subject: Text, text: Text }

// All that a customer is told of a request.
pub data Update { id: Text, notice: Notice, standing: Standing }

pub fn to_customer(update: Update, site_url: Href) -> Letter {
  Update { id, notice, standing } = update
  subject: Text = "{status_label(standing.status)}: {on_one_line(notice.title)}"
  var paragraphs: List<Text> = [copy subject]
  if not notice.message.is_blank() { paragraphs.push(notice.message) }
  if standing.wait is some(wait) {
    with messages.Intl = messages.English {} {
      paragraphs.push(progress_text(wait, standing.company_count))
    }
  }

  link: Href = "{site_url}/requests/{id}"
  paragraphs.push("See the request: {link}")
  Letter { subject, text: signed(paragraphs, site_url) }
}

fn progress_text(wait: Wait, company_count: Int) -> Text {
  var lines: List<Text> = ["{condition_text(wait.condition)}."]
  if wait.condition.companies is some(target) {
    lines.push("{company_count} of {target} companies")
  }

  if wait.condition.date is some(date) {
    lines.push("{locale.date(date)}: {days_text(date.day_number() - wait.today.day_number())}")
  }

  lines.join("\n")
}

// All that a manager is told in the morning. `title` is the public one.
pub data Report { due: List<DueItem>, unheard_count: Int }
pub data DueItem { id: Text, title: Title, is_new: Bool }

pub fn to_manager(report: Report, site_url: Href) -> Letter {
  subject: Text = "On the desk: {report.due.size} due, {report.unheard_count} not yet heard"
  var paragraphs: List<Text> = [copy subject]
  if not report.due.is_empty() { paragraphs.push("{status_label(:due)}:") }
  for item in report.due {
    link: Href = "{site_url}/desk/{item.id}"
    mark = if item.is_new { " (newly due)" } else { "" }
    paragraphs.push("- {on_one_line(item.title)}{mark}\n  {link}")
  }

  desk_link: Href = "{site_url}/desk"
  paragraphs.push("Open the desk: {desk_link}")
  Letter { subject, text: signed(paragraphs, site_url) }
}

fn signed(paragraphs: [Text], site_url: Href) -> Text {
  link: Href = "{site_url}/account"
  "{paragraphs.join("\n\n")}\n\nTo turn these mails off, go to your account page: {link}\n"
}

// Puts a space for each line break and other control character.
fn on_one_line(text: Str) -> Text {
  var line = ""
  for char in text.chars {
    is_control = char is '\u{0}'..='\u{1f}' | '\u{7f}'..='\u{9f}' | '\u{2028}' | '\u{2029}'
    line.push_char(if is_control { ' ' } else { char })
  }

  line
}
