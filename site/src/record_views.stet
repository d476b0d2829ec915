// The entries in a request's record.
import icons { Icon }
import locale
import ../../share/status { condition_text }
import ../../src/records { Outcome }

// Draws what everyone may see of a decision, and then its children.
pub view RecordItem(outcome: Outcome, message: Str, at: Moment, note: Str, children: view()) {
  live byline = "{locale.moment_date(at)}, {note}"

  <li>
    match outcome {
      :accepted => <Heading label="Accepted" byline={@byline}><Icon name={icons.check}/></Heading>
      :postponed(condition) => {
        <Heading label="Postponed" byline={@byline}><Icon name={icons.hourglass}/></Heading>
        <p class="terms">{condition_text(condition)}</p>
      }
      :joined(_) => <Heading label="Joined" byline={@byline}><Icon name={icons.merge}/></Heading>
    }
    if not message.is_blank() { <p class="written">{message}</p> }
    children()
  </li>
}

// Draws something other than one of the request's own decisions.
pub view RecordNote(label: Str, at: Moment, manager: Str, marker: view(), children: view()) {
  <li>
    <Heading label={label} byline="{locale.moment_date(at)}, by {manager}">marker()</Heading>
    children()
  </li>
}

view Heading(label: Str, byline: Str, children: view()) {
  <span class="marker">children()</span>
  <p class="byline"><strong>{label}</strong><span>{byline}</span></p>
}
