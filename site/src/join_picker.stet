// Finds the request that another duplicates, and says what joining them would do.
import text_search
import widgets/combobox { Combobox }
import ../../share/conditions { different_companies }
import ../../share/likeness { likeness }
import ../../share/status { condition_text }
import ../../src/desk { Entry }
import ./standing_views { StatusBadge, companies_text }

const max_options = 50

// `on.pick` gets none when the manager types over their choice.
pub view JoinPicker(entry: Entry, others: [Entry], target: Entry?, on.pick: Entry?) {
  var typed = ""
  live likeliest_first = others.sorted_by(other => -likeness(entry.title, other.title))
  live options = options_for(@typed, @likeliest_first)

  <div class="field">
    <label for="join-target">"It's a duplicate of"</label>
    <Combobox
      id="join-target"
      placeholder="Search, or pick from the likeliest"
      text={target?.title else @typed}
      options={@options}
      mode={:auto_highlight}
      on.input={
        @typed = value
        on.pick(none)
      }
      on.pick={
        @typed = ""
        on.pick(value)
      }
    >
      view row(other) {
        <span>{other.title}</span>
        <span class="end"><StatusBadge status={other.standing.status}/></span>
      }
    </Combobox>
  </div>
  if target is some(other) { <p class="alert" role="status">{preview(entry, other)}</p> }
}

// A request that matches only by a title that it was asked under takes a spare place, so that it
// never pushes out one that matches by the title that's shown.
fn options_for(typed: Str, others: [Entry]) -> List<Entry> {
  var spare = max_options - others.count(other => text_search.contains(other.title, typed))
  var options = List<Entry>()
  for other in others {
    if options.size == max_options { break }
    if text_search.contains(other.title, typed) {
      options.push(other)
    } else if spare > 0 and other.asked_titles.any(title => text_search.contains(title, typed)) {
      options.push(other)
      spare -= 1
    }
  }

  options
}

// No two companies have the same name, so their names can be counted.
fn preview(entry: Entry, target: Entry) -> Text {
  count = different_companies(entry.companies + target.companies).size
  together = "Together, {companies_text(count)} will have asked."
  wait = target.standing.wait else return together
  if wait.condition.is_met(wait.today, count) { return "{together} Its condition will be met." }
  "{together} Its condition stays: {condition_text(wait.condition)}."
}
