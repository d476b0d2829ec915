// A request's status, its condition and the progress toward that, which everyone sees alike.
import icons { Icon }
import locale
import time { Date }
import ../../share/status { Status, condition_text, days_text, status_label }
import ../../src/standing { Standing, Wait }

table status_tone(status: Status) -> Literal {
  :due                  => "warning"
  :postponed            => "primary"
  :accepted             => "success"
  :undecided or :joined => "neutral"
}

pub view StatusBadge(status: Status) {
  <span class="badge {status_tone(status)}">{status_label(status)}</span>
}

pub fn companies_text(count: Int) -> Text { count.with_noun("company", "companies") }

// Draws nothing unless the request is postponed.
pub view ConditionPanel(standing: Standing) {
  if standing.wait is some(wait) {
    <div class="condition" class.met={standing.status is :due}>
      <p class="terms">{condition_text(wait.condition)}</p>
      <div class="meters">
        if wait.condition.companies is some(target) {
          <CompanyMeter count={standing.company_count} target={target}/>
        }
        if wait.condition.date is some(date) { <DateMeter wait={wait} date={date}/> }
      </div>
    </div>
  }
}

view CompanyMeter(count: Int, target: Int) {
  <Meter
    label="{count} of {target} companies"
    note={if count < target { "{target - count} more to go" } else { "Reached" }}
    done={count}
    total={target}
  >
    <Icon name={icons.building_2}/>
  </Meter>
}

view DateMeter(wait: Wait, date: Date) {
  live days_left = date.day_number() - wait.today.day_number()
  live total = date.day_number() - wait.since.day_number()

  <Meter
    label={locale.date(date)}
    note={days_text(@days_left)}
    done={@total - @days_left}
    total={@total}
  >
    <Icon name={icons.calendar}/>
  </Meter>
}

view Meter(label: Str, note: Str, done: Int, total: Int, children: view()) {
  <div class="meter" class.reached={done >= total}>
    children()
    <strong>{label}</strong>
    <small>{note}</small>
    <progress aria-label={label} value={min(done, total)} max={total}></progress>
  </div>
}
