// A manager's first screen: what has earned another hearing, and then what hasn't had its first.
import icons { Icon }
import locale
import widgets/relative_time { RelativeTime }
import ../../share/status { condition_text }
import ../../src/desk { DueEntry, Entry }
import ./layout { Shell }
import ./manager_views { CompanyNames, PrivateReasoning }
import ./standing_views { ConditionPanel, companies_text }
import ../../src/people
import ../../src/companies

view DeskScreen() at "/desk" in Shell {
  live queue = await Server.desk.queue()

  <title>"The desk"</title>
  <h1>"The desk"</h1>
  <dl class="stats">
    <div><dt>"Earned a hearing"</dt><dd>"{@queue.due.size}"</dd></div>
    <div><dt>"Not yet heard"</dt><dd>"{@queue.undecided.size}"</dd></div>
    <div><dt>"Postponed"</dt><dd>"{@queue.postponed.size}"</dd></div>
    <div><dt>"Accepted"</dt><dd>"{@queue.accepted_count}"</dd></div>
  </dl>
  <Housekeeping/>

  <section class="stack">
    <h2>"Earned another hearing"</h2>
    if @queue.due.is_empty() {
      <p class="empty">"A postponed request comes back here as soon as its condition is met."</p>
    }
    <ul class="cards">
      for due in @queue.due key due.entry.id { <DueCard due={due}/> }
    </ul>
  </section>

  <div class="two-columns">
    <section class="stack" id="undecided">
      <h2>"Waiting for a first hearing"</h2>
      if @queue.undecided.is_empty() { <p class="empty">"Every request has been heard."</p> }
      <ul class="list">
        for entry in @queue.undecided {
          <EntryRow entry={entry}>
            "{locale.list(entry.companies)} · "
            <RelativeTime at={entry.first_asked_at} is_past={true}/>
          </EntryRow>
        }
      </ul>
    </section>
    <section class="stack" id="postponed">
      <h2>"Waiting on a condition"</h2>
      if @queue.postponed.is_empty() { <p class="empty">"Nothing is waiting on a condition."</p> }
      <ul class="list">
        for entry in @queue.postponed {
          wait = entry.standing.wait else continue
          <EntryRow entry={entry}>{condition_text(wait.condition)}</EntryRow>
        }
      </ul>
    </section>
  </div>
}

// Points out whatever is keeping customers from asking.
view Housekeeping() {
  live everyone = Server.people.list()
  live all_companies = Server.companies.list()
  live waiting = @everyone?.count(person => person.is_waiting) else 0

  if @all_companies?.is_empty() == true {
    <p class="alert">
      <span>
        "Customers can ask once they're in a company. " <a href="/companies">"Add the first one"</a>
      </span>
    </p>
  } else if @waiting > 0 {
    <p class="alert">
      <Icon name={icons.user_plus}/>
      <span>
        "{@waiting.with_noun("person is", "people are")} waiting to be placed in a company. "
        <a href="/people">"Place them"</a>
      </span>
    </p>
  }
}

view DueCard(due: DueEntry) {
  live entry = due.entry
  live last = due.last_ruling

  <li class="card request-card due">
    <header>
      <div class="stack tight">
        <h3><a href="/desk/{@entry.id}">{@entry.title}</a></h3>
        <CompanyNames names={@entry.companies}/>
      </div>
      <a class="button" href="/desk/{@entry.id}" aria-label="Hear {@entry.title} again">
        <Icon name={icons.gavel}/>"Hear it again"
      </a>
    </header>
    <div class="side-by-side">
      <ConditionPanel standing={@entry.standing}/>
      <PrivateReasoning label="Private reasoning from last time" text={@last.reasoning}>
        <small class="muted">
          "{@last.manager}, {locale.moment_date(@last.decided_at)}, when {companies_text(@last.company_count)} had asked"
        </small>
      </PrivateReasoning>
    </div>
  </li>
}

view EntryRow(entry: Entry, children: view()) {
  <li class="entry">
    <div><a href="/desk/{entry.id}">{entry.title}</a><small>children()</small></div>
    <span class="muted">{companies_text(entry.standing.company_count)}</span>
  </li>
}
