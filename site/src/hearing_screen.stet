// One request, as a manager sees it: who asked and why, and what has been decided so far.
import avatar { Avatar }
import icons { Icon }
import widgets/relative_time { RelativeTime }
import ../../src/desk { Entry, Ruling }
import ../../src/hearing { AskingCompany, Departure, HeardAsk, HeardMove, Hearing }
import ./decision_form { DecisionForm }
import ./layout { Shell }
import ./manager_views { PrivateReasoning }
import ./move_dialog { MoveDialog }
import ./record_views { RecordItem, RecordNote }
import ./standing_views { ConditionPanel, StatusBadge, companies_text }

type Event = ruled(Ruling) | left(Departure) | moved(HeardMove)

table Event.at(self) -> Moment {
  :ruled(ruling)   => ruling.decided_at
  :left(departure) => departure.left_at
  :moved(move)     => move.moved_at
}

fn newest_first(heard: Hearing) -> List<Event> {
  events = heard.rulings.map(it => Event.ruled(it))
    + heard.departures.map(it => Event.left(it))
    + heard.moves.map(it => Event.moved(it))
  events.sorted_by(event => event.at()).reversed()
}

view HearingScreen(id: Text) at "/desk/{id}" in Shell {
  live heard = await Server.hearing.open(id)
  live entries = await Server.desk.list()
  live entry = @heard.entry
  live events = newest_first(@heard)
  live ask_count = @heard.voices.sum(asker => asker.asks.size)

  <title>{@entry.title}</title>
  <header>
    <hgroup>
      <h1>{@entry.title}</h1>
      <p>
        "Asked {@ask_count.with_noun("time", "times")}, by {companies_text(@entry.standing.company_count)}"
      </p>
    </hgroup>
    <StatusBadge status={@entry.standing.status}/>
  </header>
  <ConditionPanel standing={@entry.standing}/>
  <div class="two-columns">
    <div class="stack loose">
      if not @events.is_empty() {
        <section class="stack">
          <h2>"The record"</h2>
          <ol class="record">
            for i, happened in @events key i {
              match happened {
                :ruled(ruling) => <RulingItem ruling={ruling} targets={@heard.targets}/>
                :left(departure) => <DepartureItem departure={departure}/>
                :moved(move) => <MoveItem move={move}/>
              }
            }
          </ol>
        </section>
      }
      <section class="stack">
        <h2>"Who asked, and why"</h2>
        <ul class="asks">
          for asker in @heard.voices { <CompanyItem asker={asker} title={@entry.title}/> }
        </ul>
      </section>
      if not @heard.duplicates.is_empty() { <Duplicates entries={@heard.duplicates}/> }
    </div>
    <DecisionForm entry={@entry} others={@entries.filter(other => other.id != id)}/>
  </div>
}

view RulingItem(ruling: Ruling, targets: [Entry]) {
  <RecordItem
    outcome={ruling.outcome}
    message={ruling.message}
    at={ruling.decided_at}
    note="by {ruling.manager}, when {companies_text(ruling.company_count)} had asked"
  >
    if ruling.outcome is :joined(id) and targets.first_where(it => it.id == id) is some(target) {
      <p>"A duplicate of " <a href="/desk/{id}">{target.title}</a></p>
    }
    <PrivateReasoning text={ruling.reasoning}/>
  </RecordItem>
}

view DepartureItem(departure: Departure) {
  live how = if departure.is_joined_elsewhere { "joined elsewhere" } else { "separated" }

  <RecordNote label="A duplicate left" at={departure.left_at} manager={departure.manager}>
    view marker() { <Icon name={icons.split}/> }
    <p>
      <a href="/desk/{departure.request_id}">{departure.title}</a>
      " was {@how}, and stopped counting toward this."
    </p>
  </RecordNote>
}

view MoveItem(move: HeardMove) {
  <RecordNote label="An ask was moved" at={move.moved_at} manager={move.manager}>
    view marker() { <Icon name={icons.arrow_right_left}/> }
    <p>"{move.author}'s ask went from {move.from} to {move.to}."</p>
    <PrivateReasoning text={move.reasoning}/>
  </RecordNote>
}

view CompanyItem(asker: AskingCompany, title: Str) {
  <li class="asking-company">
    <Avatar name={asker.company}/>
    <h3>{asker.company}</h3>
    for ask in asker.asks {
      <div>
        <p class="byline">
          <strong>{ask.author}</strong>
          <RelativeTime at={ask.asked_at} is_past={true}/>
          if ask.is_edited { <span>"edited"</span> }
          if ask.title != title { <q>{ask.title}</q> }
        </p>
        <p class="written">{ask.reason}</p>
        if ask.move_to is some(to) { <MoveOffer ask={ask} from={asker.company} to={to}/> }
      </div>
    }
  </li>
}

view MoveOffer(ask: HeardAsk, from: Str, to: Str) {
  var is_moving = false

  <p class="byline">
    <span>"Now placed in {to}."</span>
    <button class="link" aria-label="Move {ask.author}'s ask to {to}" on.click={@is_moving = true}>
      "Move this ask"
    </button>
  </p>
  if @is_moving {
    <MoveDialog ask={ask} from={from} to={to} on.close={@is_moving = false}/>
  }
}

view Duplicates(entries: [Entry]) {
  <section class="stack tight" id="duplicates">
    <h2>"Joined to this"</h2>
    <p class="muted">
      "If one isn't really a duplicate, open it and give it a decision of its own."
    </p>
    <ul class="list">
      for entry in entries {
        <li class="entry">
          <div><a href="/desk/{entry.id}">{entry.title}</a></div>
          <span class="muted">{companies_text(entry.standing.company_count)}</span>
        </li>
      }
    </ul>
  </section>
}
