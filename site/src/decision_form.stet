// Where a manager postpones, accepts or joins a request. It's one form, so that what they've typed
// stays if they change their mind.
import calls { Seen }
import widgets/tabs { Panel, Tabs }
import widgets/toasts
import ../../share/news_delay { news_delay }
import ../../share/status { Status }
import ../../src/deciding
import ../../src/desk { Entry }
import ./join_picker { JoinPicker }
import ./layout { Field, KeptFields, TextArea }

table Choice | label: Str | button: Str   | confirmation: Str {
  postpone   | "Postpone" | "Postpone it" | "Postponed. Customers can now see the condition."
  accept     | "Accept"   | "Accept it"   | "Accepted."
  join       | "Join"     | "Join them"   | "Joined. It now shares the other's fate."
}

table heading(status: Status) -> Str {
  :undecided => "First hearing"
  :due       => "Hear it again"
  :postponed => "Replace the condition"
  :accepted  => "Decide it again"
  :joined    => "Separate it again"
}

pub view DecisionForm(entry: Entry, others: [Entry]) {
  live decision = calls.deciding_on(entry.revision)
  var choice = Choice.postpone

  // This stays as it was when it was picked, so that the server refuses if it has changed since.
  var target: Entry? = none

  <form
    class="card decision"
    on.submit={
      match @choice {
        :postpone => await Server.deciding.postpone(@decision.seen, form)
        :accept => await Server.deciding.accept(@decision.seen, form)
        :join => {
          other = @target else fail calls.invalid("Choose the request that this one duplicates.")

          // allow(unchecked-edit): A refresh doesn't change `target`.
          await Server.deciding.join(@decision.seen, Seen.of(other.revision), form)
        }
      }

      toasts.show(@choice.confirmation, kind: :success)
      @target = none
      form.reset()
    }
  >
    <h2>{heading(entry.standing.status)}</h2>
    <Tabs
      id="choices"
      aria-label="Decision"
      items={Choice.all}
      selected={@choice}
      on.select={@choice = value}
    >
      view label(tab) { {tab.label} }
    </Tabs>
    <Panel id="choices" class="stack">
      <KeptFields is_shown={@choice is :postpone}>
        <ConditionFields company_count={entry.standing.company_count}/>
      </KeptFields>
      if @choice is :join {
        <JoinPicker entry={entry} others={others} target={@target} on.pick={@target = value}/>
      }
      <KeptFields is_shown={@choice is not :join}>
        <Field
          label="Public title"
          hint="Every customer can read the title and the message, so leave out whatever says who asked."
          name="title"
          value={entry.title}
          required
        />
        <TextArea label="Message to customers" name="message" placeholder="Optional"/>
      </KeptFields>
      <TextArea
        label="Your reasoning"
        hint="Only the product team sees this. It comes back with the request."
        name="reasoning"
        required
      />
    </Panel>
    <p class="muted">
      <small>
        "Those who asked are mailed {news_delay.ms() / 60_000} minutes later. Until then, you can take back a slip by deciding again."
      </small>
    </p>
    <footer>
      <a class="button ghost" href="/desk">"Back to the desk"</a>
      <button class="primary">{@choice.button}</button>
    </footer>
  </form>
}

view ConditionFields(company_count: Int) {
  <fieldset name="condition" class="stack tight bare">
    <legend class="sr-only">"Condition"</legend>
    <div class="condition-fields">
      <Field
        label="Until this many companies ask"
        name="companies"
        inputmode="numeric"
        placeholder="{company_count + 1} or more"
      />
      <Field label="Or until this date" name="date" type="date"/>
    </div>
    <small class="muted">"Fill in either, or both for whichever comes first."</small>
  </fieldset>
}
