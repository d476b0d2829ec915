// One request, as a customer sees it.
import calls
import ../../share/status { Status }
import ../../src/account
import ../../src/asking { Subject }
import ../../src/requests { OurAsk, Summary }
import ./layout { Shell, TextArea }
import ./our_ask { OurAskItem }
import ./record_views { RecordItem }
import ./request_card { askers_text }
import ./standing_views { ConditionPanel, StatusBadge, companies_text }

table what_is_next(status: Status) -> Str {
  :undecided or :joined => "It's on the product team's desk, waiting for its first hearing."
  :postponed            => "It returns to the product team's desk as soon as its condition is met."
  :due                  => "Its condition has been met, so it's back on the product team's desk."
  :accepted             => "The product team has said yes."
}

view RequestScreen(id: Text) at "/requests/{id}" in Shell {
  live details = await Server.requests.details(id)
  live me = await Server.account.me()
  live request = @details.summary
  live standing = @request.standing

  <title>{@request.title}</title>
  <header>
    <hgroup>
      <h1>{@request.title}</h1>
      <p>"{askers_text(@request)}. {what_is_next(@standing.status)}"</p>
    </hgroup>
    <StatusBadge status={@standing.status}/>
  </header>
  <ConditionPanel standing={@standing}/>
  <div class="two-columns">
    <section class="stack">
      <h2>
        if @request.is_ours { "Why your company needs it" } else { "Do you need this too?" }
      </h2>
      <ul class="asks">
        for ask in @details.our_asks { <OurAskItem ask={ask}/> }
      </ul>
      if @me.role is not :customer {
        <p class="muted">
          "This is where a customer adds their voice. "
          <a href="/desk/{@request.id}">"Open its hearing"</a>
        </p>
      }
      if @details.may_second { <SecondForm request={@request}/> }
    </section>
    <section class="stack">
      <h2>"The record"</h2>
      if @details.decisions.is_empty() {
        <p class="empty">"Each decision will be recorded here."</p>
      }
      <ol class="record">
        for i, decision in @details.decisions key i {
          <RecordItem
            outcome={decision.outcome}
            message={decision.message}
            at={decision.decided_at}
            note="when {companies_text(decision.company_count)} had asked"
          />
        }
      </ol>
    </section>
  </div>
}

view SecondForm(request: Summary) {
  live decision = calls.deciding_on(Subject { id: request.id, title: request.title })
  live hint = if request.is_ours {
    "Your company already counts, and counts once. Your reason still reaches the product team."
  } else {
    "Other customers will see the count go up, but not who you are or what you wrote."
  }

  <form class="card" on.submit={await Server.asking.second(@decision.seen, form)}>
    <TextArea label="Why do you need it?" hint={@hint} name="reason" required/>
    <footer><button class="primary">"Add my voice"</button></footer>
  </form>
}
