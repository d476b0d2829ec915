// What a customer or their colleague wrote about a request. Its author can reword it.
import avatar { Avatar }
import editing { Draft }
import locale
import widgets/relative_time { RelativeTime }
import ../../src/asking
import ../../src/requests { OurAsk }

pub view OurAskItem(ask: OurAsk) {
  var is_editing = false

  <li>
    <Avatar name={ask.author}/>
    <p class="byline">
      <strong>{ask.author}</strong>
      <RelativeTime at={ask.asked_at} is_past={true}/>
      if ask.is_edited { <span>"edited"</span> }
      if ask.may_reword and not @is_editing {
        <button class="link" on.click={@is_editing = true}>"Reword"</button>
      }
    </p>
    if @is_editing {
      <ReasonEditor ask={ask} on.close={@is_editing = false}/>
    } else {
      <p class="written">{ask.reason}</p>
    }
    if ask.joined_at is some(at) {
      <small class="muted">
        "Asked as “{ask.title}”, and joined as a duplicate on {locale.moment_date(at)}."
      </small>
    }
  </li>
}

view ReasonEditor(ask: OurAsk, on.close) {
  var draft = Draft.of(ask.reason)

  <form
    edits={edit @draft}
    key={ask.id}
    on.submit={
      await Server.asking.reword(ask.request_id, ask.id, form)
      on.close()
    }
  >
    <div class="field">
      <textarea aria-label="Your reason" value={edit @draft} required autofocus></textarea>
    </div>
    <footer>
      <button type="button" on.click={on.close()}>"Cancel"</button>
      <button class="primary">"Save"</button>
    </footer>
  </form>
}
