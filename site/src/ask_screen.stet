// Where a customer asks for something new.
import router
import widgets/toasts
import ../../share/likeness { best_likeness }
import ../../src/asking
import ../../src/requests { Summary }
import ./how_it_works { HowItWorks }
import ./layout { Field, Shell, TextArea }
import ./request_card { RequestCard }

const max_suggestions = 3

view AskScreen() at "/ask" in Shell {
  live published = await Server.requests.board()
  var typed_title = ""
  live similar = most_like(@typed_title, @published)

  <title>"Ask for something"</title>
  <hgroup>
    <h1>"Ask for something"</h1>
    <p>"If the answer is “not yet”, you'll see exactly what would earn it another hearing."</p>
  </hgroup>
  <div class="two-columns">
    <form
      class="card"
      on.submit={
        id = await Server.asking.submit(form)
        toasts.show("Your request is on the desk.", kind: :success)
        router.push("/requests/{id}")
      }
    >
      <Field
        label="What would you like?"
        hint="A few words. They may become its title on the board, which never says who asked."
        name="title"
        required
        autocomplete="off"
        autofocus
        on.input={@typed_title = value}
      />
      <TextArea
        label="Why do you need it?"
        hint="Only your colleagues and our product team can read this."
        name="reason"
        placeholder="What are you trying to do, and what gets in the way today?"
        required
      />
      <footer><button class="primary">"Send request"</button></footer>
    </form>
    <aside class="stack">
      if @similar.is_empty() {
        <HowItWorks/>
      } else {
        <h2>"Is it one of these?"</h2>
        <ul class="cards">
          for request in @similar { <RequestCard request={request}/> }
        </ul>
      }
    </aside>
  </div>
}

fn most_like(title: Str, published: [Summary]) -> List<Summary> {
  var similar = published.filter(request => likeness_to(title, request) > 0)
  similar.sort_by(request => -likeness_to(title, request))
  similar.truncate(max_suggestions)
  similar
}

fn likeness_to(title: Str, request: Summary) -> Int {
  best_likeness(title, [request.title] + request.asked_titles)
}
