// Where a customer asks for something new.
import router
import widgets/toasts
import ../../src/asking
import ./layout { Field, Shell, TextArea }

view AskScreen() at "/ask" in Shell {
  <title>"Ask for something"</title>
  <hgroup>
    <h1>"Ask for something"</h1>
    <p>"If the answer is “not yet”, you'll see exactly what would earn it another hearing."</p>
  </hgroup>
  <div class="two-columns">
    <form
      class="card"
      on.submit={
        id = await Server.asking.submit(form)
        toasts.show("Your request is on the desk.", kind: :success)
        router.push("/requests/{id}")
      }
    >
      <Field label="What would you like?" name="title" required autocomplete="off" autofocus/>
      <TextArea
        label="Why do you need it?"
        hint="Only your colleagues and our product team can read what you write."
        name="reason"
        placeholder="What are you trying to do, and what gets in the way today?"
        required
      />
      <footer><button class="primary">"Send request"</button></footer>
    </form>
  </div>
}
