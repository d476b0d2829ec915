// Moving an ask to the company that its author is now placed in.
import calls
import widgets/dialog { Dialog }
import ../../src/hearing { HeardAsk }
import ../../src/moving
import ./layout { TextArea }

pub view MoveDialog(ask: HeardAsk, from: Str, to: Str, on.close) {
  live decision = calls.deciding_on(ask.whereabouts)

  <Dialog aria-label="Move an ask" on.close={on.close()}>
    <form
      on.submit={
        await Server.moving.move_ask(@decision.seen, form)
        on.close()
      }
    >
      <h2>"Move {ask.author}'s ask to {to}?"</h2>
      <p class="muted">
        "It will count for {to}, whose people can then read it, and {from} will no longer see it. "
        "If {ask.author} really asked for {from} and has since changed jobs, leave it where it is."
      </p>
      <TextArea
        label="Why are you moving it?"
        hint="Only the product team sees this. It stays in the request's record."
        name="reasoning"
        required
      />
      <footer>
        <button type="button" on.click={on.close()}>"Cancel"</button>
        <button class="primary">"Move it"</button>
      </footer>
    </form>
  </Dialog>
}
