// A user's own account.
import ../../src/account
import ../../src/roles { Role }
import ./layout { Field, Shell }

view AccountScreen() at "/account" in Shell {
  live me = await Server.account.me()
  live wants_mail = await Server.account.wants_mail()
  var is_changed = false

  <title>"Your account"</title>
  <h1>"Your account"</h1>
  <MailSwitch is_saved_on={@wants_mail} role={@me.role}/>
  <form
    class="card short-form"
    on.submit={
      @is_changed = false
      await Server.account.change_password(form)
      form.reset()
      @is_changed = true
    }
  >
    <Field
      label="Current password"
      name="old_password"
      type="password"
      required
      autocomplete="current-password"
    />
    <Field
      label="New password"
      name="new_password"
      type="password"
      required
      autocomplete="new-password"
    />
    <button class="primary">"Change password"</button>
    <p role="status">
      if @is_changed { "Your password has been changed." }
    </p>
  </form>
}

view MailSwitch(is_saved_on: Bool, role: Role) {
  live is_on = Server.account.set_wants_mail.pending.last()?.args.is_wanted else is_saved_on

  <div class="card short-form field">
    <label>
      <input
        type="checkbox"
        role="switch"
        checked={@is_on}
        on.change={Server.account.set_wants_mail(checked)}
      />
      "Mail me about requests"
    </label>
    <small class="muted">
      if role is :customer {
        "You're mailed when something that you asked for is decided. "
      } else {
        "You're mailed at 08:00 UTC when there's something new on the desk. "
      }
      "Password resets reach you either way."
    </small>
  </div>
}
