// A user's own account.
import ../../src/account
import ./layout { Field, Shell }

view AccountScreen() at "/account" in Shell {
  live name = await Server.account.my_name()
  live is_admin = await Server.account.is_admin()
  live wants_mail = await Server.account.wants_mail()

  <title>"Your account"</title>
  <h1>"Your account"</h1>
  <div class="card stack narrow-form">
    <p>"Your name is " <strong class="own-name">{@name}</strong> "."</p>
    <p class="muted">
      if @is_admin {
        "As an admin, you can change it under People."
      } else {
        "Only an admin can change it."
      }
    </p>
  </div>
  <MailSwitch is_saved_on={@wants_mail}/>
  <PasswordForm/>
}

view MailSwitch(is_saved_on: Bool) {
  live is_on = Server.account.set_wants_mail.pending.last()?.args.is_wanted else is_saved_on

  <div class="card stack narrow-form">
    <label>
      <input
        type="checkbox"
        role="switch"
        checked={@is_on}
        on.change={Server.account.set_wants_mail(checked)}
      />
      "Email me about disputes"
    </label>
    <p class="muted">
      "That's when it's your turn, when a deadline is near, and when a dispute that you're in is over. "
      "A link to reset your password is always sent."
    </p>
  </div>
}

view PasswordForm() {
  var is_changed = false

  <form
    class="card narrow-form"
    on.submit={
      @is_changed = false
      await Server.account.change_password(form)
      form.reset()
      @is_changed = true
    }
  >
    <Field
      label="Current password"
      name="old_password"
      type="password"
      required
      autocomplete="current-password"
    />
    <Field
      label="New password"
      name="new_password"
      type="password"
      required
      autocomplete="new-password"
    />
    <button>"Change password"</button>
    <p role="status">
      if @is_changed { "Your password has been changed." }
    </p>
  </form>
}
