// A user's own account.
import ../../src/account
import ./layout { Field, Shell }

view AccountScreen() at "/account" in Shell {
  live name = await Server.account.my_name()
  live is_admin = await Server.account.is_admin()

  <title>"Your account"</title>
  <h1>"Your account"</h1>
  <div class="card stack narrow-form">
    <p>"Your name is " <strong class="own-name">{@name}</strong> "."</p>
    <p class="muted">
      if @is_admin {
        "As an admin, you can change it under People."
      } else {
        "Only an admin can change it."
      }
    </p>
  </div>
  <PasswordForm/>
}

view PasswordForm() {
  var is_changed = false

  <form
    class="card narrow-form"
    on.submit={
      @is_changed = false
      await Server.account.change_password(form)
      form.reset()
      @is_changed = true
    }
  >
    <Field
      label="Current password"
      name="old_password"
      type="password"
      required
      autocomplete="current-password"
    />
    <Field
      label="New password"
      name="new_password"
      type="password"
      required
      autocomplete="new-password"
    />
    <button>"Change password"</button>
    <p role="status">
      if @is_changed { "Your password has been changed." }
    </p>
  </form>
}
