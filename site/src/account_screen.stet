// A user's own account.
import ../../src/account
import ./layout { Field, Shell }

view AccountScreen() at "/account" in Shell {
  live me = await Server.account.me()
  var is_changed = false

  <title>"Your account"</title>
  <hgroup>
    <h1>"Your account"</h1><p>{what_they_may_do(@me.is_hardware, @me.is_firmware)}</p>
  </hgroup>
  <form
    class="card short-form"
    on.submit={
      @is_changed = false
      await Server.account.change_password(form)
      form.reset()
      @is_changed = true
    }
  >
    <Field
      label="Current password"
      name="old_password"
      type="password"
      required
      autocomplete="current-password"
    />
    <Field
      label="New password"
      name="new_password"
      type="password"
      required
      autocomplete="new-password"
    />
    <button class="primary">"Change password"</button>
    <p role="status">
      if @is_changed { "Your password has been changed." }
    </p>
  </form>
}

table what_they_may_do(is_hardware: Bool, is_firmware: Bool) -> Str {
  true  | true  => "You're a hardware and firmware engineer, so you can change boards, modifications and builds."
  true  | false => "You're a hardware engineer, so you can change boards and modifications."
  false | true  => "You're a firmware engineer, so you can register and edit builds."
  false | false => "You can see everything. To make changes, ask an admin to make you an engineer."
}
