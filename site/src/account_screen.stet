// A user's own account.
import ../../src/account
import ../../src/notices
import ./layout { Field, Hinted, Shell }

view AccountScreen() at "/account" in Shell {
  live me = await Server.account.me()
  live wants_mail = await Server.notices.wants_mail()

  <title>"Your account"</title>
  <h1>"Your account"</h1>
  <OwnName name={@me.name} is_manager={@me.is_manager}/>
  if @me.lab is not none { <MailSwitch is_saved_on={@wants_mail}/> }
  <PasswordForm/>
}

view MailSwitch(is_saved_on: Bool) {
  live is_on = Server.notices.set_wants_mail.pending.last()?.args.is_wanted else is_saved_on

  <div class="card short-form">
    <Hinted hint="You'll hear when one opens, and of amendments to your lab's. If your lab has a vote, you'll hear when voting starts, and two days before it closes if it hasn't voted.">
      <label>
        <input
          type="checkbox"
          role="switch"
          checked={@is_on}
          on.change={Server.notices.set_wants_mail(checked)}
        />
        "Email me about motions"
      </label>
    </Hinted>
  </div>
}

view OwnName(name: Str, is_manager: Bool) {
  <div class="card short-form">
    <div class="two-lines">
      <small>"Your name"</small>
      <strong>{name}</strong>
      <small>
        "It's shown beside your votes, motions and comments. "
        if is_manager {
          "You can change it on the " <a href="/people">"People screen"</a> "."
        } else {
          "A manager can change it."
        }
      </small>
    </div>
  </div>
}

view PasswordForm() {
  var is_changed = false

  <form
    class="card short-form"
    on.submit={
      @is_changed = false
      await Server.account.change_password(form)
      form.reset()
      @is_changed = true
    }
  >
    <Field
      label="Current password"
      name="old_password"
      type="password"
      required
      autocomplete="current-password"
    />
    <Field
      label="New password"
      name="new_password"
      type="password"
      required
      autocomplete="new-password"
    />
    <p role="status">
      if @is_changed { "Your password has been changed." }
    </p>
    <footer><button>"Change password"</button></footer>
  </form>
}
