// A user's own account.
import editing { Draft }
import widgets/toasts
import ../../src/account
import ../../src/notices
import ./layout { Field, Hinted, Shell }

view AccountScreen() at "/account" in Shell {
  live me = await Server.account.me()
  live wants_mail = await Server.notices.wants_mail()

  <title>"Your account"</title>
  <h1>"Your account"</h1>
  <NameForm name={@me.name}/>
  if @me.lab is not none { <MailSwitch is_saved_on={@wants_mail}/> }
  <PasswordForm/>
}

view MailSwitch(is_saved_on: Bool) {
  live is_on = Server.notices.set_wants_mail.pending.last()?.args.is_wanted else is_saved_on

  <div class="card short-form">
    <Hinted hint="You'll hear when one opens, and two days before it closes if your lab hasn't voted.">
      <label>
        <input
          type="checkbox"
          role="switch"
          checked={@is_on}
          on.change={Server.notices.set_wants_mail(checked)}
        />
        "Email me about motions"
      </label>
    </Hinted>
  </div>
}

view NameForm(name: account.UserName) {
  var draft = Draft.of(name)

  <form
    class="card short-form"
    edits={edit @draft}
    key={1}
    on.submit={
      await Server.account.rename(form)
      toasts.show("Your name has been changed.", kind: :success)
    }
  >
    <Hinted hint="It's shown beside your votes, motions and comments.">
      <Field label="Your name" value={edit @draft} required autocomplete="name"/>
    </Hinted>
    <footer><button>"Change name"</button></footer>
  </form>
}

view PasswordForm() {
  var is_changed = false

  <form
    class="card short-form"
    on.submit={
      @is_changed = false
      await Server.account.change_password(form)
      form.reset()
      @is_changed = true
    }
  >
    <Field
      label="Current password"
      name="old_password"
      type="password"
      required
      autocomplete="current-password"
    />
    <Field
      label="New password"
      name="new_password"
      type="password"
      required
      autocomplete="new-password"
    />
    <p role="status">
      if @is_changed { "Your password has been changed." }
    </p>
    <footer><button>"Change password"</button></footer>
  </form>
}
