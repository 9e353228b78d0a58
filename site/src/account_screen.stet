// A user's own account.
import editing { Draft }
import widgets/toasts
import ./form_parts { Field }
import ./layout { Shell }
import ./out_of_date { OutOfDateWarning }
import ../../src/account

view AccountScreen() at "/account" in Shell {
  live me = await Server.account.me()

  <title>"Your account"</title>
  <main class="flow narrow">
    <h1>"Your account"</h1>
    <OutOfDateWarning/>
    <NameForm name={@me.name}/>
    <PasswordForm/>
  </main>
}

view NameForm(name: Text) {
  var draft = Draft<account.UserName>.of(name)

  <form
    class="card"
    edits={edit @draft}
    key={1}
    on.submit={
      await Server.account.rename(form)
      toasts.show("Your name has been saved.", kind: :success)
    }
  >
    <Field
      label="Your name, as other guides see it"
      value={edit @draft}
      required
      autocomplete="name"
    />
    <button>"Save name"</button>
  </form>
}

view PasswordForm() {
  var is_changed = false

  <form
    class="card"
    on.submit={
      @is_changed = false
      await Server.account.change_password(form)
      form.reset()
      @is_changed = true
    }
  >
    <Field
      label="Current password"
      name="old_password"
      type="password"
      required
      autocomplete="current-password"
    />
    <Field
      label="New password"
      name="new_password"
      type="password"
      required
      autocomplete="new-password"
    />
    <button class="primary">"Change password"</button>
    <p role="status">
      if @is_changed { "Your password has been changed." }
    </p>
  </form>
}
