// A user's own account.
import editing { Draft }
import widgets/toasts
import ../../src/account
import ./layout { Field, Shell }

view AccountScreen() at "/account" in Shell {
  live name = await Server.account.my_name()
  var is_changed = false

  <title>"Your account"</title>
  <h1>"Your account"</h1>
  if account.UserName.of(@name) is some(saved) { <NameForm saved={saved}/> }
  <form
    class="card short-form"
    on.submit={
      @is_changed = false
      await Server.account.change_password(form)
      form.reset()
      @is_changed = true
    }
  >
    <Field
      label="Current password"
      name="old_password"
      type="password"
      required
      autocomplete="current-password"
    />
    <Field
      label="New password"
      name="new_password"
      type="password"
      required
      autocomplete="new-password"
    />
    <button class="primary">"Change password"</button>
    <p role="status">
      if @is_changed { "Your password has been changed." }
    </p>
  </form>
}

view NameForm(saved: account.UserName) {
  var draft = Draft.of(saved)

  <form
    class="card short-form"
    edits={edit @draft}
    key={1}
    on.submit={
      await Server.account.rename(form)
      toasts.show("Your name has been changed.", kind: :success)
    }
  >
    // A draft of one text has no named fields, so this says where a refusal is shown.
    <fieldset name="name">
      <Field
        label="Your name, as the ledger shows it"
        value={edit @draft}
        required
        autocomplete="name"
      />
    </fieldset>
    <button>"Change name"</button>
  </form>
}
