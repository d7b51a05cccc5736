// A user's own account.
import calls { Edit }
import editing { Draft }
import form_state
import widgets/toasts
import ../../src/account
import ./layout { Field, Shell }
import ./saving

view AccountScreen() at "/account" in Shell {
  live name = await Server.account.my_name()

  <title>"Your account"</title>
  <h1>"Your account"</h1>
  <NameForm name={@name}/>
  <PasswordForm/>
}

view NameForm(name: Text) {
  var draft = Draft.of(name)

  <form
    class="card short-form"
    edits={edit @draft}
    key={1}
    on.submit={
      await rename(form)
      toasts.show("Your name has been changed.", kind: :success)
    }
  >
    <Field label="Name" value={edit @draft} required hint="The other players see this."/>
    <button>"Change name"</button>
  </form>
}

fn rename(change: Edit<Text>) {
  await saving.carry_out(
    () => await Server.account.rename(change),
    stands: _ => await Server.account.my_name() == form_state.typed(change),
  )
}

view PasswordForm() {
  var is_changed = false

  <form
    class="card short-form"
    on.submit={
      @is_changed = false
      await Server.account.change_password(form)
      form.reset()
      @is_changed = true
    }
  >
    <Field
      label="Current password"
      name="old_password"
      type="password"
      required
      autocomplete="current-password"
    />
    <Field
      label="New password"
      name="new_password"
      type="password"
      required
      autocomplete="new-password"
    />
    <button>"Change password"</button>
    <p role="status">
      if @is_changed { "Your password has been changed." }
    </p>
  </form>
}
