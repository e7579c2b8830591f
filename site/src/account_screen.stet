// A user's own account.
import editing { Draft }
import widgets/toasts
import ../../src/account { UserName }
import ./layout { Field, Layout }
import ./manual { Appendix }

view AccountScreen() at "/account" in Layout {
  live name = await Server.account.my_name()

  <Appendix
    letter="A"
    title="Your account"
    lead="Your name goes with each claim that you send or decide."
  />
  <div class="columns">
    <NameForm name={@name}/>
    <PasswordForm/>
  </div>
}

view NameForm(name: UserName) {
  var draft = Draft.of(name)

  <form
    class="card"
    edits={edit @draft}
    key={1}
    on.submit={
      await Server.account.rename(form)
      toasts.show("Your name has been changed.", kind: :success)
    }
  >
    // The draft is one text and has no field names, so this tells a refusal where to stand.
    <fieldset name="name">
      <Field label="Your name" value={edit @draft} required autocomplete="name"/>
    </fieldset>
    <button>"Change name"</button>
  </form>
}

view PasswordForm() {
  <form
    class="card"
    on.submit={
      await Server.account.change_password(form)
      form.reset()
      toasts.show("Your password has been changed.", kind: :success)
    }
  >
    <Field
      label="Current password"
      name="old_password"
      type="password"
      required
      autocomplete="current-password"
    />
    <Field
      label="New password"
      name="new_password"
      type="password"
      required
      autocomplete="new-password"
    />
    <button>"Change password"</button>
  </form>
}
