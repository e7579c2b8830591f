// The secretary's list of accounts. For anyone else the query is refused, and they get the error
// page.
import widgets/dialog
import widgets/toasts
import ../../src/people { Person }
import ../../src/roles { Role }
import ./layout { Field, Layout }
import ./manual { Appendix, Heading }

view PeopleScreen() at "/people" in Layout {
  live everyone = await Server.people.list()

  <Appendix
    letter="B"
    title="People"
    lead="A member is a lifter or a coach. To hand over the book, make someone a secretary."
  />
  <div class="beside">
    <section class="stack">
      <Heading number={1} title="Accounts"/>
      <ul class="list">
        for person in @everyone { <PersonRow person={person}/> }
      </ul>
    </section>
    <section class="stack">
      <Heading number={2} title="Invite someone"/>
      <InviteForm/>
    </section>
  </div>
}

view InviteForm() {
  <form
    on.submit={
      await Server.people.invite(form)
      form.reset()
    }
  >
    <Field label="Their name" name="name" required autocomplete="off"/>
    <Field label="Their email" name="email" type="email" required autocomplete="off"/>
    <label>
      "Their role"
      <select name="role">
        for role in Role.all key role {
          <option value={role}>{role.name}</option>
        }
      </select>
    </label>
    <p class="muted">
      "A secretary sees every claim, and can demote or disable any other secretary, including you."
    </p>
    <button class="primary">"Invite"</button>
  </form>
}

view PersonRow(person: Person) {
  // The server is sent the number that she was asked about, even if the row changes meanwhile.
  action clear_claims(count: Int) {
    skip if running

    claims = count.with_noun("claim", "claims")
    if await dialog.confirm(
      "Delete {claims}?",
      detail: "That's every waiting or declined claim of {person.email}. Approved and withdrawn claims will stay.",
      accept: "Delete for good",
      is_destructive: true,
    ) {
      await Server.people.clear_claims(person.id, count)
      toasts.show("You've deleted {claims}.", kind: :success)
    }
  }

  <li tabindex="-1">
    <div>
      "{person.name} ({person.email})"
      <small>
        {person.role.name}
        if person.is_invited { ", invited" }
      </small>
    </div>
    if person.may_change {
      for role in Role.all.filter(it => it != person.role) key role {
        <button
          aria-label="Make {person.email} {role.name}"
          on.click={await Server.people.set_role(person.id, role)}
        >
          "Make {role.name}"
        </button>
      }
      verb = if person.is_disabled { "Enable" } else { "Disable" }
      <button
        aria-label="{verb} {person.email}"
        on.click={await Server.people.set_disabled(person.id, not person.is_disabled)}
      >
        {verb}
      </button>
      // The question would close if its button went, and she wouldn't be told why.
      if person.claims_to_clear > 0 or clear_claims.running {
        <button
          aria-label="Clear claims of {person.email}"
          on.click={clear_claims(person.claims_to_clear)}
        >
          "Clear claims"
        </button>
      }
      if person.is_invited {
        <button
          aria-label="Delete {person.email}"
          on.click={await Server.people.withdraw(person.id)}
        >
          "Delete"
        </button>
      }
    }
  </li>
}
