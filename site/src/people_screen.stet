// The agents' list of accounts. For anyone else the query is refused, and they get the error page.
import avatar { Avatar }
import widgets/dialog
import ../../src/account
import ../../src/people { Person }
import ../../src/roles { Role }
import ./layout { Field, Shell }

view PeopleScreen() at "/people" in Shell {
  live everyone = await Server.people.list()
  live is_admin = await Server.account.is_admin()

  <title>"People"</title>
  <main class="flow">
    <h1>"People"</h1>
    <div class="with-aside">
      <ul class="list">
        for person in @everyone { <PersonRow person={person} is_admin={@is_admin}/> }
      </ul>
      <aside><InviteForm is_admin={@is_admin}/></aside>
    </div>
  </main>
}

view InviteForm(is_admin: Bool) {
  <form
    class="card"
    on.submit={
      await Server.people.invite(form)
      form.reset()
    }
  >
    <h2>"Invite someone"</h2>
    <Field label="Their name" name="name" required autocomplete="off"/>
    <Field label="Their email" name="email" type="email" required autocomplete="off"/>
    <label>
      "Their role"
      <select name="role">
        for role in Role.all.filter(it => is_admin or it is :seller) key role {
          <option value={role}>{role.name}</option>
        }
      </select>
    </label>
    if is_admin {
      <p class="muted">"An admin can demote or disable any other admin, including you."</p>
    }
    <button class="primary">"Invite"</button>
  </form>
}

// Disabling a seller or making them an agent withdraws their loads, which can't be undone.
fn may_go_ahead(person: Person) -> Bool {
  if person.role is not :seller or person.is_disabled or person.is_invited { return true }
  await dialog.confirm(
    "Take {person.name} out of the market?",
    detail: "This withdraws their unshipped loads for good, and cancels their acceptances.",
    accept: "Go ahead",
    is_destructive: true,
  )
}

view PersonRow(person: Person, is_admin: Bool) {
  <li tabindex="-1">
    <Avatar name={person.name}/>
    <div>
      "{person.name} "
      if person.role is not :seller { <span class="badge primary">{person.role.name}</span> }
      if person.is_invited { <span class="badge">"invited"</span> }
      if person.is_disabled { <span class="badge danger">"disabled"</span> }
      <small>{person.email}</small>
    </div>
    if person.may_change {
      for role in Role.all.filter(it => is_admin and it != person.role) key role {
        <button
          class="ghost small"
          aria-label="Make {person.email} {role.name}"
          on.click={if await may_go_ahead(person) { await Server.people.set_role(person.id, role) }}
        >
          "Make {role.name}"
        </button>
      }
      verb = if person.is_disabled { "Enable" } else { "Disable" }
      <button
        class="ghost small"
        aria-label="{verb} {person.email}"
        on.click={
          if await may_go_ahead(person) {
            await Server.people.set_disabled(person.id, not person.is_disabled)
          }
        }
      >
        {verb}
      </button>
      if person.is_invited {
        <button
          class="ghost small"
          aria-label="Delete {person.email}"
          on.click={await Server.people.withdraw(person.id)}
        >
          "Delete"
        </button>
      }
    }
  </li>
}
