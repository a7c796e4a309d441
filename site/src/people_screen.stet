// The agents' list of accounts. For anyone else the query is refused, and they get the error page.
import avatar { Avatar }
import widgets/dialog
import ../../src/account
import ../../src/people { Person }
import ../../src/roles { Role }
import ./layout { Field, Shell }

view PeopleScreen() at "/people" in Shell {
  live everyone = await Server.people.list()
  live is_admin = await Server.account.is_admin()

  <title>"People"</title>
  <main class="flow">
    <h1>"People"</h1>
    <div class="with-aside">
      <ul class="list">
        for person in @everyone { <PersonRow person={person} is_admin={@is_admin}/> }
      </ul>
      <aside><InviteForm is_admin={@is_admin}/></aside>
    </div>
  </main>
}

view InviteForm(is_admin: Bool) {
  <form
    class="card"
    on.submit={
      await Server.people.invite(form)
      form.reset()
    }
  >
    <h2>"Invite someone"</h2>
    <Field label="Their name" name="name" required autocomplete="off"/>
    <Field label="Their email" name="email" type="email" required autocomplete="off"/>
    <label>
      "Their role"
      <select name="role">
        for role in Role.all.filter(it => is_admin or it is :seller) key role {
          <option value={role}>{role.name}</option>
        }
      </select>
    </label>
    if is_admin {
      <p class="muted">"An admin can demote or disable any other admin, including you."</p>
    }
    <button class="primary">"Invite"</button>
  </form>
}

type Act = make(Role) | disable

data Question { title: Text, detail: Text, accept: Text }

table with_article(role: Role) -> Str {
  :seller => "a seller"
  :agent  => "an agent"
  :admin  => "an admin"
}

// Names needn't be unique, so this gives the address too.
fn question_for(person: Person, act: Act) -> Question {
  Person { name, email, .. } = person
  match act {
    :make(role) => Question {
      title: "Make {name} ({email}) {with_article(role)}?",
      detail: with_warning("{name} becomes {with_article(role)}.", person),
      accept: "Yes, make {role.name}",
    }
    :disable => Question {
      title: "Disable {name} ({email})?",
      detail: with_warning("{name} can't sign in until they're enabled again.", person),
      accept: "Yes, disable",
    }
  }
}

fn with_warning(outcome: Str, person: Person) -> Text {
  if warning_for(person) is some(warning) { "{outcome} {warning}" } else { outcome }
}

// What's lost for good when someone is disabled, or leaves their role.
fn warning_for(person: Person) -> Str? {
  if person.is_invited { return none }
  match person.role {
    :seller if not person.is_disabled =>
      "This withdraws their unshipped loads for good, and cancels their acceptances."
    :admin => "This withdraws every unused invitation to be an agent or an admin, whoever sent it."
    else => none
  }
}

// Asks again if the person has changed meanwhile, so that the question is no longer the right one.
fn ask_then_do(person: Person, act: Act) {
  var asked = question_for(person, act)
  while await dialog.confirm(
    asked.title,
    detail: asked.detail,
    accept: asked.accept,
    is_destructive: true,
  ) {
    everyone = await Server.people.list()
    latest = everyone.first_where(it => it.id == person.id) else person
    changes_nothing = act == :make(latest.role) or (act is :disable and latest.is_disabled)
    if changes_nothing or question_for(latest, act) == asked {
      return await carry_out(person.id, act)
    }

    asked = question_for(latest, act)
  }
}

fn carry_out(id: Str, act: Act) {
  match act {
    :make(role) => await Server.people.set_role(id, role)
    :disable => await Server.people.set_disabled(id, true)
  }
}

view PersonRow(person: Person, is_admin: Bool) {
  <li tabindex="-1">
    <Avatar name={person.name}/>
    <div>
      "{person.name} "
      if person.role is not :seller { <span class="badge primary">{person.role.name}</span> }
      if person.is_invited { <span class="badge">"invited"</span> }
      if person.is_disabled { <span class="badge danger">"disabled"</span> }
      <small>{person.email}</small>
    </div>
    if person.may_change {
      for role in Role.all.filter(it => is_admin and it != person.role) key role {
        <button
          class="ghost small"
          aria-label="Make {person.email} {role.name}"
          on.click={await ask_then_do(person, :make(role))}
        >
          "Make {role.name}"
        </button>
      }
      verb = if person.is_disabled { "Enable" } else { "Disable" }
      <button
        class="ghost small"
        aria-label="{verb} {person.email}"
        on.click={
          if person.is_disabled {
            await Server.people.set_disabled(person.id, false)
          } else {
            await ask_then_do(person, :disable)
          }
        }
      >
        {verb}
      </button>
      if person.is_invited {
        <button
          class="ghost small"
          aria-label="Delete {person.email}"
          on.click={await Server.people.withdraw(person.id)}
        >
          "Delete"
        </button>
      }
    }
  </li>
}
