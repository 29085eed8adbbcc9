// The managers' list of accounts. For anyone else the query is refused, and they get the error
// page.
import avatar { Avatar }
import ../../src/people { Person }
import ../../src/roles { Role }
import ./layout { Field, Shell }

view PeopleScreen() at "/people" in Shell {
  live everyone = await Server.people.list()

  <title>"People"</title>
  <header>
    <hgroup>
      <h1>"People"</h1>
      <p>"To give someone a supply to look after, edit that supply."</p>
    </hgroup>
  </header>
  <div class="main-and-side">
    <ul class="list people">
      for person in @everyone { <PersonRow person={person}/> }
    </ul>
    <InviteForm/>
  </div>
}

view InviteForm() {
  <form
    class="card"
    on.submit={
      await Server.people.invite(form)
      form.reset()
    }
  >
    <h2>"Invite someone"</h2>
    <Field label="Their name" name="name" required autocomplete="off"/>
    <Field label="Their email" name="email" type="email" required autocomplete="off"/>
    <label>
      "Their role"
      <select name="role">
        for role in Role.all key role {
          <option value={role}>{role.name}</option>
        }
      </select>
    </label>
    <small class="muted">"A manager can change the route, and can demote or disable you."</small>
    <button class="primary">"Invite"</button>
  </form>
}

view PersonRow(person: Person) {
  <li tabindex="-1">
    <Avatar name={person.name}/>
    <div>
      <div class="row tight">
        <b>{person.name}</b>
        <span class="badge" class.primary={person.role is :manager}>{person.role.name}</span>
        if person.is_invited { <span class="badge warning">"invited"</span> }
        if person.is_disabled { <span class="badge danger">"disabled"</span> }
      </div>
      <small>{person.email}</small>
    </div>
    if person.may_change { <PersonButtons person={person}/> }
  </li>
}

view PersonButtons(person: Person) {
  live other_role = if person.role is :manager { Role.crew } else { Role.manager }
  live verb = if person.is_disabled { "Enable" } else { "Disable" }

  <span class="row tight">
    <button
      class="small"
      aria-label="Make {person.email} {@other_role.name}"
      on.click={await Server.people.set_role(person.id, @other_role)}
    >
      "Make {@other_role.name}"
    </button>
    <button
      class="small"
      aria-label="{@verb} {person.email}"
      on.click={await Server.people.set_disabled(person.id, not person.is_disabled)}
    >
      {@verb}
    </button>
    if person.is_invited {
      <button
        class="small"
        aria-label="Withdraw {person.email}"
        on.click={await Server.people.withdraw(person.id)}
      >
        "Withdraw"
      </button>
    }
  </span>
}
