// The technicians' list of accounts. Anyone else is refused, and gets the error page.
import avatar { Avatar }
import icons { Icon }
import widgets/menus { Menu, MenuItem }
import ../../src/people { Person }
import ../../src/roles { Role }
import ./layout { Field, Shell }

view PeopleScreen() at "/crew" in Shell {
  live everyone = await Server.people.list()

  <title>"Crew"</title>
  <header>
    <hgroup>
      <h1>"Crew"</h1>
      <p>"Only the people that you invite can sign in."</p>
    </hgroup>
  </header>
  <div class="with-aside">
    <ul class="list">
      for person in @everyone { <PersonRow person={person}/> }
    </ul>
    <InvitationForm/>
  </div>
}

view InvitationForm() {
  <form
    class="card"
    on.submit={
      await Server.people.invite(form)
      form.reset()
    }
  >
    <h2>"Invite someone"</h2>
    <Field label="Their name" name="name" required autocomplete="off"/>
    <Field label="Their email" name="email" type="email" required autocomplete="off"/>
    <label>
      "Their role"
      <select name="role">
        for role in Role.all key role { <option value={role}>{role.name}</option> }
      </select>
    </label>
    <p class="muted">
      "They'll get a link by email. A technician can demote or disable any other, including you."
    </p>
    <button class="primary">"Invite"</button>
  </form>
}

view PersonRow(person: Person) {
  <li tabindex="-1">
    <Avatar name={person.name}/>
    <div>{person.name}<small>{person.email}</small></div>
    if person.role is :technician { <span class="badge primary">"Technician"</span> }
    if person.is_invited { <span class="badge">"Invited"</span> }
    if person.is_disabled { <span class="badge warning">"Disabled"</span> }
    if person.may_change { <PersonMenu person={person}/> }
  </li>
}

view PersonMenu(person: Person) {
  live other_role = if person.role is :crew { Role.technician } else { Role.crew }

  <Menu class="ghost icon" aria-label="Manage {person.name}">
    view label() { <Icon name={icons.ellipsis}/> }
    <MenuItem on.click={Server.people.set_role(person.id, @other_role)}>
      "Make {@other_role.name}"
    </MenuItem>
    if person.is_invited {
      <MenuItem on.click={Server.people.withdraw(person.id)}>"Withdraw the invitation"</MenuItem>
    } else {
      <MenuItem on.click={Server.people.set_disabled(person.id, not person.is_disabled)}>
        if person.is_disabled { "Enable" } else { "Disable" }
      </MenuItem>
    }
  </Menu>
}
