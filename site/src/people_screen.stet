// The supervisors' list of accounts. For anyone else the query is refused.
import avatar { Avatar }
import widgets/menus
import ../../src/people { Person }
import ../../src/roles { Role }
import ./layout { Field, Shell }
import ./words { role_title }

view PeopleScreen() at "/people" in Shell {
  live everyone = await Server.people.list()

  <title>"People"</title>
  <header>
    <hgroup>
      <h1>"People"</h1>
      <p>"Someone who joins by themselves sees nothing until you give them a role."</p>
    </hgroup>
  </header>
  <div class="columns">
    <ul class="list wide people">
      for person in @everyone.sorted_by(it => (it.is_disabled, Int(it.role))) {
        <PersonRow person={person}/>
      }
    </ul>
    <InvitationForm/>
  </div>
}

view PersonRow(person: Person) {
  <li tabindex="-1">
    <Avatar name={person.name}/>
    <div>{person.name}<small>{person.email}</small></div>
    if person.is_invited { <span class="badge">"Invited"</span> }
    if person.is_disabled { <span class="badge danger">"Disabled"</span> }
    <span class="badge {badge_color(person.role)}">{role_title(person.role)}</span>
    if person.may_change { <PersonMenu person={person}/> }
  </li>
}

table badge_color(role: Role) -> Literal {
  :newcomer   => "warning"
  :patrol     => "hue-2"
  :call_taker => "hue-4"
  :supervisor => "primary"
}

view PersonMenu(person: Person) {
  <menus.Menu class="small" aria-label="Change {person.email}">
    view label() { "Change" }
    for role in Role.all if role != person.role and role is not :newcomer {
      <menus.MenuItem on.click={await Server.people.set_role(person.id, role)}>
        "Make them a {role_title(role).lower_ascii()}"
      </menus.MenuItem>
    }
    <menus.MenuItem on.click={await Server.people.set_disabled(person.id, not person.is_disabled)}>
      if person.is_disabled { "Enable" } else { "Disable" }
    </menus.MenuItem>
    if person.is_invited {
      <menus.MenuItem on.click={await Server.people.withdraw(person.id)}>
        "Withdraw the invitation"
      </menus.MenuItem>
    }
  </menus.Menu>
}

view InvitationForm() {
  <form
    class="card"
    on.submit={
      await Server.people.invite(form)
      form.reset()
    }
  >
    <h2>"Invite someone"</h2>
    <Field label="Their name" name="name" required autocomplete="off"/>
    <Field label="Their email" name="email" type="email" required autocomplete="off"/>
    <label>
      "Their role"
      <select name="role">
        for role in Role.all if role is not :newcomer {
          <option value={role}>{role_title(role)}</option>
        }
      </select>
    </label>
    <p class="muted">"A supervisor can demote or disable any other supervisor, including you."</p>
    <button class="primary">"Invite"</button>
  </form>
}
