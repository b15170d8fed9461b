// The maintainers' list of accounts. For anyone else the query is refused, and they get the error
// page.
import avatar { Avatar }
import icons { Icon }
import widgets/menus
import widgets/toasts
import ../../src/account
import ../../src/people { Person }
import ../../src/roles { Role }
import ./layout { Field }
import ./shell { Shell }

const team_roles: List<Role> = [:helper, :maintainer, :admin]

view PeopleScreen() at "/people" in Shell {
  live everyone = await Server.people.list()
  live me = await Server.account.me()
  live waiting = @everyone.filter(is_waiting)
  live is_admin = @me.role is :admin

  <title>"People"</title>
  <header>
    <hgroup>
      <h1>"People"</h1>
      <p>"Helpers use and add answers. Maintainers also fix them and take them back."</p>
    </hgroup>
  </header>
  <div class="with-aside">
    <div class="stack">
      if not @waiting.is_empty() {
        <h2>"Waiting to be let in"</h2>
        <ul class="list">
          for person in @waiting { <PersonRow person={person} is_admin={@is_admin}/> }
        </ul>
      }
      <h2>"The team"</h2>
      <ul class="list">
        for person in @everyone if not is_waiting(person) {
          <PersonRow person={person} is_admin={@is_admin}/>
        }
      </ul>
    </div>
    <InvitationForm is_admin={@is_admin}/>
  </div>
}

fn is_waiting(person: Person) -> Bool { person.role is :newcomer and not person.is_disabled }

view PersonRow(person: Person, is_admin: Bool) {
  <li tabindex="-1">
    <Avatar name={person.name}/>
    <div>
      {person.name}
      <small>{person.email}</small>
      if person.invited_by is some(sender) { <small class="sender">"Invited by {sender}"</small> }
    </div>
    if person.is_invited { <span class="badge">"invited"</span> }
    if person.is_disabled { <span class="badge warning">"disabled"</span> }
    if is_waiting(person) {
      <button aria-label="Let {person.email} in" on.click={await Server.people.let_in(person.id)}>
        "Let in"
      </button>
    } else {
      <span class="badge" class.primary={person.role is :maintainer | :admin}>
        {person.role.name}
      </span>
    }
    <PersonMenu person={person} is_admin={is_admin}/>
  </li>
}

view PersonMenu(person: Person, is_admin: Bool) {
  <menus.Menu
    class="ghost icon"
    aria-label="Change {person.email}"
    disabled={not person.may_change}
  >
    view label() { <Icon name={icons.ellipsis}/> }
    for role in team_roles.filter(it => is_admin and it != person.role) key role {
      <menus.MenuItem on.click={await Server.people.set_role(person.id, role)}>
        "Make {role.name}"
      </menus.MenuItem>
    }
    <menus.MenuItem on.click={await Server.people.set_disabled(person.id, not person.is_disabled)}>
      if person.is_disabled { "Enable" } else { "Disable" }
    </menus.MenuItem>
    if person.is_invited {
      <menus.MenuItem on.click={await Server.people.withdraw(person.id)}>
        "Withdraw invitation"
      </menus.MenuItem>
    }
  </menus.Menu>
}

view InvitationForm(is_admin: Bool) {
  <form
    class="card"
    on.submit={
      await Server.people.invite(form)
      form.reset()
      toasts.show("The invitation is on its way.", kind: :success)
    }
  >
    <h2>"Invite someone"</h2>
    <Field label="Their name" name="name" required autocomplete="off"/>
    <Field label="Their email" name="email" type="email" required autocomplete="off"/>
    <label>
      "Their role"
      <select name="role">
        for role in team_roles.filter(it => is_admin or it is :helper) key role {
          <option value={role}>{role.name}</option>
        }
      </select>
    </label>
    if is_admin {
      <p class="muted">"An admin can demote or disable any other admin, including you."</p>
    }
    <button class="primary">"Invite"</button>
  </form>
}
