// The staff's list of accounts. For anyone else the query is refused, and they get the error page.
import avatar { Avatar }
import icons { Icon }
import extra/data_table { DataTable, column }
import widgets/dialog
import widgets/menus
import ../../src/account
import ../../src/people { LostRole, Person }
import ../../src/roles { Role }
import ./domains_form { DomainsCard }
import ./layout { Field }
import ./shell { Shell }

// These stay until they're dismissed, since nothing else says which roles there are to give back.
var lost_roles: List<LostRole> = []

view PeopleScreen() at "/people" in Shell {
  live everyone = await Server.people.list()
  live is_admin = await Server.account.is_admin()
  live columns = [
    column("name", "Name"),
    column("email", "Email"),
    column("role", "Role", filter: true),
    data_table.actions_column("Actions"),
  ]
  live table = data_table.table(@everyone, person => person.id, @columns, default_sort: "name")
  var is_inviting = false

  <title>"People"</title>
  <header>
    <hgroup>
      <h1>"People"</h1>
      <p>"You can lend to someone as soon as you've invited them."</p>
    </hgroup>
    <button class="primary" on.click={@is_inviting = true}>
      <Icon name={icons.user_plus}/>"Invite someone"
    </button>
  </header>
  if @is_admin { <DomainsCard/> }
  if @is_admin and not @lost_roles.is_empty() { <LostRolesAlert key={@lost_roles.size}/> }
  <DataTable table={@table} label="People">
    view cell(person, field) {
      match field {
        "name" => <span class="item-label"><Avatar name={person.name}/>{person.name}</span>
        "email" => "{person.email}"
        "role" => <RoleBadges person={person}/>
        else => if person.may_change { <PersonMenu person={person} is_admin={@is_admin}/> }
      }
    }
  </DataTable>
  if @is_inviting {
    <InviteDialog is_admin={@is_admin} on.close={@is_inviting = false}/>
  }
}

view RoleBadges(person: Person) {
  <span class="buttons">
    <span class="badge" class.primary={person.role is not :student}>{person.role.name}</span>
    if person.is_invited { <span class="badge warning">"invited"</span> }
    if person.is_disabled { <span class="badge danger">"disabled"</span> }
  </span>
}

view PersonMenu(person: Person, is_admin: Bool) {
  action disable() {
    skip if running

    detail = "They'll be signed out, and their recalls will be canceled. Their loans and fees stay, and they'll still be emailed about what they have out."
    if await dialog.confirm(
      "Disable {person.name}?",
      detail: detail,
      accept: "Disable them",
      is_destructive: true,
    ) {
      @lost_roles.extend(await Server.people.set_disabled(person.id, true))
    }
  }

  <menus.Menu class="ghost icon small" aria-label="Change {person.email}">
    view label() { <Icon name={icons.ellipsis}/> }
    for role in Role.all.filter(it => is_admin and it != person.role) key role {
      <menus.MenuItem on.click={@lost_roles.extend(await Server.people.set_role(person.id, role))}>
        "Make {role.name}"
      </menus.MenuItem>
    }
    if person.is_disabled {
      <menus.MenuItem on.click={Server.people.set_disabled(person.id, false)}>
        "Enable"
      </menus.MenuItem>
    } else {
      <menus.MenuItem on.click={disable()}>"Disable"</menus.MenuItem>
    }
    if person.is_invited {
      <menus.MenuItem on.click={Server.people.withdraw(person.id)}>
        "Withdraw invitation"
      </menus.MenuItem>
    }
  </menus.Menu>
}

// This takes the focus, which brings it into view from far down the table.
view LostRolesAlert() {
  <div class="alert warning lost-roles" role="alert" tabindex="-1" autofocus>
    <div>
      <p>
        "An admin was removed, so these invitations now only make students. You can give the roles back."
      </p>
      <ul>
        for i, lost in @lost_roles key i { <li>"{lost.email} (was {lost.role.name})"</li> }
      </ul>
    </div>
    <button class="small" on.click={@lost_roles.clear()}>"Dismiss"</button>
  </div>
}

view InviteDialog(is_admin: Bool, on.close) {
  <dialog.Dialog aria-label="New invitation" on.close={on.close()}>
    <form
      on.submit={
        await Server.people.invite(form)
        await on.close()
      }
    >
      <h2>"New invitation"</h2>
      <Field label="Their name" name="name" required autocomplete="off" autofocus/>
      <Field label="Their email" name="email" type="email" required autocomplete="off"/>
      <label>
        "Their role"
        <select name="role">
          for role in Role.all.filter(it => is_admin or it is :student) key role {
            <option value={role}>{role.name}</option>
          }
        </select>
      </label>
      if is_admin {
        <p class="muted">
          "Staff see who holds and recalls each item. An admin can also demote or disable any other admin, including you."
        </p>
      }
      <footer>
        <button type="button" on.click={on.close()}>"Cancel"</button>
        <button class="primary">"Invite"</button>
      </footer>
    </form>
  </dialog.Dialog>
}
