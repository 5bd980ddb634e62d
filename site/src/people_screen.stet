// The crew's accounts. For anyone who isn't in charge the query is refused, and they get the error
// page.
import avatar { Avatar }
import icons { Icon }
import extra/data_table { DataTable }
import widgets/dialog { Dialog }
import widgets/menus { Menu, MenuItem, RadioItem }
import widgets/toasts
import ../../share/roles { Role }
import ../../src/account
import ../../src/people { Person }
import ./layout { Field, FormButtons, Shell }

view PeopleScreen() at "/people" in Shell {
  live everyone = await Server.people.list()
  live offered = await Server.account.roles_to_give()
  live columns = [
    data_table.column("name", "Name"),
    data_table.column("email", "Email"),
    data_table.column("role", "Role"),
    data_table.actions_column("Actions"),
  ]
  live table = data_table.table(@everyone, person => person.id, @columns, default_sort: "role")
  var is_inviting = false

  <title>"People"</title>
  <header>
    <hgroup>
      <h1>"People"</h1>
      <p>
        "Producers order the show, floor managers plan the jobs, and stagehands tick theirs off."
      </p>
    </hgroup>
    <button class="primary" on.click={@is_inviting = true}>
      <Icon name={icons.plus}/>"Invite someone"
    </button>
  </header>
  <DataTable table={@table} label="People">
    view cell(person, field) {
      match field {
        "name" => <span class="row"><Avatar name={person.name}/>{person.name}</span>
        "role" => <RoleCell person={person}/>
        "actions" => if person.may_change { <PersonMenu person={person} offered={@offered}/> }
        else => "{@table.cell_text(person, field)}"
      }
    }
  </DataTable>
  if @is_inviting {
    <InviteDialog offered={@offered} on.close={@is_inviting = false}/>
  }
}

view RoleCell(person: Person) {
  <span class="row">
    {person.role.label()}
    if person.is_invited { <span class="badge">"Invited"</span> }
    if person.is_disabled {
      <span class="badge warning">"Disabled"</span>
    } else if person.role is :newcomer {
      <button
        class="small"
        aria-label="Let {person.email} in"
        on.click={await Server.people.set_role(person.id, :stagehand)}
      >
        "Let in as a stagehand"
      </button>
    }
  </span>
}

view PersonMenu(person: Person, offered: [Role]) {
  <Menu class="ghost icon" aria-label="Change {person.email}">
    view label() { <Icon name={icons.ellipsis}/> }
    for role in offered key role {
      <RadioItem checked={role == person.role} on.click={Server.people.set_role(person.id, role)}>
        {role.label()}
      </RadioItem>
    }
    <hr/>
    <MenuItem on.click={Server.people.set_disabled(person.id, not person.is_disabled)}>
      if person.is_disabled { "Enable account" } else { "Disable account" }
    </MenuItem>
    if person.is_invited {
      <MenuItem class="danger" on.click={Server.people.withdraw(person.id)}>
        "Withdraw invitation"
      </MenuItem>
    }
  </Menu>
}

view InviteDialog(offered: [Role], on.close) {
  <Dialog aria-label="Invitation" on.close={on.close()}>
    <h2>"Invite someone"</h2>
    <form
      on.submit={
        await Server.people.invite(form)
        toasts.show("The invitation is on its way.", kind: :success)
        on.close()
      }
    >
      <Field label="Their name" name="name" required autocomplete="off"/>
      <Field label="Their email" name="email" type="email" required autocomplete="off"/>
      <label>
        "Their role"
        <select name="role">
          for role in offered key role { <option value={role}>{role.label()}</option> }
        </select>
      </label>
      if offered.has(:producer) {
        <small class="muted">"A producer can demote or disable any other, including you."</small>
      }
      <FormButtons accept="Invite" on.cancel={on.close()}/>
    </form>
  </Dialog>
}
