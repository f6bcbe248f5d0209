// The managers' list of accounts. For anyone else the query is refused, and they get the error
// page.
import editing { Draft }
import icons { Icon }
import extra/data_table { DataTable, FilterOption }
import widgets/dialog { Dialog }
import widgets/menus { Menu, MenuItem }
import ../../src/people { ListedAccount }
import ../../src/roles { Role }
import ./layout { Field, FormButtons, Shell }

table role_name(role: Role) -> Str {
  :worker  => "Worker"
  :leader  => "Crew leader"
  :manager => "Manager"
}

view PeopleScreen() at "/people" in Shell {
  live everyone = await Server.people.list()
  live columns = [
    data_table.column("name", "Name"),
    data_table.column("email", "Email"),
    data_table.column("role", "Role", options: Role.all.map(it => FilterOption {
      value: it.name,
      label: role_name(it),
    })),
    data_table.actions_column("Actions"),
  ]
  live table =
    data_table.table(@everyone, account => account.id, @columns, default_sort: "-role,name")
  var is_inviting = false

  <title>"Accounts"</title>
  <header>
    <hgroup>
      <h1>"Accounts"</h1>
      <p>"Invite leaders and managers here. Workers are invited from the roster."</p>
    </hgroup>
    <button class="primary" on.click={@is_inviting = true}>
      <Icon name={icons.plus}/>"Invite someone"
    </button>
  </header>
  <DataTable table={@table} label="Accounts">
    view cell(account, field) {
      match field {
        "name" => <NameCell account={account}/>
        "role" => "{role_name(account.role)}"
        "actions" => <Actions account={account}/>
        else => "{@table.cell_text(account, field)}"
      }
    }
  </DataTable>
  if @is_inviting { <InviteDialog on.close={@is_inviting = false}/> }
}

view NameCell(account: ListedAccount) {
  <bdi>{account.name}</bdi>
  if account.is_disabled {
    " " <span class="badge danger">"Disabled"</span>
  } else if account.is_invited {
    " " <span class="badge">"Invited"</span>
  }
}

view Actions(account: ListedAccount) {
  var is_renaming = false

  <Menu class="ghost icon" aria-label="Change {account.email}">
    view label() { <Icon name={icons.ellipsis}/> }
    <MenuItem on.click={@is_renaming = true}>"Rename"</MenuItem>
    if account.may_change {
      for role in Role.all.filter(it => it != account.role) key role {
        <MenuItem on.click={await Server.people.set_role(account.id, role)}>
          "Make {role_name(role).lower_ascii()}"
        </MenuItem>
      }
      <MenuItem on.click={await Server.people.set_disabled(account.id, not account.is_disabled)}>
        if account.is_disabled { "Enable" } else { "Disable" }
      </MenuItem>
      if account.is_invited {
        <MenuItem on.click={await Server.people.withdraw(account.id)}>
          "Withdraw invitation"
        </MenuItem>
      }
    }
  </Menu>
  if @is_renaming {
    <RenameDialog account={account} on.close={@is_renaming = false}/>
  }
}

view InviteDialog(on.close) {
  <Dialog aria-label="Invite someone" on.close={on.close()}>
    <h2>"Invite someone"</h2>
    <form
      on.submit={
        await Server.people.invite(form)
        on.close()
      }
    >
      <Field label="Their name" name="name" dir="auto" required autocomplete="off" autofocus/>
      <Field label="Their email" name="email" type="email" required autocomplete="off"/>
      <label>
        "Their role"
        <select name="role">
          for role in [Role.leader, Role.manager] key role {
            <option value={role}>{role_name(role)}</option>
          }
        </select>
      </label>
      <small class="muted">
        "A manager can demote or disable any other manager, including you."
      </small>
      <FormButtons submit="Invite" on.cancel={on.close()}/>
    </form>
  </Dialog>
}

view RenameDialog(account: ListedAccount, on.close) {
  var draft = Draft.of(account.name)

  <Dialog aria-label="Rename" on.close={on.close()}>
    <h2>"Rename"</h2>
    <form
      edits={edit @draft}
      key={account.id}
      on.submit={
        await Server.people.rename(account.id, form)
        on.close()
      }
    >
      <Field label="Their name" value={edit @draft} dir="auto" required autofocus/>
      <FormButtons submit="Save" on.cancel={on.close()}/>
    </form>
  </Dialog>
}
