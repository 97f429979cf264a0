// The admins' list of accounts. For anyone else the query is refused, and they get the error page.
import editing { Draft }
import icons { Icon }
import extra/data_table { DataTable }
import widgets/menus
import widgets/toasts
import ../../src/people { Person }
import ../../src/roles { Role }
import ./forms { Field, FormDialog }
import ./layout { Shell }

view PeopleScreen() at "/people" in Shell {
  live everyone = await Server.people.list()
  live columns = [
    data_table.column("name", "Name"),
    data_table.column("email", "Email"),
    data_table.column("role", "Role", filter: true),
    data_table.column("status", "Status", has_data: false),
    data_table.actions_column("Actions"),
  ]
  live table = data_table.table(@everyone, it => it.id, @columns, default_sort: "name")
  var is_inviting = false
  var renamed_id: Text? = none

  <title>"People"</title>
  <header>
    <hgroup>
      <h1>"People"</h1>
      <p>"Give each person just one account, or she could confirm her own entries from another."</p>
    </hgroup>
    <button class="primary" on.click={@is_inviting = true}>
      <Icon name={icons.plus}/>"Invite someone"
    </button>
  </header>
  <DataTable table={@table} label="People">
    view cell(person, field) {
      match field {
        "status" => <AccountStatus person={person}/>
        "actions" => <PersonMenu person={person} on.rename={@renamed_id = person.id}/>
        else => "{@table.cell_text(person, field)}"
      }
    }
  </DataTable>
  if @everyone.first_where(it => it.id == @renamed_id) is some(person) {
    <RenamePersonDialog person={person} on.close={@renamed_id = none}/>
  }
  if @is_inviting { <InviteDialog on.close={@is_inviting = false}/> }
}

view AccountStatus(person: Person) {
  if person.is_disabled {
    <span class="badge danger">"Disabled"</span>
  } else if person.is_invited {
    <span class="badge warning">"Invited"</span>
  } else {
    <span class="badge success">"Active"</span>
  }
}

view PersonMenu(person: Person, on.rename) {
  <menus.Menu class="ghost icon small" aria-label="Change {person.email}">
    view label() { <Icon name={icons.ellipsis}/> }
    <menus.MenuItem on.click={on.rename()}>"Rename"</menus.MenuItem>
    if person.may_change { <AccessItems person={person}/> }
  </menus.Menu>
}

view AccessItems(person: Person) {
  for role in Role.all if role != person.role {
    <menus.MenuItem on.click={Server.people.set_role(person.id, role)}>
      "Make {role.name}"
    </menus.MenuItem>
  }
  <menus.MenuItem on.click={Server.people.set_disabled(person.id, not person.is_disabled)}>
    if person.is_disabled { "Enable" } else { "Disable" }
  </menus.MenuItem>
  if person.is_invited {
    <menus.MenuItem on.click={Server.people.withdraw(person.id)}>
      "Withdraw the invitation"
    </menus.MenuItem>
  }
}

// This can't be shared with a collection's, since a draft has to have a known type.
view RenamePersonDialog(person: Person, on.close) {
  var draft = Draft.of(person.name)

  <FormDialog
    title="Rename {person.email}"
    label="Renaming"
    submit="Save"
    edits={edit @draft}
    key={person.id}
    on.submit={
      await Server.people.rename(person.id, form)
      await on.close()
    }
    on.close={on.close()}
  >
    <Field label="Name on entries" value={edit @draft} required autofocus/>
  </FormDialog>
}

table duties(role: Role) -> Str {
  :curator => "Curator: finds chains and saves plans"
  :tester  => "Tester: also writes and confirms entries"
  :admin   => "Admin: also manages accounts, including yours"
}

view InviteDialog(on.close) {
  <FormDialog
    title="Invite a colleague"
    label="Invitation"
    submit="Invite"
    on.submit={
      await Server.people.invite(form)
      toasts.show("A link to choose a password is on its way.", kind: :success)
      await on.close()
    }
    on.close={on.close()}
  >
    <Field label="Their name" name="name" required autocomplete="off" autofocus/>
    <Field label="Their email" name="email" type="email" required autocomplete="off"/>
    <label>
      "Their role"
      <select name="role">
        for role in Role.all { <option value={role}>{duties(role)}</option> }
      </select>
    </label>
  </FormDialog>
}
