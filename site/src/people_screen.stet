// The office managers' list of accounts. For anyone else the query is refused, and they get the
// error page.
import avatar { Avatar }
import fields
import icons { Icon }
import locale
import extra/data_table
import widgets/dialog
import widgets/menus
import widgets/toasts
import ../../src/account
import ../../src/people { Person, Withdrawn }
import ../../src/roles { Role }
import ./layout { Field, Shell }

table role_title(role: Role) -> Str {
  :member => "Employee"
  :staff  => "Office manager"
  :admin  => "Admin"
}

view PeopleScreen() at "/people" in Shell {
  live everyone = await Server.people.list()
  live is_admin = await Server.account.is_admin()
  var is_inviting = false

  <title>"People"</title>
  <main class="flow">
    <header>
      <hgroup>
        <h1>"People"</h1>
        <p>"Only those who are invited can see or book the rooms."</p>
      </hgroup>
      <button class="primary" on.click={@is_inviting = true}>
        <Icon name={icons.user_plus}/>"Invite someone"
      </button>
    </header>
    <PeopleTable everyone={@everyone} is_admin={@is_admin}/>
    if @is_inviting {
      <InviteDialog is_admin={@is_admin} on.close={@is_inviting = false}/>
    }
  </main>
}

// The table finds each column's field by its name, and searches the fields, not what's drawn.
// So `role_words` has all that the Role column shows.
data PersonRow { person: Person, role_words: Text }

PersonRow is fields.Fields

fn PersonRow.of(person: Person) -> PersonRow {
  var role_words = Text(role_title(person.role))
  if person.is_invited { role_words += " Invited" }
  if person.is_disabled { role_words += " Disabled" }
  PersonRow { person, role_words }
}

view PeopleTable(everyone: List<Person>, is_admin: Bool) {
  live columns = [
    data_table.column("person.name", "Name"),
    data_table.column("person.email", "Email"),
    data_table.column("person.role", "Role", searchable: false, also_shows: ["role_words"]),
    data_table.actions_column("Actions"),
  ]
  live rows = everyone.map(person => PersonRow.of(person))
  live table = data_table.table(@rows, row => row.person.id, @columns, default_sort: "person.name")

  <data_table.DataTable table={@table} label="Accounts">
    view cell(row, field) {
      person = row.person
      match field {
        "person.name" => <span class="row"><Avatar name={person.name}/>{person.name}</span>
        "person.email" => "{person.email}"
        "person.role" => <span class="row">
          {role_title(person.role)}
          if person.is_invited { <span class="badge">"Invited"</span> }
          if person.is_disabled { <span class="badge danger">"Disabled"</span> }
        </span>
        else => if person.may_change { <PersonMenu person={person} is_admin={is_admin}/> }
      }
    }
  </data_table.DataTable>
}

view PersonMenu(person: Person, is_admin: Bool) {
  <menus.Menu class="ghost icon small" aria-label="Change {person.email}">
    view label() { <Icon name={icons.ellipsis}/> }
    for role in Role.all.filter(it => is_admin and it != person.role) key role {
      <menus.MenuItem on.click={report(await Server.people.set_role(person.id, role))}>
        "Make {role_title(role).lower_ascii()}"
      </menus.MenuItem>
    }
    <menus.MenuItem
      on.click={report(await Server.people.set_disabled(person.id, not person.is_disabled))}
    >
      if person.is_disabled { "Enable" } else { "Disable" }
    </menus.MenuItem>
    if person.is_invited {
      <menus.MenuItem on.click={await Server.people.withdraw(person.id)}>
        "Withdraw invitation"
      </menus.MenuItem>
    }
  </menus.Menu>
}

// This stays until it's dismissed, since their addresses are no longer listed anywhere.
fn report(withdrawn: [Withdrawn]) {
  if withdrawn.is_empty() { return }
  whose = locale.list(withdrawn.map(it => "{it.name} ({it.email})"))
  toasts.show(
    "{withdrawn.size.with_noun("invitation was", "invitations were")} withdrawn: {whose}. Invite any real newcomers again.",
    kind: :warning,
    duration: 0s,
  )
}

view InviteDialog(is_admin: Bool, on.close) {
  <dialog.Dialog aria-label="Invitation" on.close={on.close()}>
    <form
      on.submit={
        await Server.people.invite(form)
        toasts.show("The invitation is on its way.", kind: :success)
        on.close()
      }
    >
      <h2>"Invitation"</h2>
      <Field label="Their name" name="name" required autocomplete="off" autofocus/>
      <Field label="Their email" name="email" type="email" required autocomplete="off"/>
      <label>
        "Their role"
        <select name="role">
          for role in Role.all.filter(it => is_admin or it is :member) key role {
            <option value={role}>{role_title(role)}</option>
          }
        </select>
      </label>
      if is_admin {
        <p class="muted">"An admin can demote or disable any other admin, including you."</p>
      }
      <footer>
        <button type="button" on.click={on.close()}>"Cancel"</button>
        <button class="primary">"Invite"</button>
      </footer>
    </form>
  </dialog.Dialog>
}
