// The officers' list of accounts. For anyone else the query is refused, and they get the error
// page.
import avatar { Avatar }
import fields
import icons { Icon }
import extra/data_table { DataTable }
import widgets/menus
import widgets/toasts
import ../../src/account
import ../../src/people { Person }
import ../../src/requests
import ../../src/roles { Role }
import ./layout { Field, FormButtons, FormDialog, Shell }

table role_label(role: Role) -> Str {
  :staff   => "Staff"
  :officer => "Benefits officer"
  :admin   => "Admin"
}

data AccountRow { name: Text, email: Text, role: Text, status: Text, id: Text }

AccountRow is fields.Fields

fn AccountRow.new(person: Person) -> AccountRow {
  status = if person.is_disabled {
    "Disabled"
  } else if person.is_invited {
    "Invited"
  } else {
    "Active"
  }

  AccountRow {
    name: person.name,
    email: person.email,
    role: role_label(person.role),
    status,
    id: person.id,
  }
}

view PeopleScreen() at "/people" in Shell {
  live everyone = await Server.people.list()
  live me = await Server.account.me()
  live has_decider = await Server.requests.has_decider()
  live rows = @everyone.map(person => AccountRow(person))
  live columns = [
    data_table.column("name", "Name"),
    data_table.column("email", "Email"),
    data_table.column("role", "Role", filter: true),
    data_table.column("status", "Status", filter: true),
    data_table.actions_column("Actions"),
  ]
  live table = data_table.table(@rows, row => row.id, @columns, default_sort: "name")
  var is_inviting = false

  <title>"People"</title>
  <header>
    <hgroup><h1>"People"</h1><p>"Who can sign in, and what they may do."</p></hgroup>
    <button class="primary" on.click={@is_inviting = true}>
      <Icon name={icons.plus}/>"Invite someone"
    </button>
  </header>
  if not @has_decider {
    <p class="alert">
      "Nobody can decide on your stays or breaks yet. That takes another active officer or admin who doesn't owe their role to you, so it can't be someone you appoint. Whoever runs the server can add an admin in its settings."
    </p>
  }
  <DataTable table={@table} label="People">
    view cell(row, field) {
      match field {
        "name" => <a class="person" href="/roster/{row.id}"><Avatar name={row.name}/>{row.name}</a>
        "status" => <span class="status" class.success={row.status == "Active"}>{row.status}</span>
        "actions" => {
          person = @everyone.first_where(it => it.id == row.id) else return
          <Actions person={person} is_admin={@me.is_admin}/>
        }
        else => "{@table.cell_text(row, field)}"
      }
    }
  </DataTable>
  if @is_inviting {
    <Invitation is_admin={@me.is_admin} on.close={@is_inviting = false}/>
  }
}

view Actions(person: Person, is_admin: Bool) {
  if person.may_change {
    <menus.Menu aria-label="Change {person.email}" class="ghost icon small">
      view label() { <Icon name={icons.ellipsis}/> }
      for role in Role.all.filter(it => is_admin and it != person.role) key role {
        <menus.MenuItem on.click={tell_withdrawn(await Server.people.set_role(person.id, role))}>
          "Make {role_label(role).lower_ascii()}"
        </menus.MenuItem>
      }
      <menus.MenuItem
        on.click={tell_withdrawn(
          await Server.people.set_disabled(person.id, not person.is_disabled)
        )}
      >
        if person.is_disabled { "Enable" } else { "Disable" }
      </menus.MenuItem>
      if person.is_invited {
        <menus.MenuItem on.click={await Server.people.withdraw(person.id)}>
          "Withdraw the invitation"
        </menus.MenuItem>
      }
    </menus.Menu>
  }
}

// It stays until it's dismissed, since those names are no longer listed anywhere.
fn tell_withdrawn(names: [Text]) {
  if names.is_empty() { return }
  count = names.size.with_noun("unused invitation was", "unused invitations were")
  toasts.show("{count} withdrawn: {names.join(", ")}.", kind: :warning, duration: 0s)
}

view Invitation(is_admin: Bool, on.close) {
  <FormDialog title="Invite someone" on.close={on.close()}>
    <form
      on.submit={
        await Server.people.invite(form)
        toasts.show("They'll get an email with a link to choose a password.", kind: :success)
        on.close()
      }
    >
      <Field label="Their name" name="name" required autocomplete="off" autofocus/>
      <Field label="Their email" name="email" type="email" required autocomplete="off"/>
      <label>
        "Their role"
        <select name="role">
          for role in Role.all.filter(it => is_admin or it is :staff) key role {
            <option value={role}>{role_label(role)}</option>
          }
        </select>
      </label>
      if is_admin {
        <p class="muted">
          "Officers and admins see everyone's stays. An admin can also demote or disable any other admin, including you."
        </p>
      }
      <FormButtons submit="Invite" on.cancel={on.close()}/>
    </form>
  </FormDialog>
}
