// The admin's list of accounts. For anyone else the query is refused, and they get the error page.
import fields
import icons { Icon }
import extra/data_table { DataTable }
import widgets/menus { Menu, MenuItem }
import ../../src/people { Person }
import ../../src/roles { Role }
import ./layout { Field, Shell }

view PeopleScreen() at "/people" in Shell {
  live everyone = await Server.people.list()

  <title>"People"</title>
  <h1>"People"</h1>
  <div class="with-aside">
    <div><PeopleTable everyone={@everyone}/></div>
    <aside><InvitationForm/></aside>
  </div>
}

view InvitationForm() {
  <form
    class="card"
    on.submit={
      await Server.people.invite(form)
      form.reset()
    }
  >
    <hgroup>
      <h2>"Invite a colleague"</h2>
      <p>"Applicants are invited when an agent adds them to an application."</p>
    </hgroup>
    <Field label="Their name" name="name" required autocomplete="off"/>
    <Field label="Their email" name="email" type="email" required autocomplete="off"/>
    <label>
      "Their role"
      <select name="role">
        for role in Role.all if role != :applicant key role {
          <option value={role}>{role.name}</option>
        }
      </select>
    </label>
    <p class="muted">"An admin can demote or disable any other admin, including you."</p>
    <button class="primary">"Invite"</button>
  </form>
}

data Row { id: Text, name: Text, email: Text, role: Text, status: Text }

Row is fields.Fields

fn Row.new(person: Person) -> Row {
  Row {
    id: person.id,
    name: person.name,
    email: person.email,
    role: person.role.name,
    status: if person.is_disabled {
      "Disabled"
    } else if person.is_invited {
      "Invited"
    } else {
      "Active"
    },
  }
}

view PeopleTable(everyone: List<Person>) {
  live rows = everyone.map(person => Row(person))
  live columns = [
    data_table.column("name", "Name", cell_class: "wrap", also_shows: ["email"]),
    data_table.column("role", "Role", filter: true),
    data_table.column("status", "Status", filter: true),
    data_table.actions_column("Options"),
  ]
  live table = data_table.table(@rows, row => row.id, @columns, default_sort: "role,name")

  <DataTable table={@table} label="Accounts">
    view cell(row, field) {
      person = everyone.first_where(it => it.id == row.id) else return
      match field {
        "name" => <div>{person.name}<br/><small class="muted">{person.email}</small></div>
        "actions" => if person.may_change { <PersonMenu person={person}/> }
        else => "{@table.cell_text(row, field)}"
      }
    }
  </DataTable>
}

view PersonMenu(person: Person) {
  <Menu class="ghost icon" aria-label="Options for {person.email}">
    view label() { <Icon name={icons.ellipsis}/> }
    for role in Role.all if role != person.role key role {
      <MenuItem on.click={Server.people.set_role(person.id, role)}>"Make {role.name}"</MenuItem>
    }
    <MenuItem on.click={Server.people.set_disabled(person.id, not person.is_disabled)}>
      if person.is_disabled { "Enable" } else { "Disable" }
    </MenuItem>
    if person.is_invited {
      <MenuItem on.click={Server.people.withdraw(person.id)}>"Withdraw invitation"</MenuItem>
    }
  </Menu>
}
