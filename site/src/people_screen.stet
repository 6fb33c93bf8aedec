// The organizers' list of accounts. For anyone else the query is refused, and they get the error
// page.
import fields
import icons { Icon }
import messages
import extra/data_table
import ../../src/lanes
import ../../src/people { Person }
import ./layout { Layout }
import ./person_dialogs { InviteDialog, PersonDialog }
import ./words

table Say                  | text: Literal? {
  title                    | `People`
  subtitle                 | `Everyone who has an account, or has been invited to one.`
  invite                   | `Invite someone`
  name                     | `Name`
  email                    | `Email`
  role                     | `Role`
  state                    | `Account`
  active                   | `Active`
  invited                  | `Invited`
  disabled                 | `Disabled`
  manage                   | `Manage`
  manage_name(email: Text) | `Manage {email}`
}

Say is translated

// A person as the table sorts and searches them, in the reader's language.
data Row { id: Text, name: Text, email: Text, role: Text, state: Text, may_change: Bool }

Row is fields.Fields

fn row_of(person: Person) -> Row {
  Row {
    id: person.id,
    name: person.name,
    email: person.email,
    role: words.role_and_lane(person.role, person.lane?.name),
    state: say(
      if person.is_disabled { :disabled } else if person.is_invited { :invited } else { :active }
    ),
    may_change: person.may_change,
  }
}

view PeopleScreen() at "/people" in Layout {
  live everyone = await Server.people.list()
  live all_lanes = await Server.lanes.list()
  var is_inviting = false
  var open_id: Text? = none

  <title>{say(:title)}</title>
  <header>
    <hgroup><h1>{say(:title)}</h1><p>{say(:subtitle)}</p></hgroup>
    <button class="primary" on.click={@is_inviting = true}>
      <Icon name={icons.user_plus}/>{say(:invite)}
    </button>
  </header>
  <PeopleTable rows={@everyone.map(row_of)} on.open={@open_id = value}/>
  if @is_inviting {
    <InviteDialog lanes={@all_lanes} on.close={@is_inviting = false}/>
  }
  if @everyone.first_where(person => person.id == @open_id) is some(person) {
    <PersonDialog key={person.id} person={person} lanes={@all_lanes} on.close={@open_id = none}/>
  }
}

view PeopleTable(rows: List<Row>, on.open: Text) {
  live columns = [
    data_table.column("name", say(:name), cell_class: "wrap"),
    data_table.column("email", say(:email), cell_class: "wrap"),
    data_table.column("role", say(:role), filter: true, cell_class: "wrap"),
    data_table.column("state", say(:state)),
    data_table.actions_column(say(:manage), width: 110),
  ]
  live table = data_table.table(rows, row => row.id, @columns, default_sort: "name")

  <data_table.DataTable table={@table} label={say(:title)}>
    view cell(row, field) {
      if field != "actions" {
        "{@table.cell_text(row, field)}"
      } else if row.may_change {
        <button class="small" aria-label={say(:manage_name(row.email))} on.click={on.open(row.id)}>
          {say(:manage)}
        </button>
      }
    }
  </data_table.DataTable>
}
