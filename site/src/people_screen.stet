// The managers' list of accounts.
import avatar { Avatar }
import icons { Icon }
import extra/data_table { DataTable }
import widgets/menus { Menu, MenuItem }
import ../../src/account
import ../../src/companies
import ../../src/people { Person }
import ../../src/roles { Role }
import ./layout { Shell }
import ./people_dialogs { InviteDialog, PlaceDialog }

view PeopleScreen() at "/people" in Shell {
  live everyone = await Server.people.list()
  live all_companies = await Server.companies.list()
  live me = await Server.account.me()
  live is_admin = @me.role is :admin
  live columns = [
    data_table.column("name", "Name", also_shows: ["email"]),
    data_table.column("company", "Company", filter: true),
    data_table.column("role", "Role", filter: true),
    data_table.actions_column("Actions"),
  ]
  live table = data_table.table(@everyone, person => person.id, @columns)
  var is_inviting = false
  var placed_id: Text? = none

  <title>"People"</title>
  <header>
    <hgroup>
      <h1>"People"</h1>
      <p>"A customer asks for one company, and sees what their colleagues have asked."</p>
    </hgroup>
    <button class="primary" on.click={@is_inviting = true}>
      <Icon name={icons.user_plus}/>"Invite someone"
    </button>
  </header>
  <DataTable table={@table} label="People">
    view cell(person, field) {
      match field {
        "name" => <NameCell person={person}/>
        "company" if person.is_waiting => {
          <button class="small" aria-label="Place {person.email}" on.click={@placed_id = person.id}>
            "Place in a company"
          </button>
        }
        "actions" => {
          if person.may_change {
            <PersonMenu person={person} is_admin={@is_admin} on.place={@placed_id = person.id}/>
          }
        }
        else => "{@table.cell_text(person, field)}"
      }
    }
  </DataTable>
  if @is_inviting {
    <InviteDialog choices={@all_companies} is_admin={@is_admin} on.close={@is_inviting = false}/>
  }
  if @everyone.first_where(it => it.id == @placed_id) is some(person) {
    <PlaceDialog person={person} choices={@all_companies} on.close={@placed_id = none}/>
  }
}

view NameCell(person: Person) {
  <div class="person">
    <Avatar name={person.name}/>
    <div class="two-lines">
      <strong>{person.name}</strong><small class="muted">{person.email}</small>
    </div>
    if person.is_invited { <span class="badge">"Invited"</span> }
    if person.is_disabled { <span class="badge danger">"Disabled"</span> }
  </div>
}

view PersonMenu(person: Person, is_admin: Bool, on.place) {
  <Menu class="ghost icon" aria-label="Change {person.email}">
    view label() { <Icon name={icons.ellipsis}/> }
    if person.company is not none {
      <MenuItem on.click={on.place()}>"Move to another company"</MenuItem>
    }
    for role in Role.all.filter(it => is_admin and it != person.role) key role {
      <MenuItem on.click={await Server.people.set_role(person.id, role)}>
        "Make {role.name}"
      </MenuItem>
    }
    <MenuItem on.click={await Server.people.set_disabled(person.id, not person.is_disabled)}>
      if person.is_disabled { "Enable" } else { "Disable" }
    </MenuItem>
    if person.is_invited {
      <MenuItem on.click={await Server.people.withdraw(person.id)}>
        "Withdraw the invitation"
      </MenuItem>
    }
  </Menu>
}
