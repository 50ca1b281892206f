// The list of accounts, for planners and admins. Anyone else's query is refused.
import icons { Icon }
import extra/data_table
import widgets/menus
import ../../share/schedule { Department }
import ../../src/account
import ../../src/people { Person }
import ../../src/roles { Role }
import ./departments { job_title }
import ./invitation_form { InvitationForm }
import ./layout { Shell }

view PeopleScreen() at "/people" in Shell {
  live everyone = await Server.people.list()
  live me = await Server.account.me()
  live columns = [
    data_table.column("name", "Name"),
    data_table.column("email", "Email"),
    data_table.column("role", "Role", also_shows: ["department"]),
    data_table.actions_column("Changes"),
  ]
  live table = data_table.table(@everyone, person => person.id, @columns, default_sort: "-role")
  var is_inviting = false

  <title>"People"</title>
  <header>
    <hgroup>
      <h1>"People"</h1><p>"Anyone can join as an applicant. An admin gives out the other roles."</p>
    </hgroup>
    <button class="primary" on.click={@is_inviting = true}>"Invite someone"</button>
  </header>
  <data_table.DataTable table={@table} label="People">
    view cell(person, field) {
      match field {
        "role" => {
          {job_title(person.role, person.department)}
          if person.is_invited { " " <span class="badge">"Invited"</span> }
          if person.is_disabled { " " <span class="badge danger">"Disabled"</span> }
        }
        "actions" => if person.may_change {
          <PersonMenu person={person} is_admin={@me.powers.is_admin}/>
        }
        else => "{@table.cell_text(person, field)}"
      }
    }
  </data_table.DataTable>
  if @is_inviting {
    <InvitationForm is_admin={@me.powers.is_admin} on.close={@is_inviting = false}/>
  }
}

view PersonMenu(person: Person, is_admin: Bool) {
  <menus.Menu class="ghost icon small" aria-label="Change {person.email}">
    view label() { <Icon name={icons.ellipsis}/> }
    if is_admin {
      <RoleItem person={person} role={:applicant}/>
      for department in Department.all {
        <RoleItem person={person} role={:reviewer} department={department}/>
      }
      <RoleItem person={person} role={:planner}/>
      <RoleItem person={person} role={:admin}/>
      <hr/>
    }
    <menus.MenuItem on.click={Server.people.set_disabled(person.id, not person.is_disabled)}>
      if person.is_disabled { "Enable" } else { "Disable" }
    </menus.MenuItem>
    if person.is_invited {
      <menus.MenuItem on.click={Server.people.withdraw(person.id)}>
        "Withdraw invitation"
      </menus.MenuItem>
    }
  </menus.Menu>
}

view RoleItem(person: Person, role: Role, department: Department? = none) {
  <menus.RadioItem
    checked={person.role == role and person.department == department}
    on.click={Server.people.set_role(person.id, role, department)}
  >
    {job_title(role, department)}
  </menus.RadioItem>
}
