// The list of accounts, for planners and admins. Anyone else's query is refused.
import fields
import icons { Icon }
import extra/data_table
import widgets/menus
import ../../share/schedule { Department }
import ../../src/account
import ../../src/people { Person }
import ../../src/roles { Role }
import ./departments { job_title }
import ./invitation_form { InvitationForm }
import ./layout { Shell }

// The search reads fields and not cells, so these hold the words that a person is shown with.
data Line { person: Person, job: Text, badges: List<Text> }

Line is fields.Fields

fn line_for(person: Person) -> Line {
  var badges = List<Text>()
  if person.is_invited { badges.push("Invited") }
  if person.is_disabled { badges.push("Disabled") }
  Line { person, job: job_title(person.role, person.department), badges }
}

view PeopleScreen() at "/people" in Shell {
  live everyone = await Server.people.list()
  live me = await Server.account.me()
  live columns = [
    data_table.column("person.name", "Name", cell_class: "wrap"),
    data_table.column("person.email", "Email", cell_class: "wrap"),
    data_table.column("person.role", "Role", also_shows: ["job", "badges"]),
    data_table.actions_column("Changes"),
  ]
  live table = data_table.table(
    @everyone.map(line_for),
    line => line.person.id,
    @columns,
    default_sort: "-person.role",
  )
  var is_inviting = false

  <title>"People"</title>
  <header>
    <hgroup>
      <h1>"People"</h1><p>"Anyone can join as an applicant. An admin gives out the other roles."</p>
    </hgroup>
    <button class="primary" on.click={@is_inviting = true}>"Invite someone"</button>
  </header>
  <data_table.DataTable table={@table} label="People">
    view cell(line, field) {
      person = line.person
      match field {
        "person.role" => {
          {line.job}
          for badge in line.badges {
            " " <span class="badge" class.danger={badge == "Disabled"}>{badge}</span>
          }
        }
        "actions" => if person.may_change {
          <PersonMenu person={person} is_admin={@me.powers.is_admin}/>
        }
        else => "{@table.cell_text(line, field)}"
      }
    }
  </data_table.DataTable>
  if @is_inviting {
    <InvitationForm is_admin={@me.powers.is_admin} on.close={@is_inviting = false}/>
  }
}

view PersonMenu(person: Person, is_admin: Bool) {
  <menus.Menu class="ghost icon small" aria-label="Change {person.email}">
    view label() { <Icon name={icons.ellipsis}/> }
    if is_admin {
      <RoleItem person={person} role={:applicant}/>
      for department in Department.all {
        <RoleItem person={person} role={:reviewer} department={department}/>
      }
      <RoleItem person={person} role={:planner}/>
      <RoleItem person={person} role={:admin}/>
      <hr/>
    }
    <menus.MenuItem on.click={Server.people.set_disabled(person.id, not person.is_disabled)}>
      if person.is_disabled { "Enable" } else { "Disable" }
    </menus.MenuItem>
    if person.is_invited {
      <menus.MenuItem on.click={Server.people.withdraw(person.id)}>
        "Withdraw invitation"
      </menus.MenuItem>
    }
  </menus.Menu>
}

view RoleItem(person: Person, role: Role, department: Department? = none) {
  <menus.RadioItem
    checked={person.role == role and person.department == department}
    on.click={Server.people.set_role(person.id, role, department)}
  >
    {job_title(role, department)}
  </menus.RadioItem>
}
