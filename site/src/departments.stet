// How a department is shown, which is the same on every screen.
import icons { Icon }
import ../../share/schedule { Department }
import ../../src/roles { Role }

pub view DepartmentName(department: Department) {
  <span class="department">
    match department {
      :housing => <Icon name={icons.house}/>
      :parks => <Icon name={icons.trees}/>
      :transportation => <Icon name={icons.bike}/>
      :environment => <Icon name={icons.droplets}/>
      :design => <Icon name={icons.drafting_compass}/>
    }
    {department.title}
  </span>
}

pub fn job_title(role: Role, department: Department?) -> Text {
  match role {
    :applicant => "Applicant"
    :reviewer => if department is some(own) { "{own.title} reviewer" } else { "Reviewer" }
    :planner => "Planner"
    :admin => "Admin"
  }
}
