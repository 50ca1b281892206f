// How a department is shown, which is the same on every screen.
import icons { Icon }
import ../../share/schedule { Department }

pub view DepartmentName(department: Department) {
  <span class="department">
    match department {
      :housing => <Icon name={icons.house}/>
      :parks => <Icon name={icons.trees}/>
      :transportation => <Icon name={icons.bike}/>
      :environment => <Icon name={icons.droplets}/>
      :design => <Icon name={icons.drafting_compass}/>
    }
    {department.title}
  </span>
}
