// The points schedule, for anyone who wants to know what earns points.
import ../../share/schedule { Bonus, Criterion, Department, total_points }
import ./departments { DepartmentName }
import ./layout { Shell }

view ScheduleScreen() at "/schedule" in Shell {
  <title>"Points schedule"</title>
  <header>
    <hgroup>
      <h1>"Points schedule"</h1>
      <p>
        "A proposal can earn up to {total_points} points. Each share below is a minimum. The target depends on how much extra floor area it asks for."
      </p>
    </hgroup>
  </header>
  <dl class="stats">
    for bonus in Bonus.all {
      <div><dt>"For {bonus.percent}% more floor area"</dt><dd>"{bonus.target} points"</dd></div>
    }
  </dl>
  for department in Department.all {
    <section>
      <h2><DepartmentName department={department}/></h2>
      <div class="columns">
        for criterion in department.criteria() { <CriterionSteps criterion={criterion}/> }
      </div>
    </section>
  }
}

view CriterionSteps(criterion: Criterion) {
  <div class="card stack">
    <h3>{criterion.title}</h3>
    <dl class="steps">
      for step in criterion.steps().reversed() key step.points {
        <div><dt>"{step.points}"</dt><dd>{step.standard}</dd></div>
      }
    </dl>
  </div>
}
