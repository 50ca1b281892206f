expect Criterion.all.sum(criterion => Int(criterion.most())) == total_points
expect Department.all.all(department => not department.criteria().is_empty())
expect Bonus.medium.extra_area(50_009) == 10_001
expect Criterion.tree_cover.standard_for(6) == "Grown trees will shade 25% of the site"

// The rule on who may score reads the same table as the code does, so no proof would notice a slip.
test "each department judges its own two criteria" {
  expect Department.all.map(it => it.criteria()) == [
    [:affordable_homes, :family_homes],
    [:open_space, :tree_cover],
    [:walking, :cycling],
    [:stormwater, :energy],
    [:frontage, :heritage],
  ]
}

test "a criterion's steps start at nothing, and rise" (criterion: Criterion) {
  steps = criterion.steps()
  expect steps[0].points == 0
  for i in 1..steps.size { expect steps[i - 1].points < steps[i].points }
}
