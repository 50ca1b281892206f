expect Criterion.all.sum(criterion => Int(criterion.most())) == total_points
expect Department.all.all(department => not department.criteria().is_empty())
expect Bonus.medium.extra_area(50_009) == 10_001
expect Criterion.tree_cover.standard_for(6) == "Grown trees will shade 25% of the site"

test "a criterion's steps start at nothing, and rise" (criterion: Criterion) {
  steps = criterion.steps()
  expect steps[0].points == 0
  for i in 1..steps.size { expect steps[i - 1].points < steps[i].points }
}
