// What each rule in `State.rules` tests. state.tests breaks each of them on purpose. For a row that
// has changed, `was` is none if it's being added, and `now` is none if it's being removed.
part of state

fn names_set_rightly(before: State, after: State, tx: Tx) -> Bool {
  roles.is_at_least(tx.role, :planner)
    or after.names.all_changes(before.names, (id, _, _) => id == tx.user_id)
}

fn departments_set_by_admin(before: State, after: State, tx: Tx) -> Bool {
  after.departments.all_changes(before.departments, (_, _, _) => roles.is_at_least(tx.role, :admin))
}

fn no_proposal_removed(before: State, after: State) -> Bool {
  after.proposals.all_changes(before.proposals, (_, _, now) => now is not none)
}

fn only_planners_plan(before: State, after: State, tx: Tx) -> Bool {
  after.proposals.all_changes(before.proposals, (_, _, _) => roles.is_at_least(tx.role, :planner))
}
