// These tests break each rule in rules.stet on purpose. The mutations never do, so nothing else
// would notice if a rule were weakened or removed.
import ./town { new_proposal }

// Ann has one proposal, whose case number is "1".
fn one_proposal() -> State {
  var db = State {}
  db.proposals.insert("1", new_proposal())
  db
}

// Returns the name of the first rule that the edit breaks, or "" if it's allowed.
fn broken_rule(user_id: Str, role: Role, make_edit: fn(edit State)) -> Text {
  before = one_proposal()
  var after = copy before, tx = saved_state.fake_tx(user_id, Moment.epoch(), role.rank())
  make_edit(edit after)
  saved_state.run_rules(before, after, edit tx)
  if tx.broken_rule is some(rule) { "{rule.text()}" } else { "" }
}

test "only a planner can set someone else's name" {
  expect broken_rule("ann", :applicant, db => db.names.put("ann", "Ann")) == ""
  expect broken_rule("pat", :planner, db => db.names.put("ann", "Ann")) == ""
  expect broken_rule("rae", :reviewer, db => db.names.put("ann", "Ann")).contains("name")
}

test "only an admin sets a department" {
  expect broken_rule("al", :admin, db => db.departments.put("rae", :housing)) == ""
  expect broken_rule("rae", each(:reviewer, :planner), db => db.departments.put("rae", :housing))
    .contains("department")
}

test "no proposal is ever removed" {
  expect broken_rule("al", :admin, db => db.proposals.remove("1")).contains("ever removed")
}

test "only a planner opens or changes a proposal" {
  (id, bos) = (each("1", "2"), new_proposal("bo"))
  expect broken_rule("pat", :planner, db => db.proposals.put(id, bos)) == ""
  expect broken_rule("bo", each(:applicant, :reviewer), db => db.proposals.put(id, bos))
    .contains("only a planner")
}
