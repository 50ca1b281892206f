// What a planner does to a proposal.
import calls
import server/backend { Tx, User }
import ./proposal { Details, Proposal }
import ./roles { Role }
import ./state { State }

// Returns the new proposal's case number.
export mutation open(user: User, edit db: State, edit tx: Tx, details: Details) -> Text {
  state.check_may_plan(user)
  check_applicant(tx, details.applicant_id)
  id = db.next_case_number()
  db.add_proposal(id, Proposal { details })
  id
}

fn check_applicant(tx: Tx, id: Str) {
  if tx.members.get(id)?.role != Role.applicant.rank() {
    fail calls.invalid("Choose an applicant from the list.", field: "applicant_id")
  }
}
