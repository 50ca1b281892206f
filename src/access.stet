// Who may see and do what. The tables about proposals are private to this module, so queries and
// mutations have to get their rows from these functions.
part of state

// What the page offers someone. The server asks the same questions when they act.
pub data Powers { is_staff: Bool, may_plan: Bool, is_admin: Bool }

pub fn powers_of(user: User) -> Powers {
  Powers {
    is_staff: roles.is_at_least(user.role, :reviewer),
    may_plan: roles.is_at_least(user.role, :planner),
    is_admin: roles.is_at_least(user.role, :admin),
  }
}

pub fn check_may_plan(user: User) { roles.check_at_least(user.role, :planner) }

// ## Proposals

fn may_see(user: User, proposal: Proposal) -> Bool {
  roles.is_at_least(user.role, :reviewer) or proposal.details.applicant_id == user.id
}

// Every proposal that the user may see, with its case number.
pub fn State.proposals_for(self, user: User) -> List<(Text, Proposal)> {
  claim if user.role == Role.applicant.rank() {
    every row in result { row.1.details.applicant_id == user.id }
  }

  @proposals.all().to_list().filter(row => may_see(user, row.1))
}
