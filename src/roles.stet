// Each account has one role, which is saved as its rank (`user.role`). Everyone but an applicant is
// on the town's staff, and an export that takes `Staff` in place of `User` refuses the rest.
import calls

pub type Role = applicant | reviewer | planner | admin

// The gaps are for roles that are added later, since a saved rank can't change its meaning.
pub table Role.rank(self) -> Int {
  :applicant => 0
  :reviewer  => 1
  :planner   => 3
  :admin     => 5
}

// Every rule about who may do what compares ranks, and someone who has just joined has rank 0.
claim 0 == Role.applicant.rank()
  and Role.applicant.rank() < Role.reviewer.rank() < Role.planner.rank() < Role.admin.rank()

pub fn with_rank(rank: Int) -> Role {
  Role.all.filter(role => role.rank() <= rank).max_by(role => role.rank()) else :applicant
}

pub fn is_at_least(rank: Int, least: Role) -> Bool { rank >= least.rank() }

pub fn check_at_least(rank: Int, least: Role) {
  if not is_at_least(rank, least) { fail calls.forbidden(refusal_below(least)) }
}

table refusal_below(least: Role) -> Str {
  :admin   => "Only an admin can do that."
  :planner => "Only a planner can do that."
  else     => "Only the town's staff can do that."
}
