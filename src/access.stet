// Who may see and do what. The tables about proposals are private to this module, so queries and
// mutations have to get their rows from these functions.
part of state

// What the page offers someone. The server asks the same questions when they act.
pub data Powers {
  is_staff: Bool,
  may_plan: Bool,
  is_admin: Bool,
  may_load_samples: Bool,
  department: Department?,
}

pub fn State.powers_of(self, user: User) -> Powers {
  Powers {
    is_staff: roles.is_at_least(user.role, :reviewer),
    may_plan: roles.is_at_least(user.role, :planner),
    is_admin: roles.is_at_least(user.role, :admin),
    may_load_samples: roles.is_at_least(user.role, :admin) and @proposals.size() == 0,
    department: @scoring_department(user.id, user.role),
  }
}

// The department whose criteria someone may score. Planners and admins have none.
fn State.scoring_department(self, user_id: Str, rank: Int) -> Department? {
  // The rules and the code both call this, so only this claim would notice a mistake in it.
  claim if result is some(own) {
    rank == Role.reviewer.rank() and @departments.get(user_id) == own
  }

  if rank == Role.reviewer.rank() { @departments.get(user_id) } else { none }
}

// These say who has each power, for the claims. They don't call the checks that the code does, or a
// mistake there would change the claims too.
pub spec fn is_staff(user: User) -> Bool { user.role >= Role.reviewer.rank() }

pub spec fn is_planner(user: User) -> Bool { user.role >= Role.planner.rank() }

pub spec fn State.is_reviewer_of(self, user: User, criterion: Criterion) -> Bool {
  user.role == Role.reviewer.rank() and @departments.row(user.id) == criterion.department
}

pub fn check_may_plan(user: User) { roles.check_at_least(user.role, :planner) }

pub fn State.check_may_load_samples(self, user: User) {
  roles.check_at_least(user.role, :admin)
  if @proposals.size() > 0 {
    fail calls.invalid("The samples can only be loaded on an empty board.")
  }
}

// ## Proposals

// A proposal as it's saved, for other modules' claims.
pub spec fn State.saved(self, id: Str) -> Proposal? { @proposals.row(id) }

pub spec fn State.version(self, id: Text) -> Int { @history.count_in(:under(id)) }

pub spec fn State.entry(self, key: (Text, Int)) -> Entry? { @history.row(key) }

pub spec fn State.last_entry(self, id: Text) -> Entry? {
  count = @version(id)
  if 1 <= count <= Int.max_value() { @history.row((id, count - 1)) } else { none }
}

pub spec fn State.is_visible(self, user: User, id: Str) -> Bool {
  @saved(id) is some(proposal) and (is_staff(user) or proposal.details.applicant_id == user.id)
}

fn may_see(user: User, proposal: Proposal) -> Bool {
  roles.is_at_least(user.role, :reviewer) or proposal.details.applicant_id == user.id
}

// Every proposal that the user may see, with its case number.
pub fn State.proposals_for(self, user: User) -> List<(Text, Proposal)> {
  claim every row in result {
    @is_visible(user, row.0) and identical(@saved(row.0), some(row.1))
  }

  claim every id: Text {
    if @is_visible(user, id) {
      any row in result { row.0 == id }
    }
  }

  @proposals.all().to_list().filter(row => may_see(user, row.1))
}

// Someone else's proposal gets the same answer as one that doesn't exist.
pub fn State.proposal_for(self, user: User, id: Str) -> Proposal {
  claim succeeds == @is_visible(user, id)
  claim if succeeds { identical(@saved(id), some(result)) }

  if @proposals.get(id) is some(proposal) and may_see(user, proposal) { return proposal }
  fail calls.not_found("There's no such proposal on your board.")
}

// Each entry, with its key. The oldest comes first.
pub fn State.history_for(self, user: User, id: Str) -> List<((Text, Int), Entry)> {
  claim succeeds == @is_visible(user, id)
  claim if succeeds { result.size == @version(id) }
  claim if succeeds {
    every (key, entry) in result { key.0 == id and identical(@entry(key), some(entry)) }
  }

  _ = @proposal_for(user, id)
  @history.all().under(id).to_list()
}

// The time and the user id of the history's last entry. The board asks this of every proposal, so
// it copies neither the proposal nor the entry, each of which may list 500 sheets.
pub fn State.last_change_for(self, user: User, id: Text) -> (Moment, Text)? {
  spec last = if @is_visible(user, id) { @last_entry(id) } else { none }
  claim result == last.map(it => (it.at, it.user_id))

  if @proposals.read(id, it => may_see(user, it)) != true { return none }
  @history.read((id, @history.count_under(id) - 1), it => (it.at, copy it.user_id))
}

// This goes up with every change to the proposal.
pub fn State.version_for(self, user: User, id: Str) -> Int {
  claim succeeds == @is_visible(user, id)
  claim if succeeds { result == @version(id) }

  _ = @proposal_for(user, id)
  @history.count_under(id)
}

pub fn State.proposal_to_plan(self, user: User, id: Str) -> Proposal {
  check_may_plan(user)
  @proposal_for(user, id)
}

pub fn State.proposal_to_score(self, user: User, id: Str, criterion: Criterion) -> Proposal {
  if @scoring_department(user.id, user.role) != criterion.department {
    fail calls.forbidden("Only reviewers in {criterion.department.title} can score that.")
  }

  @proposal_for(user, id)
}

// ## Staff notes

pub fn State.check_may_use_notes(self, user: User, id: Str) {
  roles.check_at_least(user.role, :reviewer)
  _ = @proposal_for(user, id)
}

// The oldest comes first.
pub fn State.notes_for(self, user: User, id: Str) -> List<Note> {
  claim succeeds == (is_staff(user) and @saved(id) is not none)

  @check_may_use_notes(user, id)
  @notes.all().under(id).values().filter_map(stored => open_note(user, stored))
}

pub spec fn State.last_note(self, user: User, id: Text) -> Note? {
  count = @notes.count_in(:under(id))
  if 1 <= count <= Int.max_value() {
    open_note(user, try @notes.row((id, count - 1)))
  } else {
    none
  }
}

// An applicant always gets none, and their notes aren't even looked for.
pub fn State.last_note_for(self, user: User, id: Text) -> Note? {
  claim identical(result, if is_staff(user) { @last_note(user, id) } else { none })

  if not roles.is_at_least(user.role, :reviewer) { return none }
  open_note(user, try @notes.get((id, @notes.count_under(id) - 1)))
}

// A claim in main.stet makes this the only way to look inside a saved note.
pub fn open_note(user: User, stored: Private<Note>) -> Note? {
  claim if user.role == Role.applicant.rank() { result is none }

  if not roles.is_at_least(user.role, :reviewer) { return none }
  stored.read(private_rows.read_as(notes_owner)).map(note => copy note)
}
