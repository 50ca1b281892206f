// What each rule in `State.rules` tests. state.tests breaks each of them on purpose. For a row that
// has changed, `was` is none if it's being added, and `now` is none if it's being removed.
part of state

fn names_set_rightly(before: State, after: State, tx: Tx) -> Bool {
  roles.is_at_least(tx.role, :planner)
    or after.names.all_changes(before.names, (id, _, _) => id == tx.user_id)
}

fn departments_set_by_admin(before: State, after: State, tx: Tx) -> Bool {
  after.departments.all_changes(before.departments, (_, _, _) => roles.is_at_least(tx.role, :admin))
}

fn no_proposal_removed(before: State, after: State) -> Bool {
  after.proposals.all_changes(before.proposals, (_, _, now) => now is not none)
}

fn only_planners_plan(before: State, after: State, tx: Tx) -> Bool {
  roles.is_at_least(tx.role, :planner)
    or after.proposals.all_changes(before.proposals, (_, was, now) => {
      was.map(without_scores) == now.map(without_scores)
    })
}

fn without_scores(proposal: Proposal) -> Proposal { Proposal { ..proposal, scores: Map() } }

// This isn't on the date's type, since a date that was saved before this rule has to stay readable.
fn new_hearings_are_plausible(before: State, after: State, tx: Tx) -> Bool {
  after.proposals.all_changes(before.proposals, (_, was, now) => {
    hearing = now?.details.hearing else return true
    was?.details.hearing == hearing
      or 2000 <= hearing.year <= 2099
      or is_sample_arriving(before, tx, now)
  })
}

// This is the one exception to the rules about hearing dates, who scores, what they cite and who is
// named on the record. Once a sample has arrived, it's like any other proposal.
fn is_sample_arriving(before: State, tx: Tx, proposal: Proposal?) -> Bool {
  proposal?.is_sample == true
    and before.proposals.size() == 0
    and roles.is_at_least(tx.role, :admin)
}

// ## Scores

fn departments_score_their_own(before: State, after: State, tx: Tx) -> Bool {
  department = before.scoring_department(tx.user_id, tx.role)
  all_changed_scores(before, after, tx, (proposal, criterion) => {
    reviewer_id = proposal.scores.get(criterion)?.reviewer_id else tx.user_id
    department == criterion.department and reviewer_id == tx.user_id
  })
}

fn new_scores_are_sound(before: State, after: State, tx: Tx) -> Bool {
  all_changed_scores(before, after, tx, (proposal, criterion) => {
    score = proposal.scores.get(criterion) else return true
    criterion.has_step(score.points)
      and score.citations.size > 0
      and score.is_firm(proposal.drawings)
  })
}

fn doubts_last(before: State, after: State) -> Bool {
  all_edited_proposals(before, after, (was, now) => {
    was.scores.all((_, score) => score.is_firm(was.drawings) or not score.is_firm(now.drawings))
  })
}

// The sheets that count are those in the change's own history entry, so the record can't name some
// while the board acts on others.
fn doubts_follow_named_sheets(before: State, after: State) -> Bool {
  after.proposals.all_changes(before.proposals, (id, was, now) => {
    (some(earlier), some(later)) = (was, now) else return true
    event = new_entry(before, after, id)?.event
    earlier.scores.all((_, score) => {
      not score.is_firm(earlier.drawings)
        or score.is_firm(later.drawings) != cites_named_sheet(score, event)
    })
  })
}

fn cites_named_sheet(score: Score, event: Event?) -> Bool {
  match event {
    some(:resubmitted(_, named, _)) =>
      score.citations.any(it => named.revised.has(it.sheet) or named.withdrawn.has(it.sheet))
    some(:indexed(_, named, _)) =>
      score.citations.any(it => named.get(it.sheet) is some(difference) and difference.supersedes())
    else => false
  }
}

fn firm_scores_keep_their_marks(before: State, after: State) -> Bool {
  all_edited_proposals(before, after, (was, now) => {
    was.scores.all((_, score) => {
      not score.is_firm(was.drawings)
        or not score.is_firm(now.drawings)
        or score.citations.all(it => {
          mark = was.drawings.sheets.get(it.sheet)?.mark
          mark is none or now.drawings.sheets.get(it.sheet)?.mark == mark
        })
    })
  })
}

// A proposal that was given to its scorer before this rule can still be worked on.
fn new_applicants_have_no_score(before: State, after: State) -> Bool {
  all_edited_proposals(before, after, (was, now) => {
    applicant_id = now.details.applicant_id
    applicant_id == was.details.applicant_id
      or now.scores.all((_, score) => score.reviewer_id != applicant_id)
  })
}

// Tests each score that has been given, changed or withdrawn, on its proposal as that is now.
fn all_changed_scores(
  before: State,
  after: State,
  tx: Tx,
  rule: fn(Proposal, Criterion) -> Bool,
) -> Bool {
  after.proposals.all_changes(before.proposals, (_, was, now) => {
    proposal = now else return true
    if is_sample_arriving(before, tx, now) { return true }
    Criterion.all.all(criterion => {
      was?.score_for(criterion) == proposal.score_for(criterion) or rule(proposal, criterion)
    })
  })
}

// ## Drawings

fn editions_advance(before: State, after: State) -> Bool {
  all_edited_proposals(before, after, (was, now) => {
    now.drawings == was.drawings or now.drawings.edition() > was.drawings.edition()
  })
}

// ## Certificates

fn certificates_are_earned(before: State, after: State) -> Bool {
  after.proposals.all_changes(before.proposals, (_, was, now) => {
    proposal = now else return true
    if proposal.certificate is none or proposal.certificate == was?.certificate { return true }
    tally = proposal.tally()
    tally.firm >= proposal.details.bonus.target and tally.doubtful == 0
  })
}

fn certificates_name_their_planner(before: State, after: State, tx: Tx) -> Bool {
  after.proposals.all_changes(before.proposals, (_, was, now) => {
    certificate = now?.certificate else return true
    was?.certificate == certificate
      or certificate.planner_id == tx.user_id
      or is_sample_arriving(before, tx, now)
  })
}

fn certified_stay_put(before: State, after: State) -> Bool {
  all_edited_proposals(before, after, (was, now) => {
    was.certificate is none
      or (was.scores == now.scores
        and was.drawings == now.drawings
        and was.details == Details { ..now.details, hearing: was.details.hearing })
  })
}

// Tests each proposal that was there before, and has changed.
fn all_edited_proposals(before: State, after: State, rule: fn(Proposal, Proposal) -> Bool) -> Bool {
  after.proposals.all_changes(before.proposals, (_, was, now) => {
    (some(earlier), some(later)) = (was, now) else return true
    rule(earlier, later)
  })
}

// ## The record

fn changes_are_recorded(before: State, after: State, tx: Tx) -> Bool {
  after.proposals.all_changes(before.proposals, (id, _, now) => {
    is_sample_arriving(before, tx, now) or new_entry(before, after, id)?.user_id == tx.user_id
  })
}

fn new_entry(before: State, after: State, id: Str) -> Entry? {
  after.history.get((id, before.history.count_under(id)))
}

fn entries_name_their_author(before: State, after: State, tx: Tx) -> Bool {
  after.history.all_changes(before.history, (key, _, now) => {
    entry = now else return true
    entry.user_id == tx.user_id or is_sample_arriving(before, tx, after.proposals.get(key.0))
  })
}

fn history_is_fixed(before: State, after: State) -> Bool {
  after.history.all_old_rows(before.history, _ => false)
}

fn notes_are_added_by_staff(before: State, after: State, tx: Tx) -> Bool {
  after.notes.all_changes(
    before.notes,
    (_, was, _) => was is none and roles.is_at_least(tx.role, :reviewer),
  )
}
