// What a planner does to a proposal.
import calls { Edit, Seen }
import time
import server/backend { Tx, User }
import ./drawings { Changes, Drawings }
import ./event { Entry }
import ./proposal { Details, Proposal }
import ./roles { Role }
import ./sheet_parsing
import ./state { State }

// `sheets` has a line for each sheet. Returns the new proposal's case number.
export mutation open(
  user: User,
  edit db: State,
  edit tx: Tx,
  details: Details,
  sheets: Text,
) -> Text {
  claim if succeeds {
    old db.saved(result) is none
      and db.saved(result) is some(opened)
      and opened == Proposal { details, drawings: opened.drawings }
      and 1 <= opened.drawings.sheets.size <= 500
  }

  claim if succeeds { is_active_applicant(old tx, details.applicant_id) }

  state.check_may_plan(user)
  check_applicant(tx, details.applicant_id)
  check_hearing(details.hearing)
  listing = sheet_parsing.parse(sheets, "sheets")
  if listing.size == 0 {
    fail calls.invalid("List at least one sheet.", field: "sheets")
  }

  opening = Entry { at: tx.now, user_id: tx.user_id, event: :opened(listing.size) }
  db.add_proposal(Proposal { details, drawings: Drawings(listing) }, opening)
}

export mutation amend(
  user: User,
  edit db: State,
  edit tx: Tx,
  id: Text,
  change: Edit<Details>,
) -> Details {
  claim if succeeds and old db.saved(id) is some(saved) {
    if result == saved.details {
      identical(db, old db)
    } else {
      db.has_recorded(
        old db,
        id,
        Proposal { ..saved, details: result },
        :amended(saved.details, result),
      )
    }
  }

  claim if succeeds and old db.saved(id)?.details.applicant_id != result.applicant_id {
    is_active_applicant(old tx, result.applicant_id)
  }

  var proposal = db.proposal_to_plan(user, id)
  was = proposal.details
  details = change.over(was)
  if details == was { return details }
  if details.applicant_id != was.applicant_id { check_applicant(tx, details.applicant_id) }
  if details.hearing != was.hearing { check_hearing(details.hearing) }

  proposal.amend(details)
  db.record(tx, id, proposal, :amended(was, details))
  details
}

// What a planner enters from an architect's transmittal. `added` has a line for each new sheet.
pub data Transmittal { revised: List<Text> = [], withdrawn: List<Text> = [], added: Text = "" }

fn Transmittal.changes(self) -> Changes {
  claim if succeeds {
    every number: Text {
      result.revised.has(number) == @revised.has(number)
        and result.withdrawn.has(number) == @withdrawn.has(number)
    }
  }

  added = sheet_parsing.parse(@added, "added")
  Changes { revised: Set.of(@revised), withdrawn: Set.of(@withdrawn), added }
}

// This is none if the list of new sheets can't be read.
spec fn Transmittal.as_read(self) -> Changes? {
  @changes() catch _ { return none }
}

// Don't replace this with Int. On a proposal's screen, `calls.deciding_on` watches the submission
// number for the resubmission form, and the version, an Int, for Certify and Archive. It takes two
// values of one type for unrelated rows of a list. If both were Ints, it would blame a colleague
// when a planner's own resubmission changed the version, and stop her next Certify or Archive.
// own_changes.tests would catch that.
pub type SubmissionNumber = Int where it >= 1

// Without `seen_submission`, two planners could each record the same drawings, and the second would
// undo the reviews made in between.
export mutation resubmit(
  user: User,
  edit db: State,
  edit tx: Tx,
  id: Text,
  seen_submission: Seen<SubmissionNumber>,
  transmittal: Transmittal,
) {
  claim succeeds
    == (state.is_planner(user)
      and old db.saved(id) is some(was)
      and was.certificate is none
      and was.drawings.submission == seen_submission.value
      and transmittal.as_read() is some(named)
      and was.drawings.accepts(named))

  claim if succeeds and old db.saved(id) is some(was) and transmittal.as_read() is some(named) {
    db.saved(id) is some(now)
      and now.drawings.follow_from(was.drawings, named)
      and db.has_recorded(
        old db,
        id,
        Proposal { ..was, drawings: now.drawings },
        :resubmitted(now.drawings.submission, named, now.tally().doubtful - was.tally().doubtful),
      )
  }

  var proposal = db.proposal_to_plan(user, id)
  seen_submission.check_unchanged(
    proposal.drawings.submission,
    message: "Another resubmission has just been recorded. Check that this isn't the same one.",
  )
  changes = transmittal.changes()
  doubted = proposal.resubmit(changes)
  db.record(tx, id, proposal, :resubmitted(proposal.drawings.submission, changes, doubted))
}

// This only moves a proposal off the board, or back onto it. It changes nothing that can be done to
// it.
export mutation set_archived(
  user: User,
  edit db: State,
  edit tx: Tx,
  id: Text,
  seen_version: Seen<Int>,
  is_archived: Bool,
) {
  claim succeeds
    == (state.is_planner(user)
      and old db.saved(id) is some(was)
      and (was.is_archived == is_archived or seen_version.value == old db.version(id)))

  claim if succeeds and old db.saved(id) is some(was) {
    if was.is_archived == is_archived {
      identical(db, old db)
    } else {
      db.has_recorded(
        old db,
        id,
        Proposal { ..was, is_archived },
        if is_archived { :archived } else { :restored },
      )
    }
  }

  var proposal = db.proposal_to_plan(user, id)
  if proposal.is_archived == is_archived { return }
  seen_version.check_unchanged(db.version_for(user, id))
  proposal.is_archived = is_archived
  db.record(tx, id, proposal, if is_archived { :archived } else { :restored })
}

spec fn is_active_applicant(tx: Tx, id: Str) -> Bool {
  tx.members.get(id) is some(member)
    and member.role == Role.applicant.rank()
    and not member.disabled
}

fn check_applicant(tx: Tx, id: Str) {
  claim succeeds == is_active_applicant(tx, id)

  member = tx.members.get(id)
  if member?.role != Role.applicant.rank() {
    fail calls.invalid("Choose an applicant from the list.", field: "applicant_id")
  }

  if member?.disabled == true {
    fail calls.invalid(
      "That applicant's account is disabled. Enable it, or choose someone else.",
      field: "applicant_id",
    )
  }
}

fn check_hearing(day: time.Date) {
  if day.year < 2000 or day.year > 2099 {
    fail calls.invalid("Enter a date in the years 2000 to 2099.", field: "hearing")
  }
}
