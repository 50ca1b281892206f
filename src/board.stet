// The board, which has a row for each proposal that the user may see.
import fields
import time
import server/backend { User }
import ../share/schedule { Criterion }
import ../share/tally { Stage, Tally }
import ./activity { Activity }
import ./case_file { ScoreRow }
import ./proposal { Proposal }
import ./state { State }

pub data BoardRow {
  key id: Text,
  name: Text,
  address: Text,
  applicant: Text,
  hearing: time.Date,
  is_sample: Bool,
  is_archived: Bool,
  tally: Tally,
  stage: Stage,
  reviews: List<Review>,
  last_activity: Activity,
}

pub BoardRow is fields.Fields

// A criterion that's waiting for its department. For a second look, `points` is the doubtful score,
// and otherwise it's the most that could be earned.
pub data Review {
  criterion: Criterion,
  is_second_look: Bool,
  points: Int,
  last_reviewer: Text,
  changed_sheets: Text,
}

// The nearest hearing comes first.
export query rows(user: User, db: State, are_archived: Bool = false) -> List<BoardRow> {
  claim succeeds and every row in result {
    db.is_visible(user, row.id)
      and row.is_archived == are_archived
      and db.saved(row.id) is some(proposal)
      and row.is_true_to(db, proposal)
      and row.last_activity.is_latest(db, user, row.id)
  }

  claim succeeds and every id: Text {
    if db.is_visible(user, id) and db.saved(id)?.is_archived == are_archived {
      any row in result { row.id == id }
    }
  }

  claim succeeds and every i in 1..result.size { result[i - 1].hearing <= result[i].hearing }

  // Notes are read in a step of their own, so that privacy.stet can show that it's all they affect.
  claim succeeds and differ_only_in_activity(result, rows_without_notes(user, db, are_archived))

  listed = rows_without_notes(user, db, are_archived)
  if not db.powers_of(user).is_staff { return listed }
  listed.map(row => BoardRow {
    ..row,
    last_activity: row.last_activity.or_later_note(db, user, row.id),
  })
}

pub fn rows_without_notes(user: User, db: State, are_archived: Bool) -> List<BoardRow> {
  db.proposals_for(user)
    .filter(((_, proposal)) => proposal.is_archived == are_archived)
    .map(((id, proposal)) => board_row(db, id, proposal, activity.last_change(db, user, id)))
    .sorted_by(row => row.hearing)
}

pub spec fn differ_only_in_activity(some_rows: [BoardRow], others: [BoardRow]) -> Bool {
  some_rows.size == others.size
    and (every i in 0..others.size {
      identical(some_rows[i], BoardRow { ..others[i], last_activity: some_rows[i].last_activity })
    })
}

fn board_row(db: State, id: Str, proposal: Proposal, last_activity: Activity) -> BoardRow {
  claim result.id == id and result.is_true_to(db, proposal)
  claim result.last_activity == last_activity

  details = proposal.details
  is_certified = proposal.certificate is not none
  BoardRow {
    id,
    name: details.name,
    address: details.address,
    applicant: db.name_of(details.applicant_id),
    hearing: details.hearing,
    is_sample: proposal.is_sample,
    is_archived: proposal.is_archived,
    tally: proposal.tally(),
    stage: proposal.stage(),
    reviews: if is_certified { [] } else { reviews_due(db, proposal) },
    last_activity,
  }
}

spec fn BoardRow.is_true_to(self, db: State, proposal: Proposal) -> Bool {
  is_certified = proposal.certificate is not none
  @name == proposal.details.name
    and @address == proposal.details.address
    and @applicant == db.name_of(proposal.details.applicant_id)
    and @hearing == proposal.details.hearing
    and @is_archived == proposal.is_archived
    and @tally == proposal.tally()
    and @stage == proposal.stage()
    and (if is_certified { @reviews.is_empty() } else { are_reviews_due(@reviews, db, proposal) })
}

fn reviews_due(db: State, proposal: Proposal) -> List<Review> {
  claim are_reviews_due(result, db, proposal)

  // Every point that isn't firm is on some department's worklist, and none is there twice.
  claim points_at_stake(result, true) == proposal.tally().doubtful
  claim points_at_stake(result, false) == proposal.tally().unreviewed

  var reviews = List<Review>()
  for done, criterion in Criterion.all {
    invariant every other: Criterion {
      reviews.count(it => it.criterion == other)
        == if Int(other) < done { looks_due(proposal, other) } else { 0 }
    }

    invariant points_at_stake(reviews, true)
      == Criterion.all[..done].sum(it => if proposal.is_in_doubt(it) {
        proposal.awarded(it)
      } else {
        0
      })

    invariant points_at_stake(reviews, false)
      == Criterion.all[..done].sum(it => if proposal.scores.has(it) { 0 } else { Int(it.most()) })

    if review_of(case_file.score_row(db, proposal, criterion)) is some(due) { reviews.push(due) }
  }

  reviews
}

spec fn are_reviews_due(reviews: [Review], db: State, proposal: Proposal) -> Bool {
  (every criterion: Criterion {
    reviews.count(it => it.criterion == criterion) == looks_due(proposal, criterion)
  }) and (every review in reviews { review.is_true_to(db, proposal) })
}

// A doubtful score needs a look even if it has no points.
spec fn looks_due(proposal: Proposal, criterion: Criterion) -> Int {
  if proposal.is_in_doubt(criterion) or not proposal.scores.has(criterion) { 1 } else { 0 }
}

spec fn points_at_stake(reviews: [Review], in_second_looks: Bool) -> Int {
  reviews.sum(it => if it.is_second_look == in_second_looks { it.points } else { 0 })
}

spec fn Review.is_true_to(self, db: State, proposal: Proposal) -> Bool {
  match proposal.scores.get(@criterion) {
    none => not @is_second_look and @points == @criterion.most()
    some(score) => @is_second_look
      and @points == score.points
      and @last_reviewer == db.name_of(score.reviewer_id)
      and @changed_sheets == case_file.score_row(db, proposal, @criterion).superseded.join(", ")
  }
}

// Returns none for a firm score.
fn review_of(row: ScoreRow) -> Review? {
  if row.score is not none and not row.is_doubtful { return none }
  Review {
    criterion: row.criterion,
    is_second_look: row.score is not none,
    points: row.score?.points else row.criterion.most(),
    last_reviewer: row.reviewer,
    changed_sheets: row.superseded.join(", "),
  }
}
