// The board, which has a row for each proposal that the user may see.
import fields
import time
import server/backend { User }
import ../share/schedule { Criterion }
import ../share/tally { Stage, Tally }
import ./case_file { ScoreRow }
import ./proposal { Proposal }
import ./state { State }

pub data BoardRow {
  key id: Text,
  name: Text,
  address: Text,
  applicant: Text,
  hearing: time.Date,
  is_sample: Bool,
  is_archived: Bool,
  tally: Tally,
  stage: Stage,
  reviews: List<Review>,
}

pub BoardRow is fields.Fields

// A criterion that's waiting for its department. For a second look, `points` is the doubtful score,
// and otherwise it's the most that could be earned.
pub data Review {
  criterion: Criterion,
  is_second_look: Bool,
  points: Int,
  last_reviewer: Text,
  changed_sheets: Text,
}

// The nearest hearing comes first.
export query rows(user: User, db: State, are_archived: Bool = false) -> List<BoardRow> {
  db.proposals_for(user)
    .filter(((_, proposal)) => proposal.is_archived == are_archived)
    .map(((id, proposal)) => board_row(db, id, proposal))
    .sorted_by(row => row.hearing)
}

fn board_row(db: State, id: Str, proposal: Proposal) -> BoardRow {
  (details, tally) = (proposal.details, proposal.tally())
  is_certified = proposal.certificate is not none
  BoardRow {
    id,
    name: details.name,
    address: details.address,
    applicant: db.name_of(details.applicant_id),
    hearing: details.hearing,
    is_sample: proposal.is_sample,
    is_archived: proposal.is_archived,
    tally,
    stage: tally.stage(is_certified),
    reviews: if is_certified {
      []
    } else {
      case_file.scorecard(db, proposal).filter_map(review_of)
    },
  }
}

// Returns none for a firm score.
fn review_of(row: ScoreRow) -> Review? {
  if row.score is not none and row.superseded.is_empty() { return none }
  Review {
    criterion: row.criterion,
    is_second_look: row.score is not none,
    points: row.score?.points else row.criterion.most(),
    last_reviewer: row.reviewer,
    changed_sheets: row.superseded.join(", "),
  }
}
