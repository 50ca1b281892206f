// One proposal, as the page shows it. Its applicant may read all of this.
import fields
import extra/text_order
import server/backend { User }
import ../share/marks { Mark }
import ../share/schedule { Criterion }
import ../share/tally { Stage, Tally }
import ./proposal { Details, Proposal }
import ./score { Score }
import ./state { State }

pub data CaseFile {
  key id: Text,
  version: Int,
  details: Details,
  applicant: Text,
  submission: Int,
  tally: Tally,
  is_sample: Bool,
  is_archived: Bool,
  stage: Stage,
  certified: Certified?,
  scorecard: List<ScoreRow>,
  sheets: List<SheetRow>,
  marks: Map<Text, Map<Int, Mark>>,  // by sheet number, and then by submission
}

pub data Certified { planner: Text, at: Moment }

// There's a row for every criterion. `superseded` has the cited sheets that have changed since.
pub data ScoreRow {
  key criterion: Criterion,
  score: Score? = none,
  reviewer: Text = "",
  is_doubtful: Bool = false,
  superseded: List<Text> = [],
}

pub data SheetRow {
  key number: Text,
  title: Text,
  revision: Int,
  revision_name: Text,
  cited_for: Text,
}

pub SheetRow is fields.Fields

export query get(user: User, db: State, id: Text) -> CaseFile {
  claim succeeds == db.is_visible(user, id)
  claim if succeeds { result.id == id and result.is_true_to(db) }

  CaseFile(db, user, id)
}

pub fn CaseFile.new(db: State, user: User, id: Str) -> CaseFile {
  claim succeeds == db.is_visible(user, id)
  claim if succeeds { result.id == id and result.is_true_to(db) }

  proposal = db.proposal_for(user, id)
  CaseFile {
    id,
    version: db.version_for(user, id),
    details: proposal.details,
    applicant: db.name_of(proposal.details.applicant_id),
    submission: proposal.drawings.submission,
    tally: proposal.tally(),
    is_sample: proposal.is_sample,
    is_archived: proposal.is_archived,
    stage: proposal.stage(),
    certified: proposal.certificate.map(it => Certified {
      planner: db.name_of(it.planner_id),
      at: it.at,
    }),
    scorecard: scorecard(db, proposal),
    sheets: sheet_rows(proposal),
    marks: Map.of(proposal.drawings.sheets.keys(), it => (it, proposal.drawings.marks_of(it))),
  }
}

pub spec fn CaseFile.is_true_to(self, db: State) -> Bool {
  db.saved(@id) is some(proposal)
    and @version == db.version(@id)
    and @details == proposal.details
    and @applicant == db.name_of(proposal.details.applicant_id)
    and @submission == proposal.drawings.submission
    and @is_archived == proposal.is_archived
    and @tally == proposal.tally()
    and @stage == proposal.stage()
    and @certified?.planner == proposal.certificate.map(it => db.name_of(it.planner_id))
    and @certified?.at == proposal.certificate?.at
    and @scorecard.map(row => row.criterion) == Criterion.all
    and (every row in @scorecard { row.is_true_to(db, proposal) })
}

fn scorecard(db: State, proposal: Proposal) -> List<ScoreRow> {
  claim result.map(row => row.criterion) == Criterion.all
  claim every row in result { row.is_true_to(db, proposal) }

  Criterion.all.map(criterion => score_row(db, proposal, criterion))
}

pub fn score_row(db: State, proposal: Proposal, criterion: Criterion) -> ScoreRow {
  claim result.criterion == criterion and result.is_true_to(db, proposal)

  score = proposal.score_for(criterion) else return ScoreRow { criterion }
  superseded =
    score.citations.filter(it => not proposal.drawings.is_current(it)).map(it => it.sheet)
  ScoreRow {
    criterion,
    reviewer: db.name_of(score.reviewer_id),
    score,
    is_doubtful: not superseded.is_empty(),
    superseded,
  }
}

pub spec fn ScoreRow.is_true_to(self, db: State, proposal: Proposal) -> Bool {
  score = proposal.scores.get(@criterion) else return self == ScoreRow { criterion: @criterion }
  @score == score
    and @reviewer == db.name_of(score.reviewer_id)
    and @is_doubtful == proposal.is_in_doubt(@criterion)
    and @superseded.is_empty() != proposal.is_in_doubt(@criterion)
    and (every number: Text {
      @superseded.has(number) == (any cited in score.citations {
        cited.sheet == number and proposal.drawings.sheets.get(number)?.revision != cited.revision
      })
    })
}

fn sheet_rows(proposal: Proposal) -> List<SheetRow> {
  var rows = proposal.drawings.sheets.map((number, sheet) => SheetRow {
    number,
    title: sheet.title,
    revision: sheet.revision,
    revision_name: proposal.drawings.revision_name(number, sheet.revision),
    cited_for: criteria_citing(proposal, number).map(it => Text(it.title)).join(", "),
  })

  text_order.sort_by(edit rows, row => row.number)
  rows
}

fn criteria_citing(proposal: Proposal, number: Str) -> List<Criterion> {
  Criterion.all.filter(criterion => {
    proposal.scores.get(criterion) is some(score) and score.citations.any(it => it.sheet == number)
  })
}
