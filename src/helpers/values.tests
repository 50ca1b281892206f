// Plain values, which need no server.
import calls { Seen }
import time
import ../../share/schedule { Points }
import ../drawings { Changes, Citation, Drawings }
import ../index_saving { PastedIndex }
import ../planning { Transmittal }
import ../proposal { Details, Proposal }
import ../score { Score }
import ../scoring { Award }
import ../sheet_parsing

pub fn day(text: Str) -> time.Date { time.Date.parse(text) else panic("that isn't a date") }

// ## Mill Yard

// Its target is 40 points. A scene starts on March 1, so its hearing is 16 days away.
pub fn mill_yard(applicant_id: Str) -> Details {
  Details {
    name: "Mill Yard",
    address: "4 Mill Lane",
    summary: "Sixty homes around a yard.",
    applicant_id,
    floor_area: 50_005,
    bonus: :small,
    hearing: day("2027-03-17"),
  }
}

pub type Marks = unmarked | rev_a | mixed

// Its sheets, as they'd be pasted. They aren't in the order of their numbers.
pub fn sheets(marks: Marks = :unmarked) -> Text {
  listed = [
    ("A-101 Site plan", "B"), ("A-201 Homes", "A"), ("L-101 Planting", "A"),
    ("C-101 Drainage", "P1"),
  ]
  lines = listed.map(((sheet, mixed_mark)) => match marks {
    :unmarked => Text(sheet)
    :rev_a => "{sheet} Rev A"
    :mixed => "{sheet} Rev {mixed_mark}"
  })

  lines.join("\n")
}

// Mill Yard as it's first saved, for the tests that need no server.
pub fn new_proposal(applicant_id: Str = "ann") -> Proposal {
  Proposal {
    details: mill_yard(applicant_id),
    drawings: Drawings(sheet_parsing.parse(sheets(), "")),
  }
}

// ## Scores

pub fn unscored() -> Seen<Score?> { Seen.of(none) }

// This cites the sheets' first revisions.
pub fn award(points: Points, cited: [Text]) -> Award {
  Award { points, citations: cited.map(sheet => Citation { sheet, revision: 1 }), finding: "" }
}

pub fn score_of(points: Points, cited: [Text], reviewer_id: Str = "rae") -> Score {
  Score {
    points,
    citations: award(points, cited).citations,
    finding: "",
    reviewer_id,
    scored_at: Moment.epoch(),
  }
}

// ## Resubmissions

// Against `sheets(:mixed)`, this revises A-101, retitles A-201, adds L-102 and leaves out C-101.
pub const second_index =
  "A-101 Site plan Rev C\nA-201 Typical homes rev a\nL-101 Planting Rev A\nL-102 Roof garden Rev A"

pub fn revising(numbers: List<Text>) -> Transmittal { Transmittal { revised: numbers } }

pub fn changes_to(numbers: [Text]) -> Changes {
  Changes { revised: Set.of(numbers), withdrawn: Set(), added: Map() }
}

pub fn whole_set(text: Str) -> PastedIndex { PastedIndex { text, is_whole_set: true } }

pub fn only_sent(text: Str) -> PastedIndex { PastedIndex { text, is_whole_set: false } }
