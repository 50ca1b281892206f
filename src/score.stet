// The points that a reviewer has awarded for one criterion, and the sheets that they rest on.
import ../share/marks { Mark }
import ../share/schedule { Points }
import ./drawings { Citation, Drawings }
import ./texts { Remark }

// The applicant can read the `finding`.
pub data Score {
  points: Points,
  citations: List<Citation>,
  finding: Remark,
  reviewer_id: Text,
  scored_at: Moment,

  // The cited sheets' marks when this was given, for the history. A sheet may gain one later.
  marks_then: Map<Text, Mark> = Map(),
}

// Whether a score is doubtful is never saved, but always worked out, so it can't fall behind the
// drawings.
pub fn Score.is_firm(self, drawings: Drawings) -> Bool {
  claim result
    == (every cited in @citations { drawings.sheets.get(cited.sheet)?.revision == cited.revision })

  @citations.all(citation => drawings.is_current(citation))
}
