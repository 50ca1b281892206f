// A proposal's points, added up, and where they leave it.

// `unreviewed` is the most that the criteria with no score could still earn.
pub data Tally { firm: Int, doubtful: Int, unreviewed: Int, target: Int }

pub table Stage | label: Str {
  in_review     | "In review"
  in_doubt      | "Points in doubt"
  short         | "Short of target"
  ready         | "Ready to certify"
  certified     | "Certified"
}

pub fn Tally.is_ready(self) -> Bool { @firm >= @target and @doubtful == 0 }

// Says whether the points are enough to certify, and if not, why.
pub fn Tally.verdict(self) -> Text {
  missing = (@target - @firm).with_noun("more firm point", "more firm points")
  doubts = @doubtful.with_noun("point is", "points are")
  match (@firm >= @target, @doubtful == 0) {
    (true, true) => "Its firm points reach the target, and none are doubtful."
    (true, false) => "Its firm points reach the target, but {doubts} still doubtful."
    (false, true) => "It needs {missing}."
    (false, false) => "It needs {missing}, and {doubts} doubtful."
  }
}
