// A proposal's points, added up.

// `unreviewed` is the most that the criteria with no score could still earn.
pub data Tally { firm: Int, doubtful: Int, unreviewed: Int, target: Int }
