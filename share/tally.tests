fn of_40(firm: Int, doubtful: Int, unreviewed: Int) -> Tally {
  Tally { firm, doubtful, unreviewed, target: 40 }
}

expect of_40(30, 0, 10).stage(false) == :in_review
expect of_40(30, 0, 9).stage(false) == :short
expect of_40(50, 3, 0).stage(false) == :in_doubt
expect of_40(40, 0, 9).stage(false) == :ready
expect of_40(40, 0, 9).stage(true) == :certified
expect of_40(30, 6, 0).verdict() == "It needs 10 more firm points, and 6 points are doubtful."
