expect Tally { firm: 30, doubtful: 6, unreviewed: 0, target: 40 }.verdict()
  == "It needs 10 more firm points, and 6 points are doubtful."
