import ./town { new_proposal, score_of }

test "a new proposal has nothing but unreviewed points" {
  expect new_proposal().tally() == Tally { firm: 0, doubtful: 0, unreviewed: 100, target: 40 }
}

test "a score takes the place of all that its criterion could have earned" {
  var proposal = new_proposal()
  proposal.set_score(:tree_cover, score_of(6, ["L-101"]))
  proposal.set_score(:heritage, score_of(0, ["A-101"]))
  expect proposal.tally() == Tally { firm: 6, doubtful: 0, unreviewed: 83, target: 40 }
}
