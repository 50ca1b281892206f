import ./drawings { Citation }
import ./helpers/values { new_proposal, score_of }
import ./sheet_parsing { Listed }

test "a new proposal has nothing but unreviewed points" {
  expect new_proposal().tally() == Tally { firm: 0, doubtful: 0, unreviewed: 100, target: 40 }
}

test "a score takes the place of all that its criterion could have earned" {
  var proposal = new_proposal()
  proposal.set_score(:tree_cover, score_of(6, ["L-101"]))
  proposal.set_score(:heritage, score_of(0, ["A-101"]))
  expect proposal.tally() == Tally { firm: 6, doubtful: 0, unreviewed: 83, target: 40 }
}

test "the status turns at the target itself" {
  (firm, doubtful, is_certified, stage) = each<(Points, Points?, Bool, Stage)>(
    (30, none, false, :in_review),
    (29, none, false, :short),
    (30, some(0), false, :in_review),
    (29, some(0), false, :short),
    (50, some(3), false, :in_doubt),
    (40, none, false, :ready),
    (40, none, true, :certified),
  )

  // Only tree cover, which can earn 10 points, is left without a firm score.
  var proposal = new_proposal()
  for criterion in Criterion.all.filter(it => it is not :tree_cover) {
    proposal.scores[criterion] = score_of(if criterion is :energy { firm } else { 0 }, ["A-101"])
  }

  if doubtful is some(points) { proposal.scores[:tree_cover] = score_of(points, ["Z-9"]) }
  if is_certified {
    proposal.certificate = Certificate { planner_id: "pat", at: Moment.epoch() }
  }

  expect proposal.stage() == stage
}

// ## Against a model
// The model has no revisions. It works as a planner would on paper, by flagging each score that
// names a changed sheet. There are few sheets and topics, so that random steps often meet.

table Plan | number: Str {
  site     | "A-101"
  homes    | "A-201"
  planting | "L-101"
}

table Topic | criterion: Criterion | points: Points {
  homes     | :affordable_homes    | 20
  space     | :open_space          | 15
  trees     | :tree_cover          | 10
  rain      | :stormwater          | 9
}

type Move =
  | score(Topic, Plan, Plan)
  | unscore(Topic)
  | revise(Plan)
  | remove(Plan)
  | restore(Plan)
  | certify
  | reopen

// A score, as the model keeps it.
data Card { plans: List<Plan>, is_doubtful: Bool = false }

data Paper {
  cards: Map<Topic, Card> = Map(),
  removed: Set<Plan> = Set(),
  is_certified: Bool = false,
}

fn Paper.points(self, are_doubtful: Bool) -> Int {
  Topic.all.sum(it => if @cards.get(it)?.is_doubtful == are_doubtful { Int(it.points) } else { 0 })
}

fn Paper.allows(self, move: Move) -> Bool {
  if @is_certified { return move is :reopen }
  match move {
    :score(_, a, b) => not @removed.has(a) and not @removed.has(b)
    :unscore(topic) => @cards.has(topic)
    :revise(plan) | :remove(plan) => not @removed.has(plan)
    :restore(plan) => @removed.has(plan)
    :certify => @points(false) >= 40 and @points(true) == 0
    :reopen => false
  }
}

fn Paper.make(edit self, move: Move) {
  if move is :revise(plan) | :remove(plan) {
    for topic in Topic.all {
      if edit @cards.get(topic) is some(card) and card.plans.has(plan) { card.is_doubtful = true }
    }
  }

  match move {
    :score(topic, a, b) => @cards[topic] = Card { plans: [a, b] }
    :unscore(topic) => _ = @cards.swap_remove(topic)
    :revise(_) => {}
    :remove(plan) => _ = @removed.add(plan)
    :restore(plan) => _ = @removed.swap_remove(plan)
    :certify | :reopen => @is_certified = move is :certify
  }
}

fn make(edit proposal: Proposal, move: Move) {
  var changes = Changes { revised: Set(), withdrawn: Set(), added: Map() }
  match move {
    :score(topic, a, b) => {
      citations = [a, b].map(plan => Citation {
        sheet: plan.number,
        revision: proposal.drawings.sheets.get(plan.number)?.revision else 1,
      })

      return proposal.set_score(topic.criterion, Score { ..score_of(topic.points, []), citations })
    }
    :unscore(topic) => return proposal.withdraw_score(topic.criterion)
    :certify => return proposal.certify(Certificate { planner_id: "pat", at: Moment.epoch() })
    :reopen => return proposal.reopen()
    :revise(plan) => _ = changes.revised.add(plan.number)
    :remove(plan) => _ = changes.withdrawn.add(plan.number)
    :restore(plan) => changes.added[plan.number] = Listed { title: "Plan", mark: none }
  }

  _ = proposal.resubmit(changes)
}

test "any run of moves is allowed and added up as it would be on paper" (moves: List<Move>) {
  // With full marks to start from, a run often gets as far as a certificate.
  opening: List<Move> = [
    :score(:homes, :homes, :homes), :score(:space, :site, :site), :score(:trees, :planting, :site),
    :score(:rain, :site, :site),
  ]
  var proposal = new_proposal(), paper = Paper {}
  for move in opening + moves {
    expect paper.allows(move) != (make(edit proposal, move) fails _)
    if paper.allows(move) { paper.make(move) }
    (firm, doubtful) = (paper.points(false), paper.points(true))
    expect proposal.tally()
      == Tally { firm, doubtful, unreviewed: 100 - firm - doubtful, target: 40 }
  }
}
