// What a reviewer does to a proposal. Each call brings the score that the reviewer saw, if there
// was one, so that they can't replace a colleague's unread.
import calls { Seen }
import server/backend { Tx, User }
import ../share/schedule { Criterion, Points }
import ./drawings { Citation }
import ./score { Score }
import ./state { State }
import ./texts { Remark }

// What a reviewer enters.
pub data Award { points: Points, citations: List<Citation>, finding: Remark }

const changed_meanwhile = "This score has changed since you saw it. Check it, and try again."

export mutation score(
  user: User,
  edit db: State,
  edit tx: Tx,
  id: Text,
  criterion: Criterion,
  seen: Seen<Score?>,
  award: Award,
) {
  var proposal = db.proposal_to_score(user, id, criterion)
  seen.check_unchanged(proposal.score_for(criterion), message: changed_meanwhile)
  proposal.set_score(criterion, Score {
    points: award.points,
    citations: without_repeats(award.citations),
    finding: award.finding,
    reviewer_id: user.id,
    scored_at: tx.now,
  })

  db.save_proposal(id, proposal)
}

// The criterion goes back to being unreviewed.
export mutation withdraw(
  user: User,
  edit db: State,
  id: Text,
  criterion: Criterion,
  seen: Seen<Score?>,
) {
  var proposal = db.proposal_to_score(user, id, criterion)
  seen.check_unchanged(proposal.score_for(criterion), message: changed_meanwhile)
  proposal.withdraw_score(criterion)
  db.save_proposal(id, proposal)
}

fn without_repeats(citations: [Citation]) -> List<Citation> {
  Map.of(citations, citation => (citation, true)).keys()
}
