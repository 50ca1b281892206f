// What a reviewer does to a proposal. Each call brings the score that the reviewer saw, if there
// was one, so that they can't replace a colleague's unread.
import calls { Seen }
import server/backend { Tx, User }
import ../share/schedule { Criterion, Points }
import ./drawings { Citation }
import ./score { Score }
import ./state { State }
import ./texts { Remark }

// What a reviewer enters.
pub data Award { points: Points, citations: List<Citation>, finding: Remark }

const changed_meanwhile = "This score has changed since you saw it. Check it, and try again."

export mutation score(
  user: User,
  edit db: State,
  edit tx: Tx,
  id: Text,
  criterion: Criterion,
  seen: Seen<Score?>,
  award: Award,
) {
  var proposal = db.proposal_to_score(user, id, criterion)
  seen.check_unchanged(proposal.score_for(criterion), message: changed_meanwhile)
  given = Score {
    points: award.points,
    citations: Set.of(award.citations).into_list(),  // A sheet counts once.
    finding: award.finding,
    reviewer_id: user.id,
    scored_at: tx.now,
  }

  proposal.set_score(criterion, given)
  db.record(tx, id, proposal, :scored(criterion, given))
}

// The criterion goes back to being unreviewed.
export mutation withdraw(
  user: User,
  edit db: State,
  edit tx: Tx,
  id: Text,
  criterion: Criterion,
  seen: Seen<Score?>,
) {
  var proposal = db.proposal_to_score(user, id, criterion)
  seen.check_unchanged(proposal.score_for(criterion), message: changed_meanwhile)
  proposal.withdraw_score(criterion)
  db.record(tx, id, proposal, :unscored(criterion))
}
