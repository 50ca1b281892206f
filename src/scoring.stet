// What a reviewer does to a proposal. Each call brings the score that the reviewer saw, if there
// was one, so that they can't replace a colleague's unread.
import calls { Seen }
import server/backend { Tx, User }
import ../share/schedule { Criterion, Points }
import ./drawings { Citation }
import ./proposal { Proposal }
import ./score { Score }
import ./state { State }
import ./texts { Remark }

// What a reviewer enters.
pub data Award { points: Points, citations: List<Citation>, finding: Remark }

const changed_meanwhile = "This score has changed since you saw it. Check it, and try again."

export mutation score(
  user: User,
  edit db: State,
  edit tx: Tx,
  id: Text,
  criterion: Criterion,
  seen: Seen<Score?>,
  award: Award,
) {
  claim succeeds
    == (may_change(old db, user, id, criterion, seen.value)
      and criterion.has_step(award.points)
      and award.citations.size > 0
      and old db.saved(id) is some(was)
      and (every cited in award.citations {
        was.drawings.sheets.get(cited.sheet)?.revision == cited.revision
      }))

  claim if fails { identical(db, old db) }
  claim if succeeds {
    db.saved(id) is some(now)
      and now.scores.get(criterion) is some(saved)
      and award.is_saved_as(saved)
      and saved.reviewer_id == user.id
      and saved.marks_then == now.drawings.marks_cited(award.citations)
      and changes_only(old db, id, now, criterion)
      and db.has_recorded(old db, id, now, :scored(criterion, saved))
  }

  var proposal = db.proposal_to_score(user, id, criterion)
  seen.check_unchanged(proposal.score_for(criterion), message: changed_meanwhile)
  given = Score {
    points: award.points,
    citations: Set.of(award.citations).into_list(),  // A sheet counts once.
    finding: award.finding,
    reviewer_id: user.id,
    scored_at: tx.now,
    marks_then: proposal.drawings.marks_cited(award.citations),
  }

  proposal.set_score(criterion, given)
  db.record(tx, id, proposal, :scored(criterion, given))
}

// The criterion goes back to being unreviewed.
export mutation withdraw(
  user: User,
  edit db: State,
  edit tx: Tx,
  id: Text,
  criterion: Criterion,
  seen: Seen<Score?>,
) {
  claim succeeds == (may_change(old db, user, id, criterion, seen.value) and seen.value is not none)
  claim if succeeds {
    db.saved(id) is some(now)
      and not now.scores.has(criterion)
      and changes_only(old db, id, now, criterion)
      and db.has_recorded(old db, id, now, :unscored(criterion))
  }

  var proposal = db.proposal_to_score(user, id, criterion)
  seen.check_unchanged(proposal.score_for(criterion), message: changed_meanwhile)
  proposal.withdraw_score(criterion)
  db.record(tx, id, proposal, :unscored(criterion))
}

spec fn may_change(db: State, user: User, id: Text, criterion: Criterion, seen: Score?) -> Bool {
  db.is_reviewer_of(user, criterion)
    and db.saved(id) is some(proposal)
    and proposal.certificate is none
    and proposal.score_for(criterion) == seen
}

spec fn changes_only(before: State, id: Text, now: Proposal, criterion: Criterion) -> Bool {
  before.saved(id) is some(was)
    and identical(now, Proposal { ..was, scores: now.scores })
    and (every other: Criterion {
      other == criterion or identical(now.scores.get(other), was.scores.get(other))
    })
}

// A citation that was dropped would leave the score firm when its sheet changed.
spec fn Award.is_saved_as(self, saved: Score) -> Bool {
  saved.points == @points
    and saved.finding == @finding
    and (every cited: Citation { saved.citations.has(cited) == @citations.has(cited) })
}
