// A building proposal, as it's saved. Nothing here knows who is asking, which is access.stet's job.
import calls
import time
import ../share/schedule { Bonus, Criterion, Points }
import ../share/tally { Tally }
import ./drawings { Changes, Drawings }
import ./score { Score }
import ./texts { Line, Remark }

pub type FloorArea = Int
  where 1 <= it <= 10_000_000, "Enter an area from 1 to 10,000,000 square feet."

// What a planner enters about a proposal. `floor_area` is what zoning allows without a bonus.
pub data Details {
  name: Line,
  address: Line,
  summary: Remark,
  applicant_id: Text,
  floor_area: FloorArea,
  bonus: Bonus,
  hearing: time.Date,
}

pub data Proposal { details: Details, drawings: Drawings, scores: Map<Criterion, Score> = Map() }
  // No score cites a revision that's still to come, or it would turn firm when that arrived.
  where scores.all((_, score) => score.citations.all(it => it.revision <= drawings.submission))

// ## Adding up

pub fn Proposal.score_for(self, criterion: Criterion) -> Score? { @scores.get(criterion) }

pub fn Proposal.tally(self) -> Tally {
  Tally {
    firm: Criterion.all.sum(criterion => @firm_points(criterion)),
    doubtful: Criterion.all.sum(criterion => @doubtful_points(criterion)),
    unreviewed: Criterion.all.sum(criterion => @unreviewed_points(criterion)),
    target: @details.bonus.target,
  }
}

fn Proposal.firm_points(self, criterion: Criterion) -> Int {
  if @scores.get(criterion) is some(score) and score.is_firm(@drawings) { score.points } else { 0 }
}

fn Proposal.doubtful_points(self, criterion: Criterion) -> Int {
  if @scores.get(criterion) is some(score) and not score.is_firm(@drawings) {
    score.points
  } else {
    0
  }
}

fn Proposal.unreviewed_points(self, criterion: Criterion) -> Int {
  if @scores.has(criterion) { 0 } else { criterion.most() }
}

// ## Scoring

pub fn Proposal.set_score(edit self, criterion: Criterion, score: Score) {
  claim succeeds
    == (criterion.has_step(score.points)
      and score.citations.size > 0
      and score.is_firm(old @drawings))
  claim if fails { identical(self, old self) } else { @scores.get(criterion) == score }

  if not criterion.has_step(score.points) {
    fail calls.invalid("The schedule has no score of {score.points} for {criterion.title}.")
  }

  if score.citations.is_empty() { fail calls.invalid("Cite at least one sheet.") }
  for citation in score.citations { @drawings.check_current(citation) }
  @scores[criterion] = score
}

pub fn Proposal.withdraw_score(edit self, criterion: Criterion) {
  _ = @scores.swap_remove(criterion) else fail calls.invalid("There's no score to withdraw.")
}

// ## Resubmitting

// Returns how many firm points this puts in doubt.
pub fn Proposal.resubmit(edit self, changes: Changes) -> Int {
  claim identical(@scores, old @scores)
  claim if succeeds {
    every _, score in @scores {
      score.is_firm(@drawings)
        == (score.is_firm(old @drawings)
          and (every cited in score.citations { not changes.supersedes(cited.sheet) }))
    }
  }

  firm_before = @tally().firm
  @drawings = @drawings.after(changes)
  firm_before - @tally().firm
}
