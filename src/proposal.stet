// A building proposal, as it's saved. Nothing here knows who is asking, which is access.stet's job.
import calls
import time
import ../share/schedule { Bonus, Criterion, Points }
import ../share/tally { Stage, Tally }
import ./drawings { Changes, Drawings }
import ./index_comparing { Answer, Index, Question }
import ./score { Score }
import ./texts { Line, Remark }

pub type FloorArea = Int
  where 1 <= it <= 10_000_000, "Enter an area from 1 to 10,000,000 square feet."

// What a planner enters about a proposal. `floor_area` is what zoning allows without a bonus.
pub data Details {
  name: Line,
  address: Line,
  summary: Remark,
  applicant_id: Text,
  floor_area: FloorArea,
  bonus: Bonus,
  hearing: time.Date,
}

pub data Certificate { planner_id: Text, at: Moment }

pub data Proposal {
  details: Details,
  drawings: Drawings,
  scores: Map<Criterion, Score> = Map(),
  certificate: Certificate? = none,
  is_archived: Bool = false,
  is_sample: Bool = false,
}
  // No score cites a revision that's still to come, or it would turn firm when that arrived.
  // Where it isn't proved, this is checked as the code runs. That's one pass over ten scores at
  // most, which each cite up to 500 sheets, and no more than adding them up takes.
  where scores.all((_, score) => score.citations.all(it => it.revision <= drawings.submission))

// ## Adding up

pub fn Proposal.score_for(self, criterion: Criterion) -> Score? { @scores.get(criterion) }

pub fn Proposal.tally(self) -> Tally {
  // The rules and `certify` both rely on this, so only these claims would notice a mistake in it.
  claim result.firm == Criterion.all.sum(it => if @is_in_doubt(it) { 0 } else { @awarded(it) })
  claim result.doubtful == Criterion.all.sum(it => if @is_in_doubt(it) { @awarded(it) } else { 0 })
  claim result.firm + result.doubtful == Criterion.all.sum(it => @awarded(it))
  claim result.unreviewed
    == Criterion.all.sum(it => if @scores.has(it) { 0 } else { Int(it.most()) })
  claim result.target == @details.bonus.target

  Tally {
    firm: Criterion.all.sum(criterion => @firm_points(criterion)),
    doubtful: Criterion.all.sum(criterion => @doubtful_points(criterion)),
    unreviewed: Criterion.all.sum(criterion => @unreviewed_points(criterion)),
    target: @details.bonus.target,
  }
}

pub fn Proposal.stage(self) -> Stage {
  spec points = @tally()
  spec is_open = @certificate is none
  claim (result is :certified) == not is_open
  claim (result is :ready) == (is_open and points.firm >= points.target and points.doubtful == 0)
  claim (result is :in_doubt) == (is_open and points.doubtful > 0)

  // Nobody is told to give up on a target that's within reach, or left hoping for one that isn't.
  spec within_reach = Criterion.all.sum(it => @most_possible(it))
  claim if result is :short { within_reach < points.target }
  claim if result is :in_review { within_reach >= points.target }

  tally = @tally()
  if @certificate is not none { return :certified }
  if tally.is_ready() { return :ready }
  if tally.doubtful > 0 { return :in_doubt }
  if Criterion.all.sum(it => @most_possible(it)) < tally.target { :short } else { :in_review }
}

pub spec fn Proposal.awarded(self, criterion: Criterion) -> Int {
  @scores.get(criterion)?.points else 0
}

pub spec fn Proposal.is_in_doubt(self, criterion: Criterion) -> Bool {
  @scores.get(criterion) is some(score)
    and (any cited in score.citations {
      @drawings.sheets.get(cited.sheet)?.revision != cited.revision
    })
}

fn Proposal.firm_points(self, criterion: Criterion) -> Int {
  if @scores.get(criterion) is some(score) and score.is_firm(@drawings) { score.points } else { 0 }
}

fn Proposal.doubtful_points(self, criterion: Criterion) -> Int {
  if @scores.get(criterion) is some(score) and not score.is_firm(@drawings) {
    score.points
  } else {
    0
  }
}

fn Proposal.unreviewed_points(self, criterion: Criterion) -> Int {
  if @scores.has(criterion) { 0 } else { criterion.most() }
}

// A criterion with no firm score is due a look, which could give it full marks.
fn Proposal.most_possible(self, criterion: Criterion) -> Int {
  spec is_due = @is_in_doubt(criterion) or not @scores.has(criterion)
  claim result == if is_due { Int(criterion.most()) } else { @awarded(criterion) }

  score = @scores.get(criterion) else return criterion.most()
  if score.is_firm(@drawings) { score.points } else { criterion.most() }
}

// ## Scoring

pub fn Proposal.set_score(edit self, criterion: Criterion, score: Score) {
  claim succeeds
    == (old @certificate is none
      and criterion.has_step(score.points)
      and score.citations.size > 0
      and score.is_firm(old @drawings))
  claim if fails { identical(self, old self) } else { @scores.get(criterion) == score }

  @check_open()
  if not criterion.has_step(score.points) {
    fail calls.invalid("The schedule has no score of {score.points} for {criterion.title}.")
  }

  if score.citations.is_empty() { fail calls.invalid("Cite at least one sheet.") }
  for citation in score.citations { @drawings.check_current(citation) }

  // allow(slow-guard): Proposal's `where` is worth its one pass over the citations.
  @scores[criterion] = score
}

// allow(slow-guard): Proposal's `where` is worth its one pass over the citations.
pub fn Proposal.withdraw_score(edit self, criterion: Criterion) {
  @check_open()
  _ = @scores.swap_remove(criterion) else fail calls.invalid("There's no score to withdraw.")
}

// ## Resubmitting

// Returns how many firm points this puts in doubt.
pub fn Proposal.resubmit(edit self, changes: Changes) -> Int {
  claim succeeds == (old @certificate is none and old @drawings.accepts(changes))
  claim identical(self, Proposal { ..old self, drawings: @drawings })
  claim if fails { identical(self, old self) }
  claim if succeeds { result == @tally().doubtful - old @tally().doubtful }
  claim if succeeds {
    every _, score in @scores {
      score.is_firm(@drawings)
        == (score.is_firm(old @drawings)
          and (every cited in score.citations { not changes.supersedes(cited.sheet) }))
    }
  }

  @check_open()
  firm_before = @tally().firm
  @drawings = @drawings.after(changes)
  firm_before - @tally().firm
}

// The drawings as an index would leave them, with the answers that it has so far.
pub fn Proposal.drawings_after(self, index: Index) -> Drawings {
  claim succeeds == (@certificate is none and index.fits(@drawings))
  claim if succeeds { index.leads_to(@drawings, result) }

  @check_open()
  index.applied_to(@drawings)
}

// Returns how many firm points this puts in doubt.
pub fn Proposal.take_index(edit self, index: Index) -> Int {
  claim succeeds
    == (old @certificate is none
      and index.fits(old @drawings)
      and index.is_answered(old @drawings)
      and index.changes_something(old @drawings))
  claim identical(self, Proposal { ..old self, drawings: @drawings })
  claim if fails { identical(self, old self) } else { index.leads_to(old @drawings, @drawings) }
  claim if succeeds { result == @tally().doubtful - old @tally().doubtful }
  claim if succeeds {
    every _, score in @scores {
      score.is_firm(@drawings)
        == (score.is_firm(old @drawings)
          and (every cited in score.citations {
            not index.revises(old @drawings, cited.sheet)
              and not index.withdraws(old @drawings, cited.sheet)
          }))
    }
  }

  // Nobody's points stay firm on a print that the architect has marked as another.
  claim if succeeds {
    every _, score in @scores {
      every cited in score.citations {
        if old @drawings.sheets.get(cited.sheet)?.mark is some(mark)
            and index.sheets.get(cited.sheet) is some(listed)
            and listed.mark != mark {
          not score.is_firm(@drawings)
        }
      }
    }
  }

  // Nor on what may be another drawing, unless the planner has said of those two titles that it's
  // the same one.
  claim if succeeds {
    every _, score in @scores {
      every cited in score.citations {
        if score.is_firm(@drawings)
            and old @drawings.sheets.get(cited.sheet) is some(saved)
            and @drawings.sheets.get(cited.sheet) is some(now)
            and now.title != saved.title {
          index.sheets.get(cited.sheet) is some(listed)
            and listed.title == now.title
            and index.answers.get(Question { number: cited.sheet, saved, listed })
              == Answer.unchanged
        }
      }
    }
  }

  after = @drawings_after(index)
  index.check_answered(@drawings)
  if after.sheets == @drawings.sheets {
    fail calls.invalid("This index changes nothing, so it wasn't saved.")
  }

  firm_before = @tally().firm
  @drawings = after

  // allow(slow-guard): Proposal's `where` is worth its one pass over the citations.
  firm_before - @tally().firm
}

// ## Certifying

pub fn Proposal.certify(edit self, certificate: Certificate) {
  spec points = old @tally()
  claim succeeds
    == (old @certificate is none and points.firm >= points.target and points.doubtful == 0)
  claim if succeeds { @certificate == certificate }

  // The town never grants floor area on the strength of a drawing that has been replaced.
  claim if succeeds {
    every criterion: Criterion { @awarded(criterion) == 0 or not @is_in_doubt(criterion) }
  }

  // Nor for points that no reviewer gave.
  claim if succeeds {
    Criterion.all.sum(it => @awarded(it)) >= @details.bonus.target
  }

  if @certificate is not none { fail calls.invalid("This proposal is already certified.") }
  tally = @tally()
  if not tally.is_ready() {
    fail calls.invalid("This can't be certified. {tally.verdict()}")
  }

  @certificate = certificate
}

pub fn Proposal.reopen(edit self) {
  if @certificate is none { fail calls.invalid("This proposal is already open.") }
  @certificate = none
}

pub fn Proposal.amend(edit self, details: Details) {
  // A certificate vouches for every detail but the hearing date.
  if details != (Details { ..@details, hearing: details.hearing }) { @check_open() }
  if details.applicant_id != @details.applicant_id { @check_has_no_score_by(details.applicant_id) }
  @details = details
}

// A reviewer who leaves the staff becomes an applicant, and their scores stand.
fn Proposal.check_has_no_score_by(self, applicant_id: Str) {
  claim succeeds == @scores.all((_, score) => score.reviewer_id != applicant_id)

  for criterion, score in @scores {
    if score.reviewer_id == applicant_id {
      fail calls.invalid(
        "They gave this proposal its score for {criterion.title}, so they can't be its applicant until that's replaced or withdrawn.",
        field: "applicant_id",
      )
    }
  }
}

fn Proposal.check_open(self) {
  if @certificate is not none {
    fail calls.invalid("This proposal is certified, so a planner has to reopen it first.")
  }
}
