// Builds a sample case by the same steps that a real one goes through, so that it's one that could
// have happened.
import time
import ../../share/schedule { Criterion, Department, Points }
import ../differences
import ../drawings { Citation, Drawings }
import ../event { Entry, Event }
import ../index_comparing { Index }
import ../proposal { Certificate, Details, Proposal }
import ../score { Score }
import ../sheet_parsing
import ../state { Note, Sample, UserName }
import ../texts { Message, Remark }

// These people have names, but no accounts.
pub table Cast   | full_name: Str {
  planner        | "Marta Okafor"
  housing        | "Dev Raman"
  parks          | "June Halloran"
  transportation | "Theo Brandt"
  environment    | "Amara Sesay"
  design         | "Lucía Ferrer"
  millrace       | "Millrace Partners"
  land_trust     | "Wrenfield Land Trust"
  alder          | "Alder & Finch"
}

pub fn Cast.id(self) -> Text { "sample-{@name}" }

table reviewer_in(department: Department) -> Cast {
  :housing        => :housing
  :parks          => :parks
  :transportation => :transportation
  :environment    => :environment
  :design         => :design
}

pub type Story {
  proposal: Proposal,
  history: List<Entry> = [],
  notes: List<Note> = [],
  clock: Moment,
}

pub fn Story.new(opened: time.Date, details: Details, sheets: Str) -> Story {
  listing = sheet_parsing.parse(sheets, "")
  proposal = Proposal { details, drawings: Drawings(listing), is_sample: true }
  var story = Story { proposal, clock: opened.start_of_day() + 15h }
  story.log(:planner, :opened(listing.size))
  story
}

pub fn Story.score(
  edit self,
  criterion: Criterion,
  points: Points,
  cited: [Text],
  finding: Remark,
) {
  reviewer = reviewer_in(criterion.department)
  citations = cited.map(sheet => Citation {
    sheet,
    revision: @proposal.drawings.sheets.get(sheet)?.revision
      else panic("a sample cites its own sheets"),
  })

  given = Score {
    points,
    citations,
    finding,
    reviewer_id: reviewer.id(),
    scored_at: @clock,
    marks_then: @proposal.drawings.marks_cited(citations),
  }

  @proposal.set_score(criterion, given)
  @log(reviewer, :scored(criterion, given))
}

// `sent` is an index of only the sheets that the architect has revised.
pub fn Story.resubmit(edit self, sent: Str) {
  before = copy @proposal.drawings
  doubted = @proposal.take_index(Index {
    sheets: sheet_parsing.parse_marked(sent, ""),
    is_whole_set: false,
  })

  found = differences.between(before, @proposal.drawings)
  @log(:planner, :indexed(@proposal.drawings.submission, found, doubted))
}

pub fn Story.certify(edit self) {
  @proposal.certify(Certificate { planner_id: Cast.planner.id(), at: @clock })
  tally = @proposal.tally()
  @log(:planner, :certified(tally.firm, tally.target))
}

pub fn Story.note(edit self, author: Cast, text: Message) {
  @notes.push(Note { author_id: author.id(), at: @clock, text })
}

pub fn Story.sample(self) -> Sample {
  Sample { proposal: @proposal, history: @history, notes: @notes }
}

// Each step takes about a day.
fn Story.log(edit self, who: Cast, take event: Event) {
  @history.push(Entry { at: @clock, user_id: who.id(), event })
  @clock += 24h + 17m
}
