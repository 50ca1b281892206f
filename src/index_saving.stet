// A planner previews an architect's index, and then saves it.
import calls { Seen }
import extra/text_order
import server/backend { Tx, User }
import ./differences { Difference, Section }
import ./drawings { Drawings }
import ./index_comparing { Answer, Index, Question }
import ./proposal { Proposal }
import ./sheet_parsing
import ./state { State }

// What a planner enters.
pub data PastedIndex {
  text: Text,
  is_whole_set: Bool,
  called_revised: List<Text> = [],
  answers: Map<Question, Answer> = Map(),
}

fn PastedIndex.read(self) -> Index {
  claim if succeeds {
    result.is_whole_set == @is_whole_set
      and result.answers == @answers
      and (every number: Text {
        result.called_revised.has(number) == @called_revised.has(number)
      })
  }

  Index {
    sheets: sheet_parsing.parse_marked(@text, "index"),
    is_whole_set: @is_whole_set,
    called_revised: Set.of(@called_revised),
    answers: @answers,
  }
}

// This is none if the text can't be read.
spec fn PastedIndex.as_read(self) -> Index? {
  @read() catch _ { return none }
}

// The changes that a preview shows, and the edition of the drawings that it found them in.
pub data Comparison { edition: Int, differences: Map<Text, Difference> }

spec fn Comparison.is_true_to(self, index: Index, drawings: Drawings) -> Bool {
  @edition == drawings.edition()
    and (every number: Text {
      was = drawings.sheets.get(number)
      match @differences.get(number) {
        none => index.leaves(drawings, number, was)
        some(it) => it.was == was and it.now != was and index.leaves(drawings, number, it.now)
      }
    })
}

// An index has only one outcome, so a preview is true just if it has that outcome's differences.
proof fn only_one_is_true(
  seen: Comparison,
  found: Comparison,
  index: Index,
  before: Drawings,
  after: Drawings,
) {
  require index.leads_to(before, after)
    and differences.are_between(found.differences, before, after)
  require found.edition == before.edition()
  claim seen.is_true_to(index, before) == (seen == found)
  claim if seen == found { differences.are_between(seen.differences, before, after) }
}

pub data Preview {
  comparison: Comparison,
  submission: Int?,  // This is none if the index takes no number.
  sections: List<Section>,
  unchanged_count: Int,  // The sheets that are in no section, and aren't waiting for an answer.
  questions: List<Question>,

  // These have sheet numbers.
  superseded: List<Text>,
  with_earlier_mark: List<Text>,
}

// This doesn't refuse an index that needs answers or changes nothing, since the planner may be
// about to give them, or to call a sheet revised.
export query preview(user: User, db: State, id: Text, pasted: PastedIndex) -> Preview {
  claim succeeds
    == (state.is_planner(user)
      and db.saved(id) is some(saved)
      and saved.certificate is none
      and pasted.as_read() is some(read)
      and read.fits(saved.drawings))

  claim if succeeds and db.saved(id) is some(saved) and pasted.as_read() is some(read) {
    result.comparison.is_true_to(read, saved.drawings)
  }

  proposal = db.proposal_to_plan(user, id)
  index = pasted.read()
  (before, after) = (proposal.drawings, proposal.drawings_after(index))
  found = differences.between(before, after)
  var questions = index.questions(before), numbers = index.sheets.keys()
  text_order.sort_by(edit questions, it => it.number)
  text_order.sort_by(edit numbers, it => it)
  Preview {
    submission: submission_taken(before, after),
    sections: differences.sections(found, after),
    unchanged_count: after.sheets.count((number, _) => not found.has(number))
      - questions.count(it => not found.has(it.number)),
    questions,
    superseded: found.keys().filter(it => found.get(it)?.supersedes() == true),
    with_earlier_mark: numbers.filter(it => index.has_earlier_mark(before, it)),
    comparison: Comparison { edition: before.edition(), differences: found },
  }
}

export mutation record(
  user: User,
  edit db: State,
  edit tx: Tx,
  id: Text,
  seen: Seen<Comparison>,
  pasted: PastedIndex,
) {
  claim succeeds
    == (state.is_planner(user)
      and old db.saved(id) is some(was)
      and was.certificate is none
      and pasted.as_read() is some(read)
      and read.fits(was.drawings)
      and read.is_answered(was.drawings)
      and read.changes_something(was.drawings)
      and seen.value.is_true_to(read, was.drawings))

  claim if succeeds and old db.saved(id) is some(was) and pasted.as_read() is some(read) {
    db.saved(id) is some(now) and read.leads_to(was.drawings, now.drawings)
  }

  claim if fails { identical(db, old db) }

  // What's saved is what the planner saw, and so is what the history says.
  claim if succeeds and old db.saved(id) is some(was) and db.saved(id) is some(now) {
    seen.value.edition == was.drawings.edition()
      and differences.are_between(seen.value.differences, was.drawings, now.drawings)
      and db.has_recorded(
        old db,
        id,
        Proposal { ..was, drawings: now.drawings },
        :indexed(
          if now.drawings.submission > was.drawings.submission {
            now.drawings.submission
          } else {
            none
          },
          seen.value.differences,
          now.tally().doubtful - was.tally().doubtful,
        ),
      )
  }

  var proposal = db.proposal_to_plan(user, id)
  before = copy proposal.drawings
  Seen.of(seen.value.edition).check_unchanged(
    before.edition(),
    message: "The drawings have changed since this was previewed, so nothing was saved. Check the preview again.",
  )

  index = pasted.read()
  doubted = proposal.take_index(index)
  found = Comparison {
    edition: before.edition(),
    differences: differences.between(before, proposal.drawings),
  }

  proof only_one_is_true(seen.value, found, index, before, proposal.drawings)
  seen.check_unchanged(
    found,
    message: "The preview didn't show these changes, so nothing was saved. Check it again.",
  )

  submission = submission_taken(before, proposal.drawings)
  db.record(tx, id, proposal, :indexed(submission, seen.value.differences, doubted))
}

fn submission_taken(before: Drawings, after: Drawings) -> Int? {
  if after.submission == before.submission { none } else { after.submission }
}
