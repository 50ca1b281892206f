// Compares runs of indexes with a model that works as a planner would on paper. It has no revision
// numbers, but ticks off each score whose sheet has changed. There are few sheets, titles and
// marks, so that random steps often meet.
import ../share/marks { Mark }
import ../share/schedule { Criterion }
import ./drawings { Citation }
import ./helpers/values { changes_to, new_proposal, score_of }
import ./proposal { Proposal }
import ./score { Score }

// Each sheet has a criterion whose score cites it. Mill Yard starts without the last.
table Plan | number: Str | criterion: Criterion {
  site     | "A-101"     | :open_space
  homes    | "A-201"     | :affordable_homes
  planting | "L-101"     | :tree_cover
  drains   | "C-101"     | :stormwater
  roof     | "A-301"     | :energy
}

table Print | title: Str | mark: Mark {
  first     | "Plan"     | "1"
  retitled  | "Layout"   | "1"
  second    | "Plan"     | "01"
}

type Said = nothing | changed | unchanged | called_revised

data Line { plan: Plan, print: Print, said: Said }

type Step = paste(is_whole_set: Bool, lines: List<Line>) | revise(Plan) | score(Plan)

// `marks` has the mark of each revision so far, and the last is the current one's.
data Page { title: Text?, marks: List<Mark?> }

data Paper { submission: Int = 1, pages: Map<Plan, Page>, is_firm: Map<Plan, Bool> = Map() }

fn Paper.has(self, plan: Plan) -> Bool { @pages.get(plan)?.title is not none }

fn Paper.doubt(edit self, plan: Plan) {
  if @is_firm.has(plan) { @is_firm[plan] = false }
}

// Returns none if the index is refused.
fn Paper.after(self, is_whole_set: Bool, lines: Map<Plan, Line>) -> Paper? {
  var paper = copy self
  for plan in Plan.all {
    var page = @pages.get(plan) else Page { title: none, marks: [] }
    var is_superseded = is_whole_set and @has(plan)
    if lines.get(plan) is some(line) {
      last_mark: Mark? = page.marks.last() else none
      if not @has(plan) or line.said is :called_revised {
        is_superseded = true
      } else if last_mark is not none and last_mark != line.print.mark {
        is_superseded = true
      } else if last_mark is not none and page.title == Text(line.print.title) {
        is_superseded = false
      } else {
        if line.said is :nothing { return none }
        is_superseded = line.said is :changed
      }

      if not is_superseded { _ = page.marks.pop() }
      page.marks.push(line.print.mark)
      page.title = Text(line.print.title)
      paper.pages[plan] = page
    } else if is_superseded {
      paper.pages[plan] = Page { ..page, title: none }
    }

    if is_superseded {
      paper.submission = @submission + 1
      paper.doubt(plan)
    }
  }

  if lines.size == 0 or paper == self { none } else { paper }
}

// The planner answers for every line, even those that aren't asked about.
fn index_of(is_whole_set: Bool, lines: Map<Plan, Line>, drawings: Drawings) -> Index {
  var index = Index { sheets: Map(), is_whole_set }
  for plan, line in lines {
    listed = Listed { title: line.print.title, mark: line.print.mark }
    index.sheets[plan.number] = listed
    if line.said is :called_revised { _ = index.called_revised.add(plan.number) }
    saved = drawings.sheets.get(plan.number) else continue
    question = Question { number: plan.number, saved, listed }
    if line.said is :changed { index.answers[question] = :changed }
    if line.said is :unchanged { index.answers[question] = :unchanged }
  }

  index
}

fn take_step(edit proposal: Proposal, edit paper: Paper, step: Step) {
  match step {
    :paste(is_whole_set, pasted) => {
      lines = Map.of(pasted, line => (line.plan, line))
      index = index_of(is_whole_set, lines, proposal.drawings)
      after = paper.after(is_whole_set, lines)
      expect (proposal.take_index(index) fails _) == (after is none)
      if after is some(next) { paper = next }
    }
    :revise(plan) => if paper.has(plan) {
      _ = proposal.resubmit(changes_to([plan.number]))
      paper.submission += 1
      if edit paper.pages.get(plan) is some(page) { page.marks.push(none) }
      paper.doubt(plan)
    }
    :score(plan) => if proposal.drawings.sheets.get(plan.number) is some(sheet) {
      citations = [Citation { sheet: plan.number, revision: sheet.revision }].list()
      proposal.set_score(plan.criterion, Score { ..score_of(0, []), citations })
      paper.is_firm[plan] = true
    }
  }
}

test "any run of indexes, scores and revisions by hand ends as it would on paper" (
  steps: List<Step>,
) {
  var proposal = new_proposal()
  var paper = Paper {
    pages: Map.of(Plan.all[..4], plan => {
      (plan, Page { title: proposal.drawings.sheets.get(plan.number)?.title, marks: [none] })
    }),
  }

  for step in Plan.all.map(plan => Step.score(plan)) + steps {
    take_step(edit proposal, edit paper, step)
    drawings = proposal.drawings
    expect drawings.submission == paper.submission
    for plan in Plan.all {
      (sheet, page) = (drawings.sheets.get(plan.number), paper.pages.get(plan))
      marks = page?.marks else []
      expect sheet?.title == page?.title
      if sheet is some(current) { expect current.mark == marks[marks.size - 1] }
      expect drawings.marks_of(plan.number).values() == marks.filter_map(it => it)
      expect proposal.score_for(plan.criterion).map(it => it.is_firm(drawings))
        == paper.is_firm.get(plan)
    }
  }
}

fn sent(line: Str) -> Index {
  Index { sheets: sheet_parsing.parse_marked(line, ""), is_whole_set: false }
}

fn declared_unchanged(line: Str, drawings: Drawings) -> Index {
  index = sent(line)
  Index { ..index, answers: Map.of(index.questions(drawings), it => (it, Answer.unchanged)) }
}

test "an answer lapses if its sheet is revised, or if the index gives it another mark" {
  var drawings = new_proposal().drawings
  var index = declared_unchanged("L-101 Trees Rev B", drawings)
  index.check_answered(drawings.after(changes_to(["A-101"])))
  if each(true, false) {
    drawings = drawings.after(changes_to(["L-101"]))
  } else {
    index.sheets = sent("L-101 Trees Rev C").sheets
  }

  expect index.check_answered(drawings) fails e and e.message == "Say whether L-101 has changed."
}

test "it also lapses if either title changes, or the saved sheet's mark or revision does" {
  var drawings = Drawings(sheet_parsing.parse(each("L-101 Planting", "L-101 Planting Rev B"), ""))
  var index = declared_unchanged("L-101 Trees Rev B", drawings)
  index.check_answered(drawings)
  match each(0..4) {
    0 => index.sheets = sent("L-101 trees Rev B").sheets
    1 => drawings = declared_unchanged("L-101 Shrubs Rev B", drawings).applied_to(drawings)
    2 => {
      called = Index { ..sent("L-101 Planting Rev B"), called_revised: Set.of(["L-101"]) }
      drawings = called.applied_to(drawings)
    }
    else => if edit drawings.sheets.get("L-101") is some(sheet) {
      sheet.mark = if sheet.mark is none { "B" } else { none }
    }
  }

  expect index.check_answered(drawings) fails e and e.message == "Say whether L-101 has changed."
}
