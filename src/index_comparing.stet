// Compares an architect's index with a drawing set, by marks and titles, to find what it changes.
import calls
import ../share/marks { Mark }
import ./drawings { Drawings, Sheet }
import ./sheet_parsing { Listed }

// Has the drawing changed between the sheet that's saved and the one that's listed? An answer only
// counts for the same two, so it lapses if a title, a mark or the revision moves on.
pub data Question { key number: Text, saved: Sheet, listed: Listed<Mark> }

pub type Answer = changed | unchanged

// An index, and what the planner says of it.
pub data Index {
  sheets: Map<Text, Listed<Mark>>,
  is_whole_set: Bool,
  called_revised: Set<Text> = Set(),
  answers: Map<Question, Answer> = Map(),
}

// Returns the set as this index leaves it. A sheet that's still to be answered only takes its
// title.
pub fn Index.applied_to(self, drawings: Drawings) -> Drawings {
  claim succeeds == @fits(drawings)
  claim if succeeds {
    @leads_to(drawings, result) and 1 <= result.sheets.size <= 500
  }

  if @sheets.size == 0 {
    fail calls.invalid("List at least one sheet.", field: "index")
  }

  for number in @called_revised {
    if not @sheets.has(number) {
      fail calls.invalid("{number} isn't in this index, so it can't be called revised.")
    }
  }

  var sheets = if @is_whole_set { Map<Text, Sheet>() } else { copy drawings.sheets }
  for number, listed in @sheets {
    invariant sheets.size + _rest.keys().count(it => @is_whole_set or not drawings.sheets.has(it))
      == @size_after(drawings)
    invariant every other: Text {
      if _rest.has(other) {
        sheets.has(other) == (not @is_whole_set and drawings.sheets.has(other))
      } else {
        @leaves(drawings, other, sheets.get(other))
      }
    }

    sheets[number] = @sheet_for(drawings, number, listed)
  }

  if sheets.size > sheet_parsing.max_sheets { fail sheet_parsing.too_many_sheets("index") }

  is_resubmission = sheets.any((_, sheet) => sheet.revision > drawings.submission)
    or drawings.sheets.any((number, _) => not sheets.has(number))
  Drawings {
    submission: if is_resubmission { drawings.submission + 1 } else { drawings.submission },
    earlier_marks: drawings.marks_before(sheets),
    sheets,
    index_count: drawings.index_count + 1,
  }
}

fn Index.sheet_for(self, drawings: Drawings, number: Text, listed: Listed<Mark>) -> Sheet {
  Listed { title, mark } = listed
  issued = Sheet { title, revision: drawings.submission + 1, mark }
  saved = drawings.sheets.get(number) else return issued
  if @called_revised.has(number) { return issued }
  match likeness(saved, listed) {
    :same => saved
    :other_mark => issued
    :unclear => match @answers.get(Question { number, saved, listed }) {
      some(:changed) => issued
      some(:unchanged) => Sheet { ..saved, title, mark }
      none => Sheet { ..saved, title }
    }
  }
}

// What a listed sheet's mark and title show by themselves. If that's unclear, the planner is asked.
type Likeness = same | other_mark | unclear

fn likeness(saved: Sheet, listed: Listed<Mark>) -> Likeness {
  mark = saved.mark else return :unclear
  if mark != listed.mark { return :other_mark }

  // A new title may be a correction, or another drawing that has taken the number.
  if saved.title == listed.title { :same } else { :unclear }
}

// One for each listed sheet that can't be compared, whether or not it's been answered.
pub fn Index.questions(self, drawings: Drawings) -> List<Question> {
  claim every question: Question { result.has(question) == @asks(drawings, question) }

  var questions = List<Question>()
  for number, listed in @sheets {
    invariant every question: Question {
      questions.has(question) == (@asks(drawings, question) and not _rest.has(question.number))
    }

    saved = drawings.sheets.get(number) else continue
    if likeness(saved, listed) is :unclear and not @called_revised.has(number) {
      questions.push(Question { number, saved, listed })
    }
  }

  questions
}

pub fn Index.check_answered(self, drawings: Drawings) {
  claim succeeds == @is_answered(drawings)

  waiting = @questions(drawings).filter(it => not @answers.has(it))
  if waiting.first() is some(first) {
    others = if waiting.size > 1 { ", and the same for {waiting.size - 1} more" } else { "" }
    fail calls.invalid("Say whether {first.number} has changed{others}.")
  }
}

// If a sheet goes back to a mark that it had before, the index may be an old one.
pub fn Index.has_earlier_mark(self, drawings: Drawings, number: Text) -> Bool {
  @sheets.get(number) is some(listed)
    and drawings.sheets.get(number)?.mark != listed.mark
    and drawings.marks_of(number).any((_, mark) => mark == listed.mark)
}

// ## The rules, for the claims

pub spec fn Index.fits(self, drawings: Drawings) -> Bool {
  @sheets.size > 0
    and @size_after(drawings) <= 500
    and (every number in @called_revised { @sheets.has(number) })
}

spec fn Index.size_after(self, drawings: Drawings) -> Int {
  added = @sheets.keys().count(number => not drawings.sheets.has(number))
  if @is_whole_set { @sheets.size } else { drawings.sheets.size + added }
}

spec fn Index.asks(self, drawings: Drawings, question: Question) -> Bool {
  Question { number, saved, listed } = question
  drawings.sheets.get(number) == saved
    and @sheets.get(number) == listed
    and (saved.mark is none or (saved.mark == listed.mark and saved.title != listed.title))
    and not @called_revised.has(number)
}

pub spec fn Index.is_answered(self, drawings: Drawings) -> Bool {
  every question: Question { not @asks(drawings, question) or @answers.has(question) }
}

spec fn Index.adds(self, drawings: Drawings, number: Text) -> Bool {
  @sheets.has(number) and not drawings.sheets.has(number)
}

pub spec fn Index.withdraws(self, drawings: Drawings, number: Text) -> Bool {
  @is_whole_set and drawings.sheets.has(number) and not @sheets.has(number)
}

pub spec fn Index.revises(self, drawings: Drawings, number: Text) -> Bool {
  (some(sheet), some(listed)) = (drawings.sheets.get(number), @sheets.get(number)) else return false
  question = Question { number, saved: sheet, listed }
  (sheet.mark is not none and sheet.mark != listed.mark)
    or (@asks(drawings, question) and @answers.get(question) == Answer.changed)
    or @called_revised.has(number)
}

pub spec fn Index.changes_something(self, drawings: Drawings) -> Bool {
  any number: Text { not @leaves(drawings, number, drawings.sheets.get(number)) }
}

pub spec fn Index.leads_to(self, before: Drawings, after: Drawings) -> Bool {
  is_resubmission = any number: Text {
    @adds(before, number) or @revises(before, number) or @withdraws(before, number)
  }

  after.submission == (if is_resubmission { before.submission + 1 } else { before.submission })
    and after.index_count == before.index_count + 1
    and (every number: Text { @leaves(before, number, after.sheets.get(number)) })
}

pub spec fn Index.leaves(self, before: Drawings, number: Text, now: Sheet?) -> Bool {
  was = before.sheets.get(number)
  if @withdraws(before, number) { return now is none }
  listed = @sheets.get(number) else return now == was
  sheet = now else return false
  is_waiting = was is some(saved)
    and @asks(before, Question { number, saved, listed })
    and not @answers.has(Question { number, saved, listed })
  sheet.title == listed.title
    and (if is_waiting { sheet.mark == was?.mark } else { sheet.mark == listed.mark })
    and if @adds(before, number) or @revises(before, number) {
      sheet.revision == before.submission + 1
    } else {
      was?.revision == sheet.revision
    }
}
