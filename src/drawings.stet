// A proposal's drawing set, and how a resubmission changes it.
import calls
import server/store
import ../share/marks { Mark, revision_in }
import ./sheet_parsing { Listed }

// `revision` is the number of the submission that last changed the sheet, and `mark` is what the
// architect calls that revision.
pub data Sheet { title: Text, revision: Int, mark: Mark? = none }

// A sheet as a reviewer saw it.
pub data Citation { sheet: Text, revision: Int }

// The current sheets, by number. `submission` counts from 1.
pub data Drawings {
  submission: Int,
  sheets: Map<Text, Sheet>,

  // The marks of the revisions that have been superseded, by sheet number and then by submission.
  earlier_marks: Map<Text, Map<Int, Mark>> = Map(),
  index_count: Int = 0,  // An index may change titles or marks, and take no submission number.
} where sheets.all((_, sheet) => sheet.revision <= submission)

// The sheets that a resubmission by hand changes, by number. The history saves this.
pub data Changes { revised: Set<Text>, withdrawn: Set<Text>, added: Map<Text, Listed<Mark?>> }

pub Changes is store.Row {
  version = 2

  fn upgrade(take saved: ChangesV1) -> Changes {
    claim result.revised == saved.revised and result.withdrawn == saved.withdrawn
    claim every number: Text {
      result.added.get(number)?.title == saved.added.get(number)
        and (not saved.added.has(number)
          or result.added.get(number)?.mark == saved.added_marks.get(number))
    }

    var added = Map<Text, Listed<Mark?>>()
    for number, title in saved.added {
      added[number] = Listed { title, mark: saved.added_marks.get(number) }
    }

    Changes { revised: saved.revised, withdrawn: saved.withdrawn, added }
  }
}

// Older stores have this, with the new sheets' titles in `added`. The oldest have no marks.
data ChangesV1 {
  revised: Set<Text>,
  withdrawn: Set<Text>,
  added: Map<Text, Text>,
  added_marks: Map<Text, Mark> = Map(),
}

pub ChangesV1 is store.Row

pub fn Drawings.new(listing: Map<Text, Listed<Mark?>>) -> Drawings {
  claim result.submission == 1 and result.sheets.size == listing.size
  claim every number: Text { result.sheets.get(number) == issued(listing, number, 1) }

  Drawings { submission: 1, sheets: first_issued(listing, 1) }
}

// This goes up with every change to the drawings.
pub fn Drawings.edition(self) -> Int { @submission + @index_count }

pub fn Drawings.is_current(self, citation: Citation) -> Bool {
  @sheets.get(citation.sheet) is some(sheet) and sheet.revision == citation.revision
}

pub fn Drawings.check_current(self, citation: Citation) {
  claim succeeds == @is_current(citation)

  sheet = @sheets.get(citation.sheet) else fail not_in_set(citation.sheet)
  if sheet.revision != citation.revision {
    fail calls.invalid(
      "{citation.sheet} is now at {@revision_name(citation.sheet, sheet.revision)}, so nothing was saved. Check that revision, and cite it instead."
    )
  }
}

// The mark of each revision that a sheet has had, by submission.
pub fn Drawings.marks_of(self, number: Text) -> Map<Int, Mark> {
  var known = @earlier_marks.get(number) else Map()
  if @sheets.get(number) is some(sheet) and sheet.mark is some(mark) {
    known[sheet.revision] = mark
  }

  known
}

pub fn Drawings.revision_name(self, number: Text, submission: Int) -> Text {
  known = @marks_of(number)
  revision_in(known, submission).name(known)
}

// The current marks of these sheets, by number.
pub fn Drawings.marks_cited(self, citations: [Citation]) -> Map<Text, Mark> {
  claim every number: Text {
    result.get(number)
      == if citations.any(it => it.sheet == number) { @sheets.get(number)?.mark } else { none }
  }

  var cited = Map<Text, Mark>()
  for citation in citations {
    if @sheets.get(citation.sheet)?.mark is some(mark) { cited[citation.sheet] = mark }
  }

  cited
}

// What `earlier_marks` becomes when `sheets` take the place of the current ones.
pub fn Drawings.marks_before(self, sheets: Map<Text, Sheet>) -> Map<Text, Map<Int, Mark>> {
  var earlier = copy @earlier_marks
  for number, sheet in @sheets {
    if sheet.mark is some(mark) and sheets.get(number)?.revision != sheet.revision {
      earlier.get_or_insert(number, Map())[sheet.revision] = mark
    }
  }

  earlier
}

// Returns the set as a resubmission leaves it.
pub fn Drawings.after(self, changes: Changes) -> Drawings {
  claim succeeds == @accepts(changes)
  claim if succeeds { result.follow_from(self, changes) }
  claim if succeeds { result.sheets.size == @size_after(changes) }

  // Of all that could have been cited so far, just the sheets that it names are superseded.
  claim if succeeds {
    every citation: Citation {
      if citation.revision <= @submission {
        result.is_current(citation)
          == (@is_current(citation) and not changes.supersedes(citation.sheet))
      }
    }
  }

  @check_fits(changes)
  submission = @submission + 1
  var sheets = first_issued(changes.added, submission)
  for number, sheet in @sheets {
    invariant sheets.size + _rest.keys().count(it => not changes.withdrawn.has(it))
      == @size_after(changes)
    invariant every done: Text {
      sheets.get(done)
        == if _rest.has(done) { none } else { @sheet_after(changes, done, submission) }
    }

    if changes.withdrawn.has(number) { continue }
    sheets[number] = if changes.revised.has(number) {
      Sheet { ..sheet, revision: submission, mark: none }
    } else {
      sheet
    }
  }

  if sheets.size == 0 { fail calls.invalid("At least one sheet has to be left.") }
  if sheets.size > sheet_parsing.max_sheets { fail sheet_parsing.too_many_sheets("added") }
  Drawings { ..self, submission, earlier_marks: @marks_before(sheets), sheets }
}

pub spec fn Changes.supersedes(self, number: Text) -> Bool {
  @revised.has(number) or @withdrawn.has(number)
}

pub spec fn Drawings.accepts(self, changes: Changes) -> Bool {
  @fits(changes) and 1 <= @size_after(changes) <= 500
}

// A resubmission names at least one sheet. Those that it revises or withdraws are in the set, and
// those that it adds aren't.
spec fn Drawings.fits(self, changes: Changes) -> Bool {
  changes.revised.size + changes.withdrawn.size + changes.added.size > 0
    and (every number in changes.revised {
      @sheets.has(number) and not changes.withdrawn.has(number)
    })
    and (every number in changes.withdrawn { @sheets.has(number) })
    and (every number, _ in changes.added { not @sheets.has(number) })
}

spec fn Drawings.size_after(self, changes: Changes) -> Int {
  changes.added.size + @sheets.keys().count(number => not changes.withdrawn.has(number))
}

pub spec fn Drawings.follow_from(self, before: Drawings, changes: Changes) -> Bool {
  @submission == before.submission + 1
    and @index_count == before.index_count
    and (every number: Text {
      @sheets.get(number) == before.sheet_after(changes, number, @submission)
    })
}

spec fn Drawings.sheet_after(self, changes: Changes, number: Text, submission: Int) -> Sheet? {
  sheet = @sheets.get(number) else return issued(changes.added, number, submission)
  if changes.withdrawn.has(number) { return none }
  if changes.revised.has(number) {
    Sheet { title: sheet.title, revision: submission, mark: none }
  } else {
    sheet
  }
}

spec fn issued(listing: Map<Text, Listed<Mark?>>, number: Text, revision: Int) -> Sheet? {
  listed = try listing.get(number)
  Sheet { title: listed.title, revision, mark: listed.mark }
}

fn Drawings.check_fits(self, changes: Changes) {
  claim succeeds == @fits(changes)

  Changes { revised, withdrawn, added } = changes
  if revised.size + withdrawn.size + added.size == 0 {
    fail calls.invalid("Name at least one sheet that has changed.")
  }

  for number in revised {
    if not @sheets.has(number) { fail not_in_set(number) }
    if withdrawn.has(number) {
      fail calls.invalid("{number} can't be both revised and withdrawn.")
    }
  }

  for number in withdrawn {
    if not @sheets.has(number) { fail not_in_set(number) }
  }

  for number, _ in added {
    if @sheets.has(number) {
      fail calls.invalid(
        "{number} is already in the set. Name it as revised instead.",
        field: "added",
      )
    }
  }
}

fn first_issued(listing: Map<Text, Listed<Mark?>>, revision: Int) -> Map<Text, Sheet> {
  claim result.size == listing.size
  claim every number: Text { result.get(number) == issued(listing, number, revision) }

  var sheets = Map<Text, Sheet>()
  for number, listed in listing {
    invariant every done: Text {
      sheets.get(done) == if _rest.has(done) { none } else { issued(listing, done, revision) }
    }

    sheets[number] = Sheet { title: listed.title, revision, mark: listed.mark }
  }

  sheets
}

fn not_in_set(number: Str) -> calls.CallError {
  calls.invalid("{number} isn't in the current drawing set, so nothing was saved.")
}
