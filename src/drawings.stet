// A proposal's drawing set.
import calls

// `revision` is the number of the submission that last changed the sheet.
pub data Sheet { title: Text, revision: Int }

// A sheet as a reviewer saw it.
pub data Citation { sheet: Text, revision: Int }

// The current sheets, by number. `submission` counts from 1.
pub data Drawings { submission: Int, sheets: Map<Text, Sheet> }

pub fn Drawings.new(titles: Map<Text, Text>) -> Drawings {
  var sheets = Map<Text, Sheet>()
  for number, title in titles { sheets[number] = Sheet { title, revision: 1 } }
  Drawings { submission: 1, sheets }
}

pub fn Drawings.is_current(self, citation: Citation) -> Bool {
  @sheets.get(citation.sheet) is some(sheet) and sheet.revision == citation.revision
}

pub fn Drawings.check_current(self, citation: Citation) {
  claim succeeds == @is_current(citation)

  sheet = @sheets.get(citation.sheet) else fail calls.invalid(
    "{citation.sheet} isn't in the current drawing set, so nothing was saved."
  )
  if sheet.revision != citation.revision {
    fail calls.invalid(
      "{citation.sheet} is now at revision {sheet.revision}, so nothing was saved. Check that revision, and cite it instead."
    )
  }
}
