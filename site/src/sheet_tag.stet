// A cited sheet, and whether it's still current.
import ../../share/marks { change_name, revision_in }
import ../../src/case_file { CaseFile }
import ../../src/drawings { Citation }

// The revision that a form gives to a mistyped sheet number, or to a sheet that the reviewer may
// not have seen. No sheet has it, so the server refuses it.
pub const unchecked = 0

pub view SheetTag(file: CaseFile, citation: Citation) {
  live current = file.sheets.first_where(sheet => sheet.number == citation.sheet)
  live label = match @current?.revision {
    none if citation.revision == unchecked => "unknown"
    none => "withdrawn"
    some(_) if citation.revision == unchecked => "unchecked"
    some(revision) => revision_label(file, citation, revision)
  }

  <span
    class="sheet-tag"
    class.long={citation.sheet.size + @label.char_count() > 31}
    class.superseded={@current?.revision != citation.revision}
    data-tip={@current?.title}
  >
    <b>{citation.sheet}</b>
    " {@label}"
  </span>
}

// Names the cited revision, and then the current one if that's another.
pub fn revision_label(file: CaseFile, citation: Citation, current: Int) -> Text {
  known = file.marks.get(citation.sheet) else Map()
  cited = revision_in(known, citation.revision)
  if current == citation.revision { return cited.name(known) }
  change_name(cited, revision_in(known, current), known)
}

// Returns none if the sheet isn't in the set.
pub fn current_citation(file: CaseFile, number: Str) -> Citation? {
  sheet = try file.sheets.first_where(it => it.number == number)
  Citation { sheet: number, revision: sheet.revision }
}
