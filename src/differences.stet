// How an index has changed a drawing set. Its preview and its history line are both worded here.
import extra/text_order
import ../share/marks { Revision, change_name }
import ./drawings { Drawings, Sheet }

// One sheet, before and after. It's none while it isn't in the set.
pub data Difference { was: Sheet?, now: Sheet? }

// Has an entry for each sheet that differs, by its number.
pub fn between(before: Drawings, after: Drawings) -> Map<Text, Difference> {
  claim are_between(result, before, after)

  var found = Map<Text, Difference>()
  for number, sheet in before.sheets {
    now = after.sheets.get(number)
    if now != sheet { found[number] = Difference { was: sheet, now } }
  }

  for number, sheet in after.sheets {
    if not before.sheets.has(number) { found[number] = Difference { was: none, now: sheet } }
  }

  found
}

pub spec fn are_between(found: Map<Text, Difference>, before: Drawings, after: Drawings) -> Bool {
  every number: Text {
    (was, now) = (before.sheets.get(number), after.sheets.get(number))
    if was == now { not found.has(number) } else { found.get(number) == Difference { was, now } }
  }
}

// The sheet is revised or withdrawn.
pub fn Difference.supersedes(self) -> Bool {
  @was is some(sheet) and @now?.revision != sheet.revision
}

table Kind  | label: Str {
  revised   | "Revised"
  withdrawn | "Withdrawn"
  added     | "New"
  retitled  | "Retitled"
  declared  | "Declared unchanged"
}

pub data Section { key label: Text, sheets: List<Text> }

// Every mark comes from the differences. The drawings only say which marks two revisions share.
pub fn sections(differences: Map<Text, Difference>, drawings: Drawings) -> List<Section> {
  var rows = differences.map((number, difference) => (number, difference))
  text_order.sort_by(edit rows, row => row.0)
  Kind.all
    .map(kind => Section {
      label: kind.label,
      sheets: rows.filter_map(
        ((number, difference)) => describe(kind, number, difference, drawings)
      ),
    })
    .filter(section => not section.sheets.is_empty())
}

// Returns none if the difference isn't of this kind. A retitled sheet may be of another kind too.
fn describe(kind: Kind, number: Text, difference: Difference, drawings: Drawings) -> Text? {
  known = drawings.marks_of(number)
  match (kind, difference.was, difference.now) {
    (:revised, some(was), some(now)) if was.revision != now.revision =>
      "{number} {change_name(revision_of(was), revision_of(now), known)}"
    (:withdrawn, some(was), none) => "{number} {revision_of(was).name(known)}"
    (:added, none, some(now)) => "{number} {revision_of(now).name(known)} “{now.title}”"
    (:retitled, some(was), some(now)) if was.title != now.title =>
      "{number} from “{was.title}” to “{now.title}”"
    (:declared, some(was), some(now)) if was.revision == now.revision and was.mark != now.mark =>
      "{number} {revision_of(now).name(known)}"
    else => none
  }
}

fn revision_of(sheet: Sheet) -> Revision {
  Revision { submission: sheet.revision, mark: sheet.mark }
}
