// The architect's revision marks, such as the C in "A-101 Site plan Rev C".

// Marks have no order, and 01 differs from 1.
pub type Mark = Text where 1 <= it.size <= 4 and it.bytes.all(c => c is 'A'..='Z' | '0'..='9')

// One revision of a sheet: the submission that brought it, and its mark if that's known.
pub data Revision { submission: Int, mark: Mark? }

// `marks` has the mark of each of the sheet's revisions that has one, by submission.
pub fn revision_in(marks: Map<Int, Mark>, submission: Int) -> Revision {
  Revision { submission, mark: marks.get(submission) }
}

// As in "rev C" or "sub 2", or "rev B (sub 3)" if another of the sheet's revisions is also B.
pub fn Revision.name(self, marks: Map<Int, Mark>) -> Text {
  mark = @mark else return "sub {@submission}"
  is_shared = marks.any((submission, other) => submission != @submission and other == mark)
  if is_shared { "rev {mark} (sub {@submission})" } else { "rev {mark}" }
}

// As in "rev B → C" or "sub 1 → rev A".
pub fn change_name(was: Revision, now: Revision, marks: Map<Int, Mark>) -> Text {
  later = now.name(marks)
  "{was.name(marks)} → {if was.mark is none { later } else { later.strip_prefix("rev ") else later }}"
}
