import ./helpers/values { changes_to }

test "a pasted sheet keeps its mark until it's revised by hand" {
  opened = Drawings(sheet_parsing.parse("A-1 Plan Rev B\nA-2 Roof Rev C\nA-3 Site", ""))
  changes = Changes { ..changes_to(["A-2"]), added: sheet_parsing.parse("A-4 Yard Rev P1", "") }
  sheets = opened.after(changes).sheets
  expect ["A-1", "A-2", "A-3", "A-4"].map(it => Text(sheets.get(it)?.mark else ""))
    == ["B", "", "", "P1"]
}

test "a resubmission that was saved with titles and marks apart keeps each with its own sheet" {
  saved = ChangesV1 {
    revised: Set.of(["L-101"]),
    withdrawn: Set.of(["C-101"]),
    added: Map.of([("S-2", "Beams"), ("S-10", "Slabs")], it => (Text(it.0), Text(it.1))),
    added_marks: Map.of(["S-10"], it => (Text(it), Mark("P1"))),
  }

  expect Changes.upgrade(saved) == Changes {
    revised: Set.of(["L-101"]),
    withdrawn: Set.of(["C-101"]),
    added: sheet_parsing.parse("S-2 Beams\nS-10 Slabs Rev P1", ""),
  }
}
