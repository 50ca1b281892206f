import ./helpers/values { changes_to }

test "a pasted sheet keeps its mark until it's revised by hand" {
  opened = Drawings(sheet_parsing.parse("A-1 Plan Rev B\nA-2 Roof Rev C\nA-3 Site", ""))
  changes = Changes {
    ..changes_to(["A-2"]),
    added: Map.of(["A-4"], it => (Text(it), Text("Yard"))),
    added_marks: Map.of(["A-4"], it => (Text(it), Mark("P1"))),
  }

  sheets = opened.after(changes).sheets
  expect ["A-1", "A-2", "A-3", "A-4"].map(it => Text(sheets.get(it)?.mark else ""))
    == ["B", "", "", "P1"]
}
