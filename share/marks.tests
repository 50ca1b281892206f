// A sheet whose five submissions were marked 1, nothing, 01, B and B again.
fn known() -> Map<Int, Mark> {
  marked: List<(Int, Mark)> = [(1, "1"), (3, "01"), (4, "B"), (5, "B")]
  Map.of(marked, pair => pair)
}

test "a revision is named by its mark, by its submission, or by both if its mark is shared" {
  expect [1, 2, 3, 4, 5].map(it => revision_in(known(), it).name(known()))
    == ["rev 1", "sub 2", "rev 01", "rev B (sub 4)", "rev B (sub 5)"]
}

test "a change names both revisions" {
  (was, now, name) = each(
    (1, 3, "rev 1 → 01"),
    (1, 2, "rev 1 → sub 2"),
    (2, 3, "sub 2 → rev 01"),
    (2, 6, "sub 2 → sub 6"),
    (4, 5, "rev B (sub 4) → B (sub 5)"),
  )
  expect change_name(revision_in(known(), was), revision_in(known(), now), known()) == name
}
