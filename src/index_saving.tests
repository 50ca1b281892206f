// Scenes in which a planner records an architect's index.
import test_tabs
import server/scenarios
import ./helpers/browser { sheet_tags }
import ./helpers/stores { before_marks, play_saved }
import ./helpers/town { Town, fully_cited_town, ready_town }
import ./helpers/users { planner, signed_in }
import ./helpers/values { mill_yard, only_sent, second_index, sheets, whole_set }
import ./main { play }
import ./planning

with scenarios

fn listed(preview: Preview) -> List<Text> {
  preview.sections.map(it => "{it.label}: {it.sheets.join(", ")}")
}

test "a whole set revises, retitles, adds and withdraws, and makes one history line"
    with test_tabs {
  play(() => {
    town = fully_cited_town()
    (preview, earlier) = (town.preview(whole_set(second_index)), town.history())
    expect listed(preview) == [
      "Revised: A-101 rev B → C",
      "Withdrawn: C-101 rev P1",
      "New: L-102 rev A “Roof garden”",
      "Retitled: A-201 from “Homes” to “Typical homes”",
    ]
    expect preview.unchanged_count == 1 and preview.with_earlier_mark == []
    expect town.submission() == 1 and town.points() == [45, 0, 46]

    town.record(town.answered(whole_set(second_index), []))
    expect town.submission() == 2 and town.points() == [30, 15, 46]
    expect town.file().sheets.map(it => "{it.number} {it.title}")
      == ["A-101 Site plan", "A-201 Typical homes", "L-101 Planting", "L-102 Roof garden"]
    expect sheet_tags(town) == ["A-201 rev A", "A-101 rev B → C", "L-101 rev A", "C-101 withdrawn"]
    expect town.history()[0]
      == "recorded submission 2 from an index, which put 15 points in doubt|{listed(preview).join(". ")}."
    expect town.history()[1..] == earlier
    expect earlier.has("gave 10 points for Public open space|Relied on A-101 rev B.")
  })
}

test "a sheet that's left out of only the sheets sent stays as it is" {
  play(() => {
    town = fully_cited_town()
    expect town.preview(only_sent(second_index)).unchanged_count == 2
    town.record(town.answered(only_sent(second_index), []))
    expect town.submission() == 2 and town.points() == [35, 10, 46] and town.file().sheets.size == 5
  })
}

test "an old index is warned of, and doesn't make a doubtful score firm" with test_tabs {
  play(() => {
    town = fully_cited_town()
    town.record(town.answered(whole_set(second_index), []))
    expect town.preview(whole_set(sheets(:mixed))).with_earlier_mark == ["A-101", "C-101"]

    preview = town.preview(only_sent("A-101 Site plan Rev B"))
    expect preview.with_earlier_mark == ["A-101"]
    expect listed(preview) == ["Revised: A-101 rev C → B (sub 3)"]
    town.record(only_sent("A-101 Site plan Rev B"))
    expect town.submission() == 3 and town.points() == [30, 15, 46]
    expect sheet_tags(town)[1] == "A-101 rev B (sub 1) → B (sub 3)"
    expect town.preview(only_sent("A-101 Site plan Rev B")).with_earlier_mark == []
  })
}

test "an index that changes nothing is refused, unless a sheet is called revised" {
  play(() => {
    town = fully_cited_town()
    before = town.file()
    for (mistake, message) in [
      (whole_set(sheets(:mixed)), "This index changes nothing"),
      (whole_set(sheets(:mixed).replace("Planting Rev A", "Planting")), "Line 3 needs to end with"),
      (whole_set(" \n"), "List at least one sheet."),
      (
        PastedIndex { ..only_sent("A-101 Site plan Rev C"), called_revised: ["L-101"] },
        "L-101 isn't in this index",
      ),
    ] {
      expect town.record(mistake) fails e and e.message.starts_with(message)
    }

    expect town.file() == before
    town.record(PastedIndex { ..whole_set(sheets(:mixed)), called_revised: ["L-101"] })
    expect town.submission() == 2 and town.points() == [35, 10, 46]
    expect town.history()[0].ends_with("|Revised: L-101 rev A (sub 1) → A (sub 2).")
  })
}

test "a sheet that an index doesn't list can't be called revised" {
  play(() => {
    pasted = PastedIndex { ..only_sent("A-101 Site plan Rev B"), called_revised: ["A-201"] }
    expect ready_town().preview(pasted) fails e
      and e.message == "A-201 isn't in this index, so it can't be called revised."
  })
}

test "a missing mark is reported before a later mistake, but only in an index" {
  play(() => {
    town = ready_town()
    twice = "A-101 is listed twice."
    untitled = "Line 2 needs a sheet number and then a short title, as in “A-101 Ground floor”."
    for (text, unmarked_line, as_new_sheets) in [
      ("A-101 Site plan Rev B\nA-201 Homes\nA-101 Site plan Rev B", 2, twice),
      ("A-101 Site plan Rev B\nA-101 Site plan", 2, twice),
      ("A-101 Site plan\nHomes", 1, untitled),
    ] {
      expect town.preview(only_sent(text)) fails e
        and e.message
          == "Line {unmarked_line} needs to end with a mark, as in “A-101 Ground floor Rev B”."
      expect town.planner.send(Server.planning.open(mill_yard(town.ann_id), text)) fails e
        and e.message == as_new_sheets
    }
  })
}

test "sheets from before marks take theirs once each is answered, but their history doesn't"
    with test_tabs {
  play_saved(before_marks, "DP-0001", town => {
    (pasted, earlier) = (whole_set(sheets(:mixed)), town.history())
    expect town.preview(pasted).unchanged_count == 0
    expect town.record(pasted) fails e
      and e.message == "Say whether A-101 has changed, and the same for 3 more."
    var all_but_one = town.answered(pasted, [])
    all_but_one.answers.retain((question, _) => question.number != "C-101")
    expect town.record(all_but_one) fails e and e.message == "Say whether C-101 has changed."

    if each(true, false) {
      town.record(town.answered(pasted, []))
      expect town.submission() == 1 and town.points() == [45, 0, 46]
      expect sheet_tags(town) == ["A-201 rev A", "A-101 rev B", "L-101 rev A", "C-101 rev P1"]
      expect town.history()[0]
        == "recorded an index that only gave titles or first marks|Declared unchanged: A-101 rev B, A-201 rev A, C-101 rev P1, L-101 rev A."
    } else {
      town.record(town.answered(pasted, ["A-201"]))
      expect town.submission() == 2
        and town.points() == [25, 20, 46]
        and sheet_tags(town)[0] == "A-201 sub 1 → rev A"
    }

    expect town.history()[1..] == earlier
    expect earlier.has("gave 10 points for Public open space|Relied on A-101 sub 1.")
  })
}

test "a sheet that was revised by hand takes its mark from a later index" with test_tabs {
  play(() => {
    (town, parks) = (fully_cited_town(), signed_in("parks"))
    town.revise(["L-101"])
    expect sheet_tags(town)[2] == "L-101 rev A → sub 2"
    town.score(parks, :tree_cover, 10, ["L-101"])
    pasted = only_sent("L-101 Planting Rev B")
    expect town.preview(pasted).questions.map(it => (it.number, it.saved.revision, it.listed.mark))
      == [("L-101", 2, "B")]
    town.record(town.answered(pasted, []))
    expect town.submission() == 2
      and town.points() == [45, 0, 46]
      and sheet_tags(town)[2] == "L-101 rev B"
    expect town.history()[1] == "gave 10 points for Tree cover|Relied on L-101 sub 2."
  })
}

test "a preview can't be saved after any change to the drawings, even one that was undone" {
  play(() => {
    town = fully_cited_town()
    max = town.run_by(planner("max"))
    pasted = only_sent("A-101 Site plan Rev C")
    saving = Server.index_saving.record(town.id, Seen.of(town.preview(pasted).comparison), pasted)
    change = each(0..3)
    if change == 0 { max.revise(["C-101"]) } else { max.retitle("A-201 Flats Rev A") }
    if change == 2 { max.retitle("A-201 Homes Rev A") }
    before = town.file()
    expect town.planner.send(saving) fails e and e.message.starts_with("The drawings have changed")
    expect town.file() == before
  })
}

test "nothing is saved but what was previewed" {
  play(() => {
    town = fully_cited_town()
    seen = Seen.of(town.preview(only_sent(second_index)).comparison)
    for other in [
      whole_set(second_index),
      only_sent(second_index.replace("Roof garden", "Roof")),
      PastedIndex { ..only_sent(second_index), called_revised: ["L-101"] },
    ] {
      expect town.planner.send(
        Server.index_saving.record(town.id, seen, town.answered(other, []))
      ) fails e and e.message.starts_with("The preview didn't show these changes")
    }

    changed = town.answered(only_sent(second_index), ["A-201"])
    expect town.planner.send(Server.index_saving.record(town.id, seen, changed)) fails e
      and e.message.starts_with("The preview didn't show these changes")
    expect town.submission() == 1 and town.points() == [45, 0, 46]
  })
}

test "only a planner previews or records an index, and not on a certified proposal" {
  play(() => {
    (town, parks) = (fully_cited_town(), signed_in("parks"))
    pasted = town.answered(only_sent("A-201 Typical homes Rev A"), [])
    seen = Seen.of(town.preview(pasted).comparison)
    town.certify()
    for (person, message) in [
      (town.ann, "Only a planner can do that."),
      (parks, "Only a planner can do that."),
      (town.planner, "This proposal is certified, so a planner has to reopen it first."),
    ] {
      expect person.send(Server.index_saving.preview(town.id, pasted)) fails e
        and e.message == message
      expect person.send(Server.index_saving.record(town.id, seen, pasted)) fails e
        and e.message == message
    }
  })
}

test "of 500 sheets, just the three that changed are listed, and there's no room for another" {
  set_time_limit(2m)
  play(() => {
    var lines = List.filled_by(500, i => Text("A-{i} Plan Rev A"))
    town = Town(lines.join("\n"))
    for i in [7, 100, 499] { lines[i] = "A-{i} Plan Rev B" }
    preview = town.preview(whole_set(lines.join("\n")))
    expect listed(preview) == ["Revised: A-7 rev A → B, A-100 rev A → B, A-499 rev A → B"]
    expect preview.unchanged_count == 497

    one_more = only_sent("B-1 Plan Rev A")
    refusal = "A drawing set can have up to 500 sheets."
    expect town.preview(one_more) fails e and e.message == refusal
    saving = Server.index_saving.record(town.id, Seen.of(preview.comparison), one_more)
    expect town.planner.send(saving) fails e and e.message == refusal
  })
}

fn largest_index(title_char: Str, mark: Str) -> Text {
  List.filled_by(500, i => "S-{i.zero_pad(10)} {title_char.repeat(100)} Rev {mark}").join("\n")
}

test "the largest index can revise and retitle every sheet of the largest set" {
  set_time_limit(2m)
  play(() => {
    town = Town(largest_index("🌳", "AAAA"))
    town.revise(town.file().sheets.map(it => it.number))
    pasted = whole_set(largest_index("🌲", "BBBB"))
    town.record(town.answered(pasted, town.file().sheets.map(it => it.number)))
    expect town.file().sheets.count(it => it.revision == 3 and it.revision_name == "rev BBBB")
      == 500
  })
}
