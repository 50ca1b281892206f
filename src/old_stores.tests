// Saved data still opens, even where today's rules would refuse it. helpers/stores.tests says
// what's in each store.
import test_tabs { css }
import time
import server/scenarios { kill, start }
import ./helpers/browser { open_preview, sheet_table }
import ./helpers/stores {
  before_entry_checks, before_last_activity, before_marks, before_one_sheet_shape, play_saved,
}
import ./helpers/town { Town }
import ./helpers/users { invited, reviewer }
import ./helpers/values { day, only_sent }
import ./history
import ./notes
import ./planning { Transmittal }

with scenarios

test "a proposal that was given to its scorer can still be edited, scored and handed on" {
  play_saved(before_entry_checks, "DP-0001", town => {
    file = town.file()
    expect file.applicant == "rae" and file.scorecard.any(row => row.reviewer == "rae")
    town.move_hearing(day("2027-04-07"))
    town.score(reviewer(:parks), :tree_cover, 6, ["L-101"])
    expect town.points() == [16, 0, 75]
    town.give_to(invited("bo").1)
    expect town.give_to(file.details.applicant_id) fails e and e.field == "applicant_id"
  })
}

test "sheets that were saved under their row numbers can be replaced" {
  play_saved(before_entry_checks, "DP-0004", town => {
    expect town.file().sheets.map(it => "{it.number}|{it.title}")
      == ["1|A-101 Plan", "2|A-102 Roof"]
    town.resubmit(Transmittal { withdrawn: ["1", "2"], added: "A-101 Plan\nA-102 Roof" })
    expect town.file().sheets.map(it => it.number) == ["A-101", "A-102"]
  })
}

test "a hearing in a mistyped year breaks no screen, and stops no other edit" with test_tabs {
  (id, name, hearing) =
    each(("DP-0002", "Kiln Court", "0001-01-01"), ("DP-0003", "Rope Walk", "9999-12-31"))
  play_saved(before_entry_checks, id, town => {
    tab = town.planner.open_tab("/proposals/{id}?tab=history")
    expect tab.is_visible("pat edited the details")
    for screen in ["/", "/worklist", "/hearings", "/hearings/{hearing}"] {
      tab.visit(screen)
      expect tab.is_visible(name)
    }

    tab.visit("/proposals/{id}/edit")
    tab.type("Summary", "Nine homes.")
    tab.click("Save")
    expect tab.is_visible("Nine homes.") and town.file().details.hearing == day(hearing)
    town.move_hearing(day("2027-04-07"))
  })
}

test "sheets that were saved before marks have none, and keep their whole titles and their scores" {
  play_saved(before_marks, "DP-0001", town => {
    expect town.points() == [45, 0, 46]
    expect town.history()[0] == "gave 5 points for Stormwater|Relied on C-101 sub 1."
    expect (Town { ..town, id: "DP-0002" }).file().sheets.map(it => "{it.title}|{it.revision_name}")
      == ["Site plan Rev B|sub 1"]
  })
}

test "a proposal from before last activity keeps its history and its note" {
  play_saved(before_last_activity, "DP-0001", town => {
    lines = town.planner.send(Server.history.lines(town.id))
    expect lines.map(it => "{time.date(it.at)} {it.who}") == ["2027-01-07 Max", "2027-01-04 pat"]
    expect town.history()[0].starts_with("recorded submission 2")
    expect town.planner.send(Server.notes.list(town.id)).map(it => time.date(it.at))
      == [day("2027-01-05")]
  })
}

test "a resubmission that saved titles and marks apart reads the same, and an index can follow it"
    with test_tabs {
  play_saved(before_one_sheet_shape, "DP-0001", town => {
    by_hand = "recorded submission 2, which put 10 points in doubt|Revised: L-101. Withdrawn: C-101. New: S-2, S-10."
    expect town.history()[0] == by_hand and town.points() == [30, 10, 55]
    expect sheet_table(town)
      == ["A-101 rev A", "A-201 rev A", "L-101 sub 2", "S-2 sub 2", "S-10 rev P1"]

    tab = open_preview(town, only_sent("S-2 Beams Rev A\nS-10 Slabs Rev P2"))
    expect tab.texts(css(".questions li > div"))
      == ["S-2 Beams We have sub 2, and the index has rev A."]
    tab.click("Unchanged: S-2")
    tab.click("Record it")
    kill()
    start([])
    expect town.history()[..2] == [
      "recorded submission 3 from an index, which put 0 points in doubt|Revised: S-10 rev P1 → P2. Declared unchanged: S-2 rev A.",
      by_hand,
    ]
  })
}
