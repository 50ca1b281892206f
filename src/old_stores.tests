// Saved data still opens, even where today's rules would refuse it. helpers/stores.tests says
// what's in each store.
import test_tabs
import time
import server/scenarios
import ./helpers/stores { before_entry_checks, before_last_activity, before_marks, play_saved }
import ./helpers/town { Town }
import ./helpers/users { invited, reviewer }
import ./helpers/values { day }
import ./history
import ./notes
import ./planning { Transmittal }

with scenarios

test "a proposal that was given to its scorer can still be edited, scored and handed on" {
  play_saved(before_entry_checks, "DP-0001", town => {
    file = town.file()
    expect file.applicant == "rae" and file.scorecard.any(row => row.reviewer == "rae")
    town.move_hearing(day("2027-04-07"))
    town.score(reviewer(:parks), :tree_cover, 6, ["L-101"])
    expect town.points() == [16, 0, 75]
    town.give_to(invited("bo").1)
    expect town.give_to(file.details.applicant_id) fails e and e.field == "applicant_id"
  })
}

test "sheets that were saved under their row numbers can be replaced" {
  play_saved(before_entry_checks, "DP-0004", town => {
    expect town.file().sheets.map(it => "{it.number}|{it.title}")
      == ["1|A-101 Plan", "2|A-102 Roof"]
    town.resubmit(Transmittal { withdrawn: ["1", "2"], added: "A-101 Plan\nA-102 Roof" })
    expect town.file().sheets.map(it => it.number) == ["A-101", "A-102"]
  })
}

test "a hearing in a mistyped year breaks no screen, and stops no other edit" with test_tabs {
  (id, name, hearing) =
    each(("DP-0002", "Kiln Court", "0001-01-01"), ("DP-0003", "Rope Walk", "9999-12-31"))
  play_saved(before_entry_checks, id, town => {
    tab = town.planner.open_tab("/proposals/{id}?tab=history")
    expect tab.is_visible("pat edited the details")
    for screen in ["/", "/worklist", "/hearings", "/hearings/{hearing}"] {
      tab.visit(screen)
      expect tab.is_visible(name)
    }

    tab.visit("/proposals/{id}/edit")
    tab.type("Summary", "Nine homes.")
    tab.click("Save")
    expect tab.is_visible("Nine homes.") and town.file().details.hearing == day(hearing)
    town.move_hearing(day("2027-04-07"))
  })
}

test "sheets that were saved before marks have none, and keep their whole titles and their scores" {
  play_saved(before_marks, "DP-0001", town => {
    expect town.points() == [45, 0, 46]
    expect town.history()[0] == "gave 5 points for Stormwater|Relied on C-101 sub 1."
    expect (Town { ..town, id: "DP-0002" }).file().sheets.map(it => "{it.title}|{it.revision_name}")
      == ["Site plan Rev B|sub 1"]
  })
}

test "a proposal from before last activity keeps its history and its note" {
  play_saved(before_last_activity, "DP-0001", town => {
    lines = town.planner.send(Server.history.lines(town.id))
    expect lines.map(it => "{time.date(it.at)} {it.who}") == ["2027-01-07 Max", "2027-01-04 pat"]
    expect town.history()[0].starts_with("recorded submission 2")
    expect town.planner.send(Server.notes.list(town.id)).map(it => time.date(it.at))
      == [day("2027-01-05")]
  })
}
