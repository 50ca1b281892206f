// Saved data still opens, even where today's rules would refuse it. old_data/ is a store that was
// written before those rules, with these proposals:
// - DP-0001 was given to Rae, who had scored its open space.
// - DP-0002 and DP-0003 have hearings in the years 1 and 9999.
// - DP-0004 was opened for Ann while she was disabled, from an index with row numbers.
//
// unmarked_data/ is one from before sheets had marks:
// - DP-0001 is Mill Yard, with 45 firm points.
// - DP-0002 was opened with the line "A-101 Site plan Rev B".
//
// resubmitted_data/ is one from before the board showed last activity. Pat opened DP-0001 on
// January 4, 2027 and wrote a note on the 5th, and Max recorded a resubmission on the 7th.
import test_tabs
import time
import server/scenarios
import ./helpers/town { Town }
import ./helpers/users { invited, reviewer, signed_in }
import ./helpers/values { day }
import ./main { play_on }
import ./planning { Transmittal }
import ./history
import ./notes

with scenarios

const old_files = embed "old_data/"
const unmarked_files = embed "unmarked_data/"
const resubmitted_files = embed "resubmitted_data/"

pub fn play_old(id: Str, scene: fn(Town)) { play_saved(old_files, id, scene) }

pub fn play_unmarked(id: Str, scene: fn(Town)) { play_saved(unmarked_files, id, scene) }

pub fn play_resubmitted(scene: fn(Town)) { play_saved(resubmitted_files, "DP-0001", scene) }

// The admin stands in for Pat, whose password only worked when this was saved.
fn play_saved(saved_files: [(Str, [u8])], id: Str, scene: fn(Town)) {
  paths = saved_files.map(((name, _)) => Text("data/{name}"))
  files = List.filled_by(paths.size, i => (paths[i][..], saved_files[i].1))
  play_on(files, () => scene(Town.existing(signed_in("admin"), id)))
}

test "a proposal that was given to its scorer can still be edited, scored and handed on" {
  play_old("DP-0001", town => {
    file = town.file()
    expect file.applicant == "rae" and file.scorecard.any(row => row.reviewer == "rae")
    town.move_hearing(day("2027-04-07"))
    town.score(reviewer(:parks), :tree_cover, 6, ["L-101"])
    expect town.points() == [16, 0, 75]
    town.give_to(invited("bo").1)
    expect town.give_to(file.details.applicant_id) fails e and e.field == "applicant_id"
  })
}

test "sheets that were saved under their row numbers can be replaced" {
  play_old("DP-0004", town => {
    expect town.file().sheets.map(it => "{it.number}|{it.title}")
      == ["1|A-101 Plan", "2|A-102 Roof"]
    town.resubmit(Transmittal { withdrawn: ["1", "2"], added: "A-101 Plan\nA-102 Roof" })
    expect town.file().sheets.map(it => it.number) == ["A-101", "A-102"]
  })
}

test "a hearing in a mistyped year breaks no screen, and stops no other edit" with test_tabs {
  (id, name, hearing) =
    each(("DP-0002", "Kiln Court", "0001-01-01"), ("DP-0003", "Rope Walk", "9999-12-31"))
  play_old(id, town => {
    tab = town.planner.open_tab("/proposals/{id}?tab=history")
    expect tab.is_visible("pat edited the details")
    for screen in ["/", "/worklist", "/hearings", "/hearings/{hearing}"] {
      tab.visit(screen)
      expect tab.is_visible(name)
    }

    tab.visit("/proposals/{id}/edit")
    tab.type("Summary", "Nine homes.")
    tab.click("Save")
    expect tab.is_visible("Nine homes.") and town.file().details.hearing == day(hearing)
    town.move_hearing(day("2027-04-07"))
  })
}

test "sheets that were saved before marks have none, and keep their whole titles and their scores" {
  play_unmarked("DP-0001", town => {
    expect town.points() == [45, 0, 46]
    expect town.history()[0] == "gave 5 points for Stormwater|Relied on C-101 sub 1."
    expect (Town { ..town, id: "DP-0002" }).file().sheets.map(it => "{it.title}|{it.revision_name}")
      == ["Site plan Rev B|sub 1"]
  })
}

test "a proposal from before last activity keeps its history and its note" {
  play_resubmitted(town => {
    lines = town.planner.send(Server.history.lines(town.id))
    expect lines.map(it => "{time.date(it.at)} {it.who}") == ["2027-01-07 Max", "2027-01-04 pat"]
    expect town.history()[0].starts_with("recorded submission 2")
    expect town.planner.send(Server.notes.list(town.id)).map(it => time.date(it.at))
      == [day("2027-01-05")]
  })
}
