// Scenes in which the architect sends revised drawings.
import calls { Seen }
import test_tabs { css }
import server/scenarios { wait }
import ./helpers/browser { open_resubmission, pick_sheet, sheet_table }
import ./helpers/town { Town, ready_town }
import ./helpers/users { reviewer }
import ./helpers/values { award, revising, unscored }
import ./main { play }
import ./planning { Transmittal }
import ./scoring

with scenarios

test "only the points that rest on a changed sheet become doubtful, until they're scored again" {
  play(() => {
    (town, parks) = (Town(), reviewer(:parks))
    town.score(parks, :tree_cover, 6, ["A-101", "L-101"])
    town.score(parks, :open_space, 15, ["A-101"])
    town.revise(["C-101"])
    expect town.points() == [21, 0, 75]
    town.revise(["L-101"])
    expect town.points() == [15, 6, 75]
    town.revise(["A-201"])
    expect town.points() == [15, 6, 75]
    town.score(parks, :tree_cover, 3, ["L-101"])
    expect town.points() == [18, 0, 75]
  })
}

test "a score on a superseded sheet is refused, and nothing changes" {
  play(() => {
    (town, parks) = (Town(), reviewer(:parks))
    town.score(parks, :tree_cover, 6, ["A-101"])
    town.revise(["L-101"])
    before = town.file()
    scoring = Server.scoring.score(
      town.id,
      :tree_cover,
      town.seen(:tree_cover),
      award(10, ["A-101", "L-101"]),
    )
    expect parks.send(scoring) fails e and e.message.starts_with("L-101 is now at sub 2")
    expect town.file() == before
  })
}

test "a sheet that's withdrawn and then sent again doesn't restore its old scores" {
  play(() => {
    (town, parks) = (Town(), reviewer(:parks))
    town.score(parks, :tree_cover, 6, ["L-101"])
    town.resubmit(Transmittal { withdrawn: ["L-101"] })
    expect town.points() == [0, 6, 90]
    expect parks.send(
      Server.scoring.score(town.id, :open_space, unscored(), award(5, ["L-101"]))
    ) fails e and e.message.starts_with("L-101 isn't in the current drawing set")
    town.resubmit(Transmittal { added: "l-101 Planting" })
    expect town.points() == [0, 6, 90]
    expect town.file().sheets.map(sheet => sheet.revision) == [1, 1, 1, 3]
  })
}

test "a resubmission that makes no sense is explained" {
  play(() => {
    town = Town()
    mistakes = [
      (Transmittal {}, "Name at least one sheet that has changed."),
      (revising(["A-101", "Z-9"]), "Z-9 isn't in the current drawing set, so nothing was saved."),
      (
        Transmittal { withdrawn: ["Z-9"] },
        "Z-9 isn't in the current drawing set, so nothing was saved.",
      ),
      (
        Transmittal { revised: ["A-101"], withdrawn: ["A-101"] },
        "A-101 can't be both revised and withdrawn.",
      ),
      (
        Transmittal { added: "a-101 Plan" },
        "A-101 is already in the set. Name it as revised instead.",
      ),
      (
        Transmittal { withdrawn: ["A-101", "A-201", "C-101", "L-101"] },
        "At least one sheet has to be left.",
      ),
      (
        Transmittal { added: List.filled_by(497, i => "S-{i} Beam").join("\n") },
        "A drawing set can have up to 500 sheets.",
      ),
    ]
    for (mistake, message) in mistakes {
      expect town.resubmit(mistake) fails e and e.message == message
    }

    expect town.submission() == 1
  })
}

test "only a planner records a resubmission, and not one that a colleague has just recorded" {
  play(() => {
    town = Town()
    recording = Server.planning.resubmit(town.id, Seen.of(1), revising(["A-101"]))
    for other in [copy town.ann, reviewer(:parks)] {
      expect other.send(recording) fails e and e.message == "Only a planner can do that."
    }

    town.planner.send(recording)
    expect town.planner.send(recording) fails e and e.message.starts_with("Another resubmission")
  })
}

// ## Through the page

test "the form foretells just what the resubmission then does" with test_tabs {
  play(() => {
    town = Town()
    _ = town.reach_target()
    town.score(reviewer(:environment), :stormwater, 5, ["C-101", "L-101"])
    town.revise(["A-101"])
    tab = open_resubmission(town)
    tab.click("Record it")
    expect tab.is_visible("Name at least one sheet that has changed.")
    expect tab.texts(css("dialog h2")) == ["Submission 3"]

    pick_sheet(tab, "Revised sheets", "A-101 Site plan")
    expect tab.is_visible("No firm score rests on the sheets named so far.")
    pick_sheet(tab, "Revised sheets", "A-201 Homes")
    pick_sheet(tab, "Withdrawn sheets", "C-101 Drainage")
    tab.type("New sheets, one to a line", "C-102 Pond")
    expect tab.is_visible("This puts 25 firm points in doubt.")
    expect tab.texts(css(".impact li")) == [
      "Affordable homes: 20 points, from housing in Housing",
      "Stormwater: 5 points, from environment in Environment",
    ]

    tab.click("Record it")
    expect tab.texts(css(".figures dd")) == ["10", "35", "46"]
    expect tab.texts(css(".facts dd"))[4] == "Submission 3"
    expect town.file().sheets.map(it => it.number) == ["A-101", "A-201", "C-102", "L-101"]
  })
}

test "one resubmission revises, withdraws and adds sheets, with a mark or without" with test_tabs {
  play(() => {
    town = ready_town()
    tab = open_resubmission(town)
    pick_sheet(tab, "Revised sheets", "L-101 Planting")
    pick_sheet(tab, "Withdrawn sheets", "C-101 Drainage")
    tab.paste("New sheets, one to a line", "S-10 Slabs Rev p1\nS-2 Beams")
    tab.click("Record it")
    expect town.history()[0]
      == "recorded submission 2, which put 10 points in doubt|Revised: L-101. Withdrawn: C-101. New: S-2, S-10."
    expect sheet_table(town)
      == ["A-101 rev A", "A-201 rev A", "L-101 sub 2", "S-2 sub 2", "S-10 rev P1"]
    expect town.points() == [30, 10, 55]
  })
}

test "sheet numbers count whether they're pasted or left typed in the field" with test_tabs {
  play(() => {
    town = Town()
    tab = open_resubmission(town)
    tab.paste("Revised sheets", "a-101, A-101, C-101")
    tab.type("Revised sheets", "L-101")
    if each(true, false) { tab.press("enter") }
    expect town.submission() == 1
    tab.click("Record it")
    expect town.file().sheets.map(sheet => sheet.revision) == [2, 1, 2, 2]
  })
}

test "the warning counts a number that's still typed in either field" with test_tabs {
  play(() => {
    town = ready_town()
    tab = open_resubmission(town)
    tab.type("Revised sheets", "L-101")
    expect tab.has_text(css(".impact"), "This puts 10 firm points in doubt.")
    tab.type("Revised sheets", "")
    expect tab.is_visible("No firm score rests on the sheets named so far.")
    tab.type("Withdrawn sheets", "A-201")
    expect tab.has_text(css(".impact"), "This puts 20 firm points in doubt.")
    tab.click("Record it")
    expect town.points()[..2] == [20, 20]
  })
}

table Typing | text: Str {
  number     | "L-101"
  lower_case | " a-201 "
  uncited    | "C-101"
  with_title | "A-101 Site plan"
  lower_all  | "a-101 site plan"
  fragment   | "101"
  word       | "Planting"
  two        | "A-101, A-201"
  nothing    | ""
}

type Key = no_key | enter | down | tab

data Keystrokes { is_withdrawn: Bool, typing: Typing, then: Key }

type Filling = List<Keystrokes> where it.size <= 4

// The save itself says what the warning should have been, unless it's refused.
fn check_warning(filling: [Keystrokes]) {
  play(() => {
    town = ready_town()
    tab = open_resubmission(town)
    var warning = List<Text>()
    for Keystrokes { is_withdrawn, typing, then } in filling {
      tab.type(if is_withdrawn { "Withdrawn sheets" } else { "Revised sheets" }, typing.text)
      warning = tab.texts(css(".impact > :first-child"))
      if then is not :no_key { tab.press(then.name) }
      if tab.count(css("dialog")) == 0 { break }  // Enter in an empty field sends the form.
    }

    if tab.count(css("dialog")) == 1 {
      warning = tab.texts(css(".impact > :first-child"))
      tab.click(css("dialog h2"))  // An open list may be covering the button.
      wait(1s)  // Or the press would count as the second half of an Enter that was refused.
      tab.click("Record it")
    }

    if town.submission() == 1 { return }
    expect warning == match town.points()[1] {
      0 => ["No firm score rests on the sheets named so far."]
      points => ["This puts {points} firm points in doubt."]
    }
  })
}

test "however the fields were filled in, the last warning is what the save does" (filling: Filling)
    with test_tabs {
  set_time_limit(2m)
  check_warning(filling)
}

test "so it is for each kind of text that's left typed" with test_tabs {
  set_time_limit(2m)
  check_warning([
    Keystrokes { is_withdrawn: true, typing: :uncited, then: :enter },
    Keystrokes { is_withdrawn: false, typing: each(Typing.all), then: :no_key },
  ])
}

test "new sheets that are pasted with a word processor's line breaks are all added" with test_tabs {
  play(() => {
    town = Town()
    tab = open_resubmission(town)
    tab.paste("New sheets, one to a line", "S-1 Beams\u{2028}S-2 Slabs")
    tab.click("Record it")
    expect town.file().sheets[4..].map(it => it.title) == ["Beams", "Slabs"]
  })
}

test "a planner is stopped if a colleague records a resubmission while their form is open"
    with test_tabs {
  play(() => {
    town = Town()
    tab = open_resubmission(town)
    pick_sheet(tab, "Revised sheets", "A-201 Homes")
    town.revise(["A-201"])
    wait(5s)
    tab.click("Record it")
    expect tab.has_text(css("dialog"), "has changed since") and town.submission() == 2
  })
}

test "a resubmission is recorded once, whatever the network does" with test_tabs {
  play(() => {
    town = Town()
    tab = open_resubmission(town)
    pick_sheet(tab, "Revised sheets", "A-201 Homes")
    tab.set_network(each(:lost_request(1), :lost_reply(1), :repeat(5s)))
    tab.click("Record it")
    wait(45s)
    expect town.submission() == 2 and not tab.is_visible("Record it")
  })
}
