// The widest text that people can enter, with nowhere to break it.
import test_tabs { BrowserTab, css, role }
import server/scenarios { TestClient, move_clock, wait }
import ../share/schedule { Criterion, Department }
import ./certifying
import ./drawings { Citation }
import ./helpers/browser { open_preview, projectors, shows_every_score }
import ./helpers/town { Town }
import ./helpers/users { admin_with_samples, invited, reviewer }
import ./helpers/values { day, only_sent, unscored }
import ./index_saving { PastedIndex }
import ./main { play }
import ./notes
import ./planning { Transmittal }
import ./scoring { Award }

with scenarios, test_tabs

fn scrolls_sideways(tab: BrowserTab) -> Bool {
  tab.overflows_horizontally(css("html, div:has(> table)"))
}

test "a name of 100 W's leaves every status on the board, and fits its own screen" {
  play(() => {
    town = Town().with_proposal("W".repeat(100), day("2027-04-07"))
    town.amend(it => { it.address = "M".repeat(100) })
    tab = town.planner.open_tab("/")
    tab.resize(1280, 800)
    statuses = tab.bounding_boxes(css(".stage"))
    expect statuses.size == 2 and statuses.all(it => it.x + it.width <= 1280.0)
    expect not scrolls_sideways(tab)
    tab.visit("/proposals/{town.id}")
    expect not scrolls_sideways(tab)
  })
}

test "the last activity of someone with the longest name fits a phone, a tablet and a desktop" {
  set_time_limit(3m)
  play(() => {
    (admin, max) = (admin_with_samples(), invited("max", :planner, calls_self: wide(100)).0)
    for id in ["DP-0001", "DP-0002"] { max.send(Server.notes.add(id, "Any news?")) }
    Town.existing(max, "DP-0003").archive()
    move_clock(24h * 14)
    for (screen, shown) in [("/", "Mar 1, 2027 Quiet"), ("/archive", "Mar 1, 2027")] {
      tab = admin.open_tab(screen)

      // 390, 820 and 1280 are common screens. The rest are the narrowest for each of the layouts.
      for width in [390, 769, 820, 928, 1088, 1200, 1280] {
        tab.resize(width, 800)
        expect tab.texts(css(".last-activity"))[0] == "{shown} {wide(100)}"
        cells = tab.bounding_boxes(css(".last-activity"))
        expect cells.all(it => it.width >= 80.0 and it.x + it.width <= F64(width))
        expect not scrolls_sideways(tab)
      }
    }
  })
}

fn wide(size: Int) -> Text { "W".repeat(size) }

const wide_sheets: List<Text> = ["WWWWWWWWWWW1", "WWWWWWWWWWW2", "WWWWWWWWWWW3"]

// Every text is at its limit, in two proposals. The one that's returned has a doubtful score and a
// note, and the other is certified. Also returns their reviewer.
fn widest_town() -> (Town, TestClient) {
  (town, (parks, _)) = (Town(), invited("rae", :reviewer, :parks, calls_self: wide(100)))
  (_, applicant_id) = invited("w".repeat(64), calls_self: wide(100))
  max = invited("max", :planner, calls_self: wide(100)).0
  certified = town.run_by(max)
  open = certified.with_proposal("Kiln Court", day("2027-03-17"))
  for case in [copy certified, copy open] {
    case.amend(it => {
      (it.name, it.address, it.summary) = (wide(100), wide(100), wide(1_000))
      it.applicant_id = applicant_id
    })

    case.amend(it => { it.name = "M".repeat(100) })  // The history quotes the old name.

    case.resubmit(Transmittal { added: wide_sheets.map(it => "{it} {wide(100)}").join("\n") })
  }

  citations = wide_sheets.map(sheet => Citation { sheet, revision: 2 })
  for (case, points) in [(open, 15), (certified, 0)] {
    given = Award { points, citations, finding: wide(1_000) }
    parks.send(Server.scoring.score(case.id, :open_space, unscored(), given))
    case.revise(wide_sheets)
  }

  (housing, design) = (reviewer(:housing), reviewer(:design))
  certified.score(housing, :affordable_homes, 20, ["A-201"])
  certified.score(housing, :family_homes, 8, ["A-201"])
  certified.score(design, :heritage, 7, ["A-201"])
  certified.score(parks, :tree_cover, 10, wide_sheets)
  certified.certify()
  max.send(Server.certifying.reopen(certified.id, certified.version(), wide(2_000)))
  certified.certify()
  open.score(parks, :tree_cover, 10, ["L-101"])
  max.send(Server.notes.add(open.id, wide(2_000)))
  (open, parks)
}

// The widths at which something on the screen is too wide for its place.
fn spills(tab: BrowserTab) -> List<Int> {
  boxes = css("html, div:has(> table), header, main, dialog, form, .card, [role=listbox]")
  [1280, 1024, 800, 390].filter(width => {
    tab.resize(width, 800)
    tab.overflows_horizontally(boxes)
  })
}

test "the widest text wraps on every screen and in every dialog, from a desk to a phone" {
  set_time_limit(5m)
  play(() => {
    (town, parks) = widest_town()
    (max, open, certified) = (town.planner, "/proposals/{town.id}", "/proposals/DP-0001")
    var faults = List<Text>()
    visits: List<(TestClient, Text, List<Text>)> = [
      (max, "/", []),
      (parks, "/worklist", []),
      (max, "/hearings", []),
      (max, "/people", []),
      (max, "/new", []),
      (max, "/account", []),
      (max, open, []),
      (max, open, ["Drawings"]),
      (max, open, ["Staff notes 1"]),
      (max, open, ["Edit"]),
      (max, open, ["Record resubmission", "Revised sheets"]),
      (max, open, ["Record resubmission", "Revised sheets", role(:option, "L-101 Planting")]),
      (parks, open, ["Look again: Public open space"]),
      (max, certified, ["History"]),
      (max, certified, ["Reopen"]),
    ]
    for (person, screen, buttons) in visits {
      tab = person.open_tab(screen)
      for button in buttons { tab.click(button) }
      for width in spills(tab) { faults.push("{screen} {buttons.join(", ")} at {width}") }
      tab.close()
    }

    expect faults == []
  })
}

test "a mistyped sheet number, a sheet's tooltip and the question before certifying wrap too" {
  set_time_limit(3m)
  play(() => {
    (town, parks) = widest_town()
    for (person, button, field, submit) in [
      (parks, "Change: Tree cover", "Sheets you relied on", "Save score"),
      (town.planner, "Record resubmission", "Revised sheets", "Record it"),
    ] {
      tab = person.open_tab("/proposals/{town.id}")
      tab.click(button)
      tab.type(field, "M".repeat(99))
      tab.press("enter")
      tab.press("tab")
      tab.click(submit)
      expect tab.has_text(css(".form-error"), "M".repeat(99)) and spills(tab) == []
    }

    (Town { ..town, id: "DP-0001" }).reopen()
    tab = town.planner.open_tab("/proposals/DP-0001")

    // If hovering had to scroll, a late scroll event would hide the tooltip.
    tab.resize(1280, 2600)
    tab.hover(css(".superseded:first-child"))
    wait(1s)
    expect tab.has_text(css("[role=tooltip]"), wide(100))
    expect not tab.overflows_horizontally(css("html, [role=tooltip]"))
    tab.click("Certify")
    expect spills(tab) == []
  })
}

test "the hearing display still fits on any projector" {
  set_time_limit(3m)
  play(() => {
    town = widest_town().0
    town.amend(it => { it.name = wide(32) })  // This is the longest that's set in large type.
    town.score(invited("ray", :reviewer, :parks).0, :tree_cover, 10, wide_sheets)
    tab = town.planner.open_tab("/hearings/2027-03-17")
    for item in ["Certified", "Points in doubt"] {
      expect tab.is_visible(item)
      for (width, height) in projectors {
        expect shows_every_score(tab, width, height)
        expect not tab.overflows_horizontally(css("html, .tile"))
      }

      tab.press("right")
    }
  })
}

// ## The widest marks

fn wide_index(title: Str, mark: Str) -> PastedIndex {
  only_sent(wide_sheets.map(it => "{it} {title} Rev {mark}").join("\n"))
}

// Every score cites three sheets, which were rev WWWW in submission 10, and have `mark` in 11.
fn widest_marks(mark: Str = "WWWW") -> Town {
  town = Town()
  town.amend(it => { (it.name, it.address) = (wide(100), wide(100)) })
  for _ in 0..8 { town.revise(["A-101"]) }
  town.record(wide_index(wide(100), "WWWW"))
  for department in Department.all {
    scorer = reviewer(department)
    for criterion in department.criteria() {
      town.score(scorer, criterion, criterion.most(), wide_sheets)
    }
  }

  town.record(PastedIndex { ..wide_index(wide(100), mark), called_revised: wide_sheets })
  town
}

test "the hearing display fits with the widest marks on every score, and cuts none short" {
  set_time_limit(3m)
  play(() => {
    // Only the first is long enough to be set in smaller type.
    (mark, label) = each(("WWWW", "rev WWWW (sub 10) → WWWW (sub 11)"), ("MMMM", "rev WWWW → MMMM"))
    tab = widest_marks(mark).planner.open_tab("/hearings/2027-03-17")
    expect tab.texts(css(".sheet-tag"))[0] == "WWWWWWWWWWW1 {label}"
    for (width, height) in projectors {
      expect shows_every_score(tab, width, height)
      expect not tab.overflows_horizontally(css("html, .tile, .sheet-tag"))
    }
  })
}

test "the widest marks wrap on a proposal's screen, and in an index's preview" {
  set_time_limit(3m)
  play(() => {
    town = widest_marks()
    tab = invited("rae", :reviewer, :parks).0.open_tab("/proposals/{town.id}")
    expect spills(tab) == []
    tab.click("Look again: Tree cover")
    expect spills(tab) == []
    for screen in ["drawings", "history"] {
      expect spills(town.planner.open_tab("/proposals/{town.id}?tab={screen}")) == []
    }

    town.revise([wide_sheets[0]])
    previewing = open_preview(town, wide_index("M".repeat(100), "MMMM"))
    expect previewing.count(css(".questions li")) == 1 and spills(previewing) == []
  })
}
