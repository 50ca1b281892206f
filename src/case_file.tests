// These read a proposal's screen back, and compare it with answers worked out by hand.
import test_tabs { css }
import server/scenarios
import ./helpers/town { Town }
import ./helpers/users { joined, reviewer }
import ./main { play }
import ./planning { Transmittal }

with scenarios, test_tabs

test "the screen shows each total, and which sheet put each score in doubt" {
  play(() => {
    town = Town()
    _ = town.reach_target()
    town.score(reviewer(:environment), :stormwater, 5, ["A-101", "C-101"])
    town.resubmit(Transmittal { revised: ["L-101"], withdrawn: ["C-101"] })

    tab = town.ann.open_tab("/proposals/{town.id}")
    expect tab.texts(css(".figures dd")) == ["30", "15", "46"]
    for (part, length) in [
      (".track .firm", "30%"), (".track .doubtful", "15%"), (".track .unreviewed", "46%"),
      (".target", "40%"),
    ] {
      expect (tab.attribute(css(part), "style") else "").contains(length)
    }

    expect tab.is_visible("Target 40") and tab.is_visible("Points in doubt")
    expect tab.is_visible("It needs 10 more firm points, and 15 points are doubtful.")
    expect tab.texts(css(".score"))[..4] == ["20 / 20", "– / 8", "10 / 15", "10 / 10"]
    expect tab.texts(css("h4 .badge"))[..4] == ["Firm", "Unreviewed", "Firm", "Doubtful"]
    expect tab.texts(css(".is-doubtful .sheet-tag"))
      == ["L-101 sub 1 → sub 2", "A-101 sub 1", "C-101 withdrawn"]
    expect tab.texts(css(".superseded b")) == ["L-101", "C-101"]

    tab.click("Drawings")
    expect tab.texts(css("td.revision")) == ["sub 1", "sub 1", "sub 2"]
    expect tab.texts(css("tbody td:last-child"))
      == ["Public open space, Stormwater", "Affordable homes", "Tree cover"]
  })
}

test "only a planner is offered the planner's buttons" {
  play(() => {
    town = Town()
    for (person, is_planner) in [
      (town.planner, true),
      (town.ann, false),
      (reviewer(:parks), false),
    ] {
      tab = person.open_tab("/")
      expect tab.is_visible("New proposal") == is_planner
      tab.click("Mill Yard")
      for label in ["Edit", "Archive", "Record resubmission", "Paste an index", "Certify"] {
        expect tab.is_visible(label) == is_planner
      }
    }
  })
}

test "a stranger who has a proposal's address learns nothing" {
  play(() => {
    tab = joined("bo").open_tab("/proposals/{Town().id}")
    expect tab.is_visible("There's no such proposal on your board.")
    expect not tab.received_text().contains("Mill Yard")
  })
}
