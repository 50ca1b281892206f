// How each screen and refusal names a revision.
import test_tabs { css }
import server/scenarios
import ./helpers/browser { sheet_tags }
import ./helpers/town { Town, fully_cited_town }
import ./helpers/users { reviewer, signed_in }
import ./helpers/values { mill_yard }
import ./main { play }
import ./planning { Transmittal }

with scenarios, test_tabs

test "a proposal opens with the marks that were pasted" {
  play(() => {
    town = Town("a-101 Site plan rev. b\nA-201\tHomes\t02\nL-101 Planting\nC-101 Block B")
    expect town.file().sheets.map(it => it.title) == ["Site plan", "Homes", "Block B", "Planting"]
    town.score(reviewer(:parks), :tree_cover, 6, ["A-101", "A-201", "L-101", "C-101"])
    names: List<Text> = ["A-101 rev B", "A-201 rev 02", "L-101 sub 1", "C-101 sub 1"]
    expect sheet_tags(town) == names
    expect town.history()[0] == "gave 6 points for Tree cover|Relied on {names.join(", ")}."

    tab = town.ann.open_tab("/proposals/{town.id}?tab=drawings")
    expect tab.texts(css("td.revision")) == ["rev B", "rev 02", "sub 1", "sub 1"]
    expect town.planner.send(Server.planning.open(mill_yard(town.ann_id), "A-101 Rev C")) fails e
      and e.message.starts_with("Line 1 needs a sheet number and then a short title")
  })
}

test "a sheet that's revised by hand has no mark, and its scores keep the one that they cited" {
  play(() => {
    town = fully_cited_town()
    town.revise(["L-101"])
    expect sheet_tags(town) == ["A-201 rev A", "A-101 rev B", "L-101 rev A → sub 2", "C-101 rev P1"]
    expect town.history().has("gave 10 points for Tree cover|Relied on L-101 rev A.")
  })
}

test "a sheet that's withdrawn and sent again with the same mark is told apart everywhere" {
  play(() => {
    (town, parks) = (fully_cited_town(), signed_in("parks"))
    town.resubmit(Transmittal { withdrawn: ["L-101"] })
    town.resubmit(Transmittal { added: "L-101 Planting Rev A" })
    expect sheet_tags(town)[2] == "L-101 rev A (sub 1) → A (sub 3)"
    expect town.file().sheets[3].revision_name == "rev A (sub 3)"
    expect town.history().has("gave 10 points for Tree cover|Relied on L-101 rev A (sub 1).")

    tab = parks.open_tab("/proposals/{town.id}")
    tab.click("Look again: Tree cover")
    tab.click("Save score")
    expect tab.has_text(css("dialog"), "L-101 is now at rev A (sub 3), so nothing was saved.")
    tab.click("I've checked L-101 rev A (sub 3)")
    tab.click("Save score")
    expect sheet_tags(town)[2] == "L-101 rev A (sub 3)"
  })
}

test "the table of sheets sorts submission 10 after submission 2" {
  play(() => {
    town = Town()
    town.revise(["L-101"])
    for _ in 0..8 { town.revise(["A-101"]) }
    tab = town.planner.open_tab("/proposals/{town.id}?tab=drawings")
    tab.click("Revision")
    expect tab.texts(css("td.revision")) == ["sub 1", "sub 1", "sub 2", "sub 10"]
  })
}
