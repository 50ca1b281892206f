// Scenes in which a planner pastes an index into the page.
import test_tabs { BrowserTab, css }
import server/scenarios { wait }
import ./helpers/browser { called_field, choose_extent, index_field, open_preview, pick_sheet }
import ./helpers/stores { before_marks, play_saved }
import ./helpers/town { Town, fully_cited_town, ready_town }
import ./helpers/users { planner, reviewer }
import ./helpers/values { only_sent, second_index, sheets, whole_set }
import ./main { play }

with scenarios, test_tabs

fn changes(tab: BrowserTab) -> List<Text> { tab.texts(css(".changes > *")) }

fn answers(tab: BrowserTab) -> List<Text> { tab.texts(css(".questions [aria-pressed=true]")) }

test "the preview shows what the index then does, and the next index starts blank" {
  play(() => {
    town = fully_cited_town()
    tab = open_preview(town, whole_set(second_index))
    tab.click("Unchanged: A-201")
    expect tab.texts(css("dialog h3")) == ["Have these sheets changed?", "Submission 2"]
    expect changes(tab) == [
      "Revised", "A-101 rev B → C", "Withdrawn", "C-101 rev P1", "New", "L-102 rev A “Roof garden”",
      "Retitled", "A-201 from “Homes” to “Typical homes”", "Unchanged", "1 other sheet",
    ]
    expect tab.is_visible("This puts 15 firm points in doubt.")
    expect tab.texts(css(".impact li")) == [
      "Public open space: 10 points, from parks in Parks",
      "Stormwater: 5 points, from environment in Environment",
    ]
    expect not tab.has_text(css("dialog"), "old one")
    tab.click("Record it")
    expect town.submission() == 2
      and town.points() == [30, 15, 46]
      and tab.texts(css(".figures dd")) == ["30", "15", "46"]

    tab.click("Paste an index")
    expect tab.value(index_field) == "" and tab.count(css("dialog input:checked")) == 0
    tab.type(index_field, "A-101 Site plan Rev B")
    tab.click("Preview")
    expect tab.is_visible("Say which sheets this index lists.") and not tab.is_visible("Record it")
    choose_extent(tab, false)
    tab.click("Preview")
    expect tab.is_visible(
      "This index may be an old one. It goes back to an earlier mark for A-101."
    )
    tab.click("Record it")
    expect town.submission() == 3 and town.points() == [30, 15, 46]
  })
}

test "any edit takes the preview away, so that it's never of something else" {
  play(() => {
    tab = open_preview(fully_cited_town(), whole_set(second_index))
    match each(0..3) {
      0 => tab.type(index_field, sheets(:mixed))
      1 => choose_extent(tab, false)
      else => pick_sheet(tab, called_field, "L-101 Planting")
    }

    expect tab.is_visible("Preview") and not tab.is_visible("Record it") and changes(tab) == []
  })
}

test "a number that's left typed stops the save of a preview that didn't count it" {
  play(() => {
    town = ready_town()
    tab = open_preview(town, only_sent("A-101 Site plan Rev B\nL-101 Planting Rev A"))
    tab.type(called_field, "L-101")
    tab.hover("Record it")
    tab.pointer_down()
    tab.pointer_up()
    expect town.submission() == 1
      and town.points() == [40, 0, 55]
      and not tab.is_visible("Record it")
  })
}

test "the same index again is refused, until a sheet is called revised" {
  play(() => {
    town = fully_cited_town()
    tab = open_preview(town, whole_set(sheets(:mixed)))
    expect tab.is_visible("This index changes nothing.")
    tab.click("Record it")
    expect tab.is_visible("This index changes nothing, so it wasn't saved.")
    tab.type(index_field, sheets(:mixed).replace("Planting Rev A", "Planting"))
    tab.click("Preview")
    expect tab.has_text(css(".field-error"), "Line 3 needs to end with a mark")

    tab.type(index_field, sheets(:mixed))
    pick_sheet(tab, called_field, "L-101 Planting")
    tab.click("Preview")
    expect changes(tab)[..2] == ["Revised", "L-101 rev A (sub 1) → A (sub 2)"]
    tab.click("Record it")
    expect town.submission() == 2 and town.points() == [35, 10, 46]
  })
}

test "sheets with no mark are answered singly or all at once, and none is answered for her" {
  play_saved(before_marks, "DP-0001", town => {
    tab = open_preview(town, whole_set(sheets(:mixed)))
    expect tab.count(css(".questions li")) == 4 and answers(tab) == []
    expect tab.texts(css(".questions small"))[0] == "We have sub 1, and the index has rev B."
    tab.click("Unchanged: A-101")
    tab.click("Record it")
    expect tab.is_visible("Say whether A-201 has changed, and the same for 2 more.")

    tab.click("All have changed")
    expect tab.is_visible("This puts 45 firm points in doubt.")
    tab.click("All are unchanged")
    expect tab.is_visible("No new submission")
    has_changed = each(false, true)
    if has_changed {
      tab.click("Changed: A-201")
      expect answers(tab) == ["Unchanged", "Changed", "Unchanged", "Unchanged"]
      expect changes(tab)[..3] == ["Revised", "A-201 sub 1 → rev A", "Declared unchanged"]
    }

    tab.click("Record it")
    expect town.submission() == if has_changed { 2 } else { 1 }
    expect town.points() == if has_changed { [25, 20, 46] } else { [45, 0, 46] }
  })
}

test "a colleague's index stops the save once, and the pasted text is kept" {
  play(() => {
    town = fully_cited_town()
    tab = open_preview(town, only_sent("A-101 Site plan Rev C"))
    town.run_by(planner("max")).retitle("A-201 Typical homes Rev A")
    if each(true, false) { wait(5s) }
    tab.click("Record it")
    expect tab.has_text(css("dialog"), "The drawings have changed since this was previewed")
    expect town.submission() == 1
      and town.points() == [45, 0, 46]
      and tab.value(index_field) == "A-101 Site plan Rev C"
    tab.click("Record it")
    expect town.submission() == 2
      and town.points() == [35, 10, 46]
      and town.file().sheets[1].title == "Typical homes"
  })
}

test "an answer doesn't hide a colleague's change, or outlast the revision that it was about" {
  play(() => {
    town = Town()
    tab = open_preview(town, only_sent("A-101 Site plan Rev B\nL-101 Planting Rev A"))
    tab.click("Unchanged: L-101")
    town.revise(["L-101"])
    tab.click("Unchanged: A-101")
    expect answers(tab) == ["Unchanged"]
    tab.click("Changed: L-101")
    tab.click("Record it")
    expect tab.has_text(css("dialog"), "The drawings have changed") and town.submission() == 2
    tab.click("Record it")
    expect town.file().sheets.map(it => it.revision_name) == ["rev B", "sub 1", "sub 1", "rev A"]
  })
}

test "a score that's given during the preview is added to its points" {
  play(() => {
    town = fully_cited_town()
    tab = open_preview(town, only_sent("A-101 Site plan Rev C"))
    town.score(reviewer(:design), :heritage, 7, ["A-101"])
    wait(5s)
    expect tab.is_visible("This puts 17 firm points in doubt.")
    tab.click("Record it")
    expect town.submission() == 2 and town.points() == [35, 17, 39]
  })
}

test "an index is recorded once, whatever the network does" {
  play(() => {
    town = fully_cited_town()
    (tab, lines) = (open_preview(town, whole_set(second_index)), town.history().size)
    tab.click("Unchanged: A-201")
    tab.set_network(each(:lost_request(1), :lost_reply(1), :repeat(5s)))
    tab.click("Record it")
    wait(45s)
    expect town.history().size == lines + 1 and tab.count(css("dialog")) == 0
  })
}

test "500 sheets with no mark are answered at once, and then only their changes are listed" {
  set_time_limit(3m)
  play(() => {
    town = Town(List.filled_by(500, i => "A-{i} Plan").join("\n"))
    var lines = List.filled_by(500, i => Text("A-{i} Plan Rev A"))
    tab = open_preview(town, whole_set(lines.join("\n")))
    tab.click("All are unchanged")
    tab.click("Record it")

    for i in [7, 100, 499] { lines[i] = "A-{i} Plan Rev B" }
    expect changes(open_preview(town, whole_set(lines.join("\n")))) == [
      "Revised", "A-7 rev A → B", "A-100 rev A → B", "A-499 rev A → B", "Unchanged",
      "497 other sheets",
    ]
  })
}

// ## A sheet that keeps its mark and changes its title

const renumbered = "L-101 Lighting Rev A\nL-102 Planting Rev A"

fn questions(tab: BrowserTab) -> List<Text> { tab.texts(css(".questions li > div")) }

fn preview_instead(tab: BrowserTab, index: Str) {
  tab.type(index_field, index)
  tab.click("Preview")
}

test "a renumbered sheet is asked about, and its points stay firm only if it's unchanged" {
  play(() => {
    town = ready_town()
    (tab, before) = (open_preview(town, only_sent(renumbered)), town.file())
    expect questions(tab) == ["L-101 Planting The index calls it “Lighting”, and keeps rev A."]
    tab.click("Record it")
    expect tab.is_visible("Say whether L-101 has changed.") and town.file() == before

    has_changed = each(true, false)
    tab.click(if has_changed { "Changed: L-101" } else { "Unchanged: L-101" })
    expect tab.has_text(css(".impact"), "This puts 10 firm points in doubt.") == has_changed
    tab.click("Record it")
    expect town.submission() == 2
    expect town.points() == if has_changed { [30, 10, 55] } else { [40, 0, 55] }
    expect town.file().sheets[3..].map(it => it.title) == ["Lighting", "Planting"]
  })
}

test "a renumbered sheet that's called revised isn't asked about" {
  play(() => {
    town = ready_town()
    tab = open_preview(town, only_sent(renumbered))
    pick_sheet(tab, called_field, "L-101 Planting")
    tab.click("Preview")
    expect questions(tab) == []
    tab.click("Record it")
    expect town.submission() == 2 and town.points() == [30, 10, 55]
  })
}

test "a paper-size column doesn't hide a revision" {
  play(() => {
    town = ready_town(sheets(:rev_a).replace("A-201 Homes Rev A", "A-201\tHomes Rev A\tA1"))
    tab = open_preview(town, only_sent("A-201\tHomes Rev B\tA1"))
    tab.click("Changed: A-201")
    tab.click("Record it")
    expect town.submission() == 2 and town.points() == [20, 20, 55]
  })
}

test "an answer is for one title, and a new mark needs none" {
  play(() => {
    town = ready_town()
    tab = open_preview(town, only_sent("A-201 Typical homes Rev A"))
    tab.click("Unchanged: A-201")
    preview_instead(tab, "A-201 Car park Rev A")
    expect questions(tab).size == 1 and answers(tab) == []
    tab.click("Record it")
    expect tab.is_visible("Say whether A-201 has changed.")

    preview_instead(tab, "A-201 Typical homes Rev A")
    tab.click("Unchanged: A-201")
    tab.click("Record it")
    expect town.submission() == 1
      and town.points() == [40, 0, 55]
      and town.file().sheets[1].title == "Typical homes"

    next = open_preview(town, only_sent("A-201 Homes Rev B"))
    expect questions(next) == []
    next.click("Record it")
    expect town.submission() == 2 and town.points() == [20, 20, 55]
  })
}

test "a sheet with no mark and a new title gets one question, which has both titles" {
  play(() => {
    tab = open_preview(Town(), only_sent("L-101 Lighting Rev A"))
    expect questions(tab)
      == ["L-101 Planting The index calls it “Lighting”. We have sub 1, and the index has rev A."]
  })
}
