// The fields that take sheets, in sets where one sheet's number is part of another's.
import test_tabs { BrowserTab, css, role }
import server/scenarios
import ./main { play }
import ./town { Town, called_field, choose_extent, index_field, ready_town, rev_a_sheets, reviewer }

with scenarios, test_tabs

const plumbing_sheets = "{rev_a_sheets}\nFP-101 Sprinklers Rev A\nP-101 Plumbing Rev A"

fn enter(tab: BrowserTab, field: Str, typed: Str) {
  tab.type(field, typed)
  tab.press("enter")
}

fn open_resubmission(town: Town) -> BrowserTab {
  tab = town.pat.open_tab("/proposals/{town.id}")
  tab.click("Record resubmission")
  tab
}

test "P-101 is cited and revised, and FP-101 is left alone" {
  play(() => {
    town = ready_town(plumbing_sheets)
    scoring = reviewer(:environment).open_tab("/proposals/{town.id}")
    scoring.click("Score: Stormwater")
    enter(scoring, "Sheets you relied on", "p-101")
    scoring.click(css("input[value='5']"))
    scoring.click("Save score")
    expect town.seen(:stormwater).value?.citations.map(it => it.sheet) == ["P-101"]

    tab = open_resubmission(town)
    enter(tab, "Revised sheets", "P-101")
    tab.click("Record it")
    expect town.history()[0].ends_with("|Revised: P-101.") and town.points()[..2] == [40, 5]
    expect tab.is_disabled("Certify") and town.certify() fails _
  })
}

test "an index calls P-101 revised, unless FP-101 is chosen from the list" {
  play(() => {
    town = ready_town(plumbing_sheets)
    tab = town.pat.open_tab("/proposals/{town.id}")
    tab.click("Paste an index")
    tab.paste(index_field, plumbing_sheets)
    choose_extent(tab, false)
    named = each("P-101", "FP-101")
    if named == "P-101" {
      enter(tab, called_field, "P-101")
    } else {
      tab.type(called_field, "101")
      tab.click(role(:option, "FP-101 Sprinklers"))
    }

    tab.click("Preview")
    tab.click("Record it")
    expect town.history()[0].ends_with("|Revised: {named} rev A (sub 1) → A (sub 2).")
  })
}

test "entering A-1 twice doesn't revise A-10" {
  play(() => {
    town = Town("A-1 Site\nA-2 Homes\nA-10 Roof")
    tab = open_resubmission(town)
    for _ in 0..2 { enter(tab, "Revised sheets", "A-1") }
    tab.click("Record it")
    expect town.history()[0].ends_with("|Revised: A-1.")
  })
}

test "entering 2 doesn't withdraw the plan of level 2" {
  play(() => {
    town = Town("1 Level 2 plan\n2 Planting\n3 Homes")
    tab = open_resubmission(town)
    enter(tab, "Withdrawn sheets", "2")
    tab.click("Record it")
    expect town.file().sheets.map(it => it.number) == ["1", "3"]
  })
}
