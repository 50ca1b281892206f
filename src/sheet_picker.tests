// The fields that take sheets, in sets where one sheet's number is part of another's.
import test_tabs { BrowserTab, css, role }
import server/scenarios
import ./helpers/browser { called_field, choose_extent, index_field, open_resubmission }
import ./helpers/town { Town, ready_town }
import ./helpers/users { reviewer }
import ./helpers/values { sheets }
import ./main { play }
import ./planning { Transmittal }

with scenarios, test_tabs

const plumbing_sheets = "{sheets(:rev_a)}\nFP-101 Sprinklers Rev A\nP-101 Plumbing Rev A"

fn enter(tab: BrowserTab, field: Str, typed: Str) {
  tab.type(field, typed)
  tab.press("enter")
}

test "P-101 is cited and revised, and FP-101 is left alone" {
  play(() => {
    town = ready_town(plumbing_sheets)
    scoring = reviewer(:environment).open_tab("/proposals/{town.id}")
    scoring.click("Score: Stormwater")
    enter(scoring, "Sheets you relied on", "p-101")
    scoring.click(css("input[value='5']"))
    scoring.click("Save score")
    expect town.seen(:stormwater).value?.citations.map(it => it.sheet) == ["P-101"]

    tab = open_resubmission(town)
    enter(tab, "Revised sheets", "P-101")
    tab.click("Record it")
    expect town.history()[0].ends_with("|Revised: P-101.") and town.points()[..2] == [40, 5]
    expect tab.is_disabled("Certify") and town.certify() fails _
  })
}

test "an index calls P-101 revised, unless FP-101 is chosen from the list" {
  play(() => {
    town = ready_town(plumbing_sheets)
    tab = town.planner.open_tab("/proposals/{town.id}")
    tab.click("Paste an index")
    tab.paste(index_field, plumbing_sheets)
    choose_extent(tab, false)
    wanted = each("P-101", "FP-101")
    if wanted == "P-101" {
      enter(tab, called_field, "P-101")
    } else {
      tab.type(called_field, "101")
      tab.click(role(:option, "FP-101 Sprinklers"))
    }

    tab.click("Preview")
    tab.click("Record it")
    expect town.history()[0].ends_with("|Revised: {wanted} rev A (sub 1) → A (sub 2).")
  })
}

test "entering A-1 twice doesn't revise A-10" {
  play(() => {
    town = Town("A-1 Site\nA-2 Homes\nA-10 Roof")
    tab = open_resubmission(town)
    for _ in 0..2 { enter(tab, "Revised sheets", "A-1") }
    tab.click("Record it")
    expect town.history()[0].ends_with("|Revised: A-1.")
  })
}

test "entering 2 doesn't withdraw the plan of level 2" {
  play(() => {
    town = Town("1 Level 2 plan\n2 Planting\n3 Homes")
    tab = open_resubmission(town)
    enter(tab, "Withdrawn sheets", "2")
    tab.click("Record it")
    expect town.file().sheets.map(it => it.number) == ["1", "3"]
  })
}

// ## The list

fn rows(tab: BrowserTab) -> List<Text> { tab.texts(css("[role=option]")) }

test "an empty field's first row names nothing, and a title's words name their sheet" {
  play(() => {
    town = ready_town()
    tab = open_resubmission(town)
    tab.click("Revised sheets")
    expect rows(tab)
      == ["Choose a sheet", "A-101 Site plan", "A-201 Homes", "C-101 Drainage", "L-101 Planting"]
    if each(true, false) { tab.press("enter") } else { tab.click(role(:option, "Choose a sheet")) }
    expect named(tab) == [] and tab.count(css(".form-error")) == 0 and town.submission() == 1

    tab.type("Revised sheets", "zebra")
    expect tab.is_visible("No sheet matches.") and rows(tab) == []
    enter(tab, "Revised sheets", "planting")
    expect named(tab) == ["L-101"] and tab.is_visible("This puts 10 firm points in doubt.")
  })
}

test "part of a number is listed as typed, and is refused if it's taken that way" {
  play(() => {
    town = ready_town()
    tab = open_resubmission(town)
    tab.type("Revised sheets", "101")
    expect rows(tab) == ["“101”, as typed", "A-101 Site plan", "C-101 Drainage", "L-101 Planting"]
    tab.press("enter")
    tab.click("Record it")
    expect tab.is_visible("101 isn't in the current drawing set, so nothing was saved.")
    expect town.submission() == 1
  })
}

// ## Any number, in any field

table Plan  | number: Str | title: Str {
  level     | "1"         | "Level 2 plan"
  second    | "2"         | "Plan"
  twelfth   | "12"        | "Plan"
  site      | "A-1"       | "Key to P-101"
  roof      | "A-10"      | "Roof"
  sprinkler | "FP-101"    | "Pipes"
  plumbing  | "P-101"     | "Pipes"
}

table Picker | button: Str           | label: Str {
  cited      | "Score: Tree cover"   | "Sheets you relied on"
  revised    | "Record resubmission" | "Revised sheets"
  withdrawn  | "Record resubmission" | "Withdrawn sheets"
  called     | "Paste an index"      | called_field
}

type Ending = enter | tab | comma | comma_and_enter | space_and_enter | click_away

data Entry { plan: Plan, is_lower_case: Bool = false, ending: Ending = :enter }

type Entries = List<Entry> where it.size <= 8

fn type_entry(tab: BrowserTab, field: Str, entry: Entry) {
  number = if entry.is_lower_case { entry.plan.number.lower_ascii() } else { entry.plan.number }
  match entry.ending {
    :enter => enter(tab, field, number)
    :comma => tab.type(field, "{number},")
    :comma_and_enter => enter(tab, field, "{number},")
    :space_and_enter => enter(tab, field, " {number} ")
    :tab | :click_away => {
      tab.type(field, number)
      if entry.ending is :tab { tab.press("tab") } else { tab.click(css("dialog h2")) }
    }
  }
}

// The numbers on the chips. A citation's chip goes on to name its revision.
fn named(tab: BrowserTab) -> List<Text> {
  tab.texts(css("dialog .chip")).map(it => Text(it.cut(' ').0))
}

fn town_of_plans() -> Town {
  Town(Plan.all.map(it => "{it.number} {it.title}").join("\n"))
}

// `gone` is withdrawn first, and someone with an old print may still type its number.
fn check_entries(picker: Picker, gone: Plan?, entries: [Entry]) {
  play(() => {
    town = town_of_plans()
    if gone is some(plan) { town.resubmit(Transmittal { withdrawn: [plan.number] }) }
    person = if picker is :cited { reviewer(:parks) } else { copy town.planner }
    tab = person.open_tab("/proposals/{town.id}")
    tab.click(picker.button)
    var typed = Set<Text>()
    for entry in entries {
      type_entry(tab, picker.label, entry)
      _ = typed.add(entry.plan.number)
      expect named(tab) == typed.keys()
    }
  })
}

test "a field names just the numbers that were typed in it, however each was ended" (
  picker: Picker,
  gone: Plan?,
  entries: Entries,
) {
  set_time_limit(3m)
  check_entries(picker, gone, entries)
}

test "each field takes each number, whether it's in the set, withdrawn or already named" {
  set_time_limit(3m)
  entries = Plan.all.reversed().flat_map(plan => {
    [Entry { plan }, Entry { plan, is_lower_case: true }, Entry { plan, ending: :comma_and_enter }]
  })

  check_entries(each(Picker.all), each<Plan?>(none, :plumbing), entries)
}

test "a number with its title, or that's named in the other field, takes no other sheet" {
  play(() => {
    tab = open_resubmission(town_of_plans())
    enter(tab, "Revised sheets", "p-101 pipes")
    enter(tab, "Withdrawn sheets", "P-101")
    expect named(tab) == ["P-101", "P-101"]
  })
}

test "a search finds numbers and titles, and any sheet that it lists can be chosen" {
  play(() => {
    tab = open_resubmission(town_of_plans())
    enter(tab, "Revised sheets", "A-1")
    tab.type("Revised sheets", each("A-1", "10", "roof"))
    if each(true, false) {
      tab.click(role(:option, "A-10 Roof"))
    } else {
      for _ in 0..3 {
        if tab.texts(css("[role=option][aria-selected=true]")) != ["A-10 Roof"] {
          tab.press("down")
        }
      }

      tab.press("enter")
    }

    expect named(tab) == ["A-1", "A-10"]
  })
}
