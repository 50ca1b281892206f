// Steps that someone takes in a browser, and what they read there.
import test_tabs { BrowserTab, css, role }
import ../index_saving { PastedIndex }
import ./town { Town }

// ## Accounts

pub fn sign_in_by_form(tab: BrowserTab, name: Str, password: Str) {
  tab.type("Email", "{name}@example.com")
  tab.type("Password", password)
  tab.click("Sign in")
}

// ## A proposal's screen

// Each cited sheet as the scorecard shows it, in the order of the schedule.
pub fn sheet_tags(town: Town) -> List<Text> {
  tab = town.planner.open_tab("/proposals/{town.id}")
  tags = tab.texts(css(".sheet-tag"))
  tab.close()
  tags
}

// Each row of the table of sheets, as its number and its revision.
pub fn sheet_table(town: Town) -> List<Text> {
  tab = town.planner.open_tab("/proposals/{town.id}?tab=drawings")
  (numbers, revisions) = (tab.texts(css("tbody tr > :first-child")), tab.texts(css("td.revision")))
  tab.close()
  List.filled_by(numbers.size, i => "{numbers[i]} {revisions[i]}")
}

// `sheet` is a number and a title.
pub fn pick_sheet(tab: BrowserTab, field: Str, sheet: Str) {
  tab.type(field, sheet)
  tab.click(role(:option, sheet))
}

// Returns the planner's tab, with the form open.
pub fn open_resubmission(town: Town) -> BrowserTab {
  tab = town.planner.open_tab("/proposals/{town.id}")
  tab.click("Record resubmission")
  tab
}

pub const index_field = "The index, with a sheet's number, title and mark on each line"

pub const called_field = "Sheets that were revised without a new mark, if any"

pub fn choose_extent(tab: BrowserTab, is_whole_set: Bool) {
  tab.click(
    if is_whole_set {
      "The whole set. A sheet that's left out is withdrawn."
    } else {
      "Only the sheets sent. A sheet that's left out stays as it is."
    }
  )
}

// Returns the planner's tab, once they've pressed Preview.
pub fn open_preview(town: Town, pasted: PastedIndex) -> BrowserTab {
  tab = town.planner.open_tab("/proposals/{town.id}")
  tab.click("Paste an index")
  tab.paste(index_field, pasted.text)
  choose_extent(tab, pasted.is_whole_set)
  tab.click("Preview")
  tab
}

// ## The hearing display

pub const projectors = [(1920, 1080), (1280, 720), (1280, 800), (1024, 768), (3840, 2160)]

// Nobody in the room can scroll, and the clicker's keys move through the agenda.
pub fn shows_every_score(tab: BrowserTab, width: Int, height: Int) -> Bool {
  tab.resize(width, height)
  boxes = tab.bounding_boxes(css(".tile, .tile p, .tile small, h1, nav [aria-current]"))
  tab.count(css(".tile p")) == 10
    and boxes.all(it => it.x + it.width <= F64(width) and it.y + it.height <= F64(height))
}
