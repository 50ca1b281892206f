// Steps that someone takes in a browser, and what they read there.
import test_tabs { BrowserTab, css, role }
import ../indexing { PastedIndex }
import ./town { Town }

// Each cited sheet as the scorecard shows it, in the order of the schedule.
pub fn sheet_tags(town: Town) -> List<Text> {
  tab = town.pat.open_tab("/proposals/{town.id}")
  tags = tab.texts(css(".sheet-tag"))
  tab.close()
  tags
}

// `sheet` is a number and a title.
pub fn pick_sheet(tab: BrowserTab, field: Str, sheet: Str) {
  tab.type(field, sheet)
  tab.click(role(:option, sheet))
}

pub const index_field = "The index, with a sheet's number, title and mark on each line"

pub const called_field = "Sheets that were revised without a new mark, if any"

pub fn choose_extent(tab: BrowserTab, is_whole_set: Bool) {
  tab.click(
    if is_whole_set {
      "The whole set. A sheet that's left out is withdrawn."
    } else {
      "Only the sheets sent. A sheet that's left out stays as it is."
    }
  )
}

// Returns Pat's tab, once she has pressed Preview.
pub fn open_preview(town: Town, pasted: PastedIndex) -> BrowserTab {
  tab = town.pat.open_tab("/proposals/{town.id}")
  tab.click("Paste an index")
  tab.paste(index_field, pasted.text)
  choose_extent(tab, pasted.is_whole_set)
  tab.click("Preview")
  tab
}
