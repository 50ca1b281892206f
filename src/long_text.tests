// The widest text that people can enter, with nowhere to break it.
import test_tabs { BrowserTab, css }
import server/scenarios
import ./main { play }
import ./town { Town, day }

with scenarios, test_tabs

fn scrolls_sideways(tab: BrowserTab) -> Bool {
  tab.overflows_horizontally(css("html, div:has(> table)"))
}

test "a name of 100 W's leaves every status on the board, and fits its own screen" {
  play(() => {
    town = Town().with_proposal("W".repeat(100), day("2027-04-07"))
    town.amend(it => { it.address = "M".repeat(100) })
    tab = town.pat.open_tab("/")
    tab.resize(1280, 800)
    statuses = tab.bounding_boxes(css(".stage"))
    expect statuses.size == 2 and statuses.all(it => it.x + it.width <= 1280.0)
    expect not scrolls_sideways(tab)
    tab.visit("/proposals/{town.id}")
    expect not scrolls_sideways(tab)
  })
}
