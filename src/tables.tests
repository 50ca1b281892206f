// Searching and paging through the tables.
import test_tabs { BrowserTab, css }
import server/scenarios { wait }
import ../share/schedule { Department }
import ./helpers/town { Town }
import ./helpers/users { admin_with_samples, invited, reviewer }
import ./helpers/values { day }
import ./main { play }
import ./people

with scenarios, test_tabs

const search_box = "input[type=search]"

// Mill Yard comes first.
fn with_proposals(count: Int) -> List<Town> {
  town = Town()
  List.filled_by(count, i => if i == 0 {
    copy town
  } else {
    town.with_proposal("Plot {i}", day("2027-04-07"))
  })
}

test "a search can still be cleared after the board has shrunk to five" {
  play(() => {
    cases = with_proposals(6)
    tab = cases[0].planner.open_tab("/")
    tab.type(css(search_box), "Mill Yard")
    cases[5].archive()
    wait(5s)
    tab.type(css(search_box), "")
    wait(1s)
    expect tab.count(css(".row-link")) == 5
  })
}

test "a department's worklist opens at its second looks, whatever page the last was on" {
  play(() => {
    town = with_proposals(13).remove(0)
    town.score(reviewer(:parks), :tree_cover, 6, ["L-101"])
    town.revise(["L-101"])
    tab = town.planner.open_tab("/worklist")
    tab.click("Next page")
    tab.click("Parks 26")
    expect tab.is_visible("Second look")
  })
}

test "as the board shrinks, a row is only ever hidden by a control that's on the screen" {
  set_time_limit(2m)
  play(() => {
    var cases = with_proposals(12)
    tab = cases[0].planner.open_tab("/")
    tab.type("Rows per page", "10")
    (search, turns_page) = each(("Mill Yard", false), ("Plot", true), ("", true), ("", false))
    tab.type(css(search_box), search)
    wait(1s)
    if turns_page { tab.click("Next page") }
    while cases.size > 1 {
      cases.remove(1).archive()
      wait(5s)
      is_searching = tab.count(css(search_box)) == 1 and tab.value(css(search_box)) != ""
      expect tab.count(css(".row-link")) == cases.size
        or is_searching
        or tab.is_visible("Next page")
    }
  })
}

// Returns the first cell of each row that's found.
fn found(tab: BrowserTab, search: Str) -> List<Text> {
  tab.type(css(search_box), search)
  wait(1s)
  tab.texts(css("tbody tr > :first-child"))
}

test "searching the board for a status finds the proposals that show it" {
  play(() => {
    tab = admin_with_samples().open_tab("/")
    expect found(tab, "Ready to certify") == ["Orchard Commons Sample · 240 Pippin Road"]
  })
}

test "each row of the board and of the people is found by the words in any of its text cells" {
  set_time_limit(2m)
  play(() => {
    admin = admin_with_samples()
    for i, department in Department.all { _ = invited("staff-{i}", :reviewer, department) }
    admin.send(Server.people.invite("Pat", "pat@example.com", :planner))
    admin.send(Server.people.set_disabled(invited("ann").1, true))

    (screen, columns) = each<(Str, List<Int>)>(("/", [1, 8, 9]), ("/people", [1, 2, 3]))
    tab = admin.open_tab(screen)
    rows = found(tab, "")
    cells = columns.map(column => tab.texts(css("tbody tr > :nth-child({column})")))
    expect rows.size >= 6
    for texts in cells {
      for i, text in texts { expect found(tab, text.replace("·", "")).has(rows[i]) }
    }
  })
}
