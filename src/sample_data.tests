import test_tabs { css }
import server/scenarios
import ./board
import ./case_file
import ./helpers/browser { choose_extent, index_field }
import ./helpers/town { Town }
import ./helpers/users { invited, reviewer, signed_in }
import ./helpers/values { day }
import ./main { play }

with scenarios

test "only an admin loads the samples, and only once" {
  play(() => {
    (admin, (pat, _)) = (signed_in("admin"), invited("pat", :planner))
    expect pat.send(Server.sample_data.load()) fails e and e.message == "Only an admin can do that."
    admin.send(Server.sample_data.load())
    expect admin.send(Server.sample_data.load()) fails e and e.message.contains("empty board")
    stages = pat.send(Server.board.rows()).map(row => pat.send(Server.case_file.get(row.id)).stage)
    expect stages == [:in_doubt, :ready, :certified, :in_doubt, :short, :in_review]
  })
}

test "the samples can't be mixed in with a real proposal" {
  play(() => {
    _ = Town()
    expect signed_in("admin").send(Server.sample_data.load()) fails e
      and e.message.contains("empty board")
  })
}

test "on any day of the week, the samples' histories are past and their hearings are to come" {
  today = day("2027-03-0{each(1..8)}")
  for sample in cases.all(today) {
    expect sample.history.all(entry => entry.at < today.start_of_day())
    expect sample.proposal.details.hearing > today
  }
}

test "every sheet of every sample has a mark" {
  for sample in cases.all(day("2027-03-01")) {
    expect sample.proposal.drawings.sheets.all((_, sheet) => sheet.mark is not none)
  }
}

test "the example in README.md goes as it says" with test_tabs {
  play(() => {
    tab = signed_in("admin").open_tab("/")
    tab.click("Load six sample cases")
    tab.click(css(".row-link", text: "Orchard Commons"))
    expect tab.texts(css(".figures dd")) == ["62", "0", "32"]
    expect tab.is_visible("Target 55") and tab.is_visible("Ready to certify")

    tab.click("Paste an index")
    tab.paste(
      index_field,
      "L-101 Open space plan Rev B\nA-100 Basement plan Rev B\nA-105 Roof plan Rev A",
    )
    choose_extent(tab, false)
    tab.click("Preview")
    expect tab.texts(css(".changes > *"))[..3] == ["Revised", "A-100 rev A → B", "L-101 rev A → B"]
    expect tab.is_visible("This puts 18 firm points in doubt.")
    tab.click("Record it")
    expect tab.texts(css(".is-doubtful h4"))
      == ["Public open space Doubtful", "Bicycle parking Doubtful"]
    expect tab.texts(css(".figures dd")) == ["44", "18", "32"] and tab.is_disabled("Certify")

    tab.click("Board")
    expect tab.texts(css(".second-looks a", showing: "Orchard Commons")) == [
      "Public open space 15 points Orchard Commons, hearing in 9 days June Halloran relied on L-101",
      "Bicycle parking 3 points Orchard Commons, hearing in 9 days Theo Brandt relied on A-100",
    ]

    parks = reviewer(:parks).open_tab("/")
    parks.click(css(".row-link", text: "Orchard Commons"))
    parks.click("Look again: Public open space")
    parks.click("I've checked L-101 rev B")
    parks.click("Save score")
    expect parks.texts(css(".figures dd")) == ["59", "3", "32"]
  })
}
