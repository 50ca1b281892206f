import test_tabs { css }
import server/scenarios { wait }
import ./helpers/town { Town, ready_town }
import ./helpers/users { admin_with_samples, invited, joined, reviewer, signed_in }
import ./helpers/values { day, mill_yard, sheets }
import ./main { play }
import ./planning { Transmittal }
import ./proposal { Details }
import ./roles { Role }
import ./sample_data

with scenarios

test "an applicant's board has only their own proposals" with test_tabs {
  play(() => {
    town = Town()
    expect town.planner.open_tab("/").texts(css(".row-link")) == ["Mill Yard"]
    expect town.ann.open_tab("/").texts(css(".row-link")) == ["Mill Yard"]
    expect joined("bo").open_tab("/").count(css(".row-link")) == 0
  })
}

test "the board adds up the sample cases, and says who needs to look again" with test_tabs {
  play(() => {
    tab = signed_in("admin").open_tab("/")
    tab.click("Load six sample cases")
    expect tab.texts(css(".stats dd")) == ["5", "1", "44", "Mar 10"]
    expect tab.texts(css(".row-link")) == [
      "Tannery Yard",
      "Orchard Commons",
      "Corn Exchange Lofts",
      "Ferry Landing",
      "Signal House",
      "Quarry Terraces",
    ]

    // These are each row's firm, doubtful and unreviewed points, and its target.
    expect tab.texts(css(".count")).chunks(4).map(row => row.join(" "))
      == ["38 21 15 55", "62 0 32 55", "43 0 51 40", "24 23 50 70", "23 0 22 55", "8 0 92 40"]
    expect tab.texts(css(".stage")) == [
      "Points in doubt", "Ready to certify", "Certified", "Points in doubt", "Short of target",
      "In review",
    ]
    expect tab.texts(css(".second-looks h3"))
      == ["Housing", "Parks", "Transportation", "Environment"]
    expect tab.texts(css(".second-looks a > span")) == [
      "Affordable homes 20 points",
      "Public open space 10 points",
      "Tree cover 6 points",
      "Bicycle parking 3 points",
      "Stormwater 5 points",
    ]
    expect tab.texts(css(".second-looks small"))[..2]
      == ["Ferry Landing, hearing in 23 days", "Dev Raman relied on A-102"]
  })
}

test "each figure on the board is under its own heading, and each bar says the same"
    with test_tabs {
  play(() => {
    tab = admin_with_samples().open_tab("/")
    expect tab.texts(css("thead th")) == [
      "Proposal", "Hearing", "Points", "Firm", "Doubtful", "Unreviewed", "Target", "Status",
      "Last activity",
    ]
    expect tab.texts(css("tbody tr"))[3]
      == "Ferry Landing Sample · 1 Wharf Lane Mar 24, 2027 in 23 days 24 23 50 70 Points in doubt Feb 24, 2027 Dev Raman"
    expect tab.attribute(css("tbody tr:nth-child(4) .points-bar"), "aria-label")
      == "24 firm, 23 doubtful and 50 unreviewed points, against a target of 70"
    expect tab.texts(css(".stats dt"))
      == ["Awaiting certification", "Ready to certify", "Doubtful points", "Next hearing"]
    expect tab.texts(css(".stage.success")) == ["Ready to certify"]
    expect tab.texts(css(".stage.danger")) == ["Short of target"]
  })
}

test "a tablet leaves out the column of bars, and no other" with test_tabs {
  set_time_limit(2m)
  play(() => {
    tab = ready_town().planner.open_tab("/")
    headings: List<Text> = [
      "Proposal", "Hearing", "Points", "Firm", "Doubtful", "Unreviewed", "Target", "Status",
      "Last activity",
    ]
    for (width, has_bars) in [(1280, true), (1024, false), (820, false)] {
      tab.resize(width, 800)
      expect tab.texts(css("thead th")) == headings.filter(it => has_bars or it != "Points")
      expect tab.is_visible(css("tbody .points-bar")) == has_bars

      // Each cell is still under its heading.
      expect tab.bounding_boxes(css("tbody tr > *")).map(it => it.x)
        == tab.bounding_boxes(css("thead th")).map(it => it.x)
    }
  })
}

test "every list of proposals links to the one that it names" with test_tabs {
  play(() => {
    tab = admin_with_samples().open_tab("/")
    for (screen, link, name) in [
      ("/", "tbody tr:last-child .row-link", "Quarry Terraces"),
      ("/", ".second-looks .card:first-child a", "Ferry Landing"),
      ("/worklist", "tbody tr:last-child .row-link", "Quarry Terraces"),
      ("/hearings", "ol li:nth-child(3) a", "Corn Exchange Lofts"),
    ] {
      tab.visit(screen)
      tab.click(css(link))
      expect tab.texts(css("h1")) == [name]
    }
  })
}

test "a department's second looks come in the order of their hearings, with each changed sheet"
    with test_tabs {
  play(() => {
    (town, parks) = (Town(), reviewer(:parks))
    sooner = town.with_proposal("Kiln Court", day("2027-03-02"))
    for case in [copy town, copy sooner] {
      case.score(parks, :tree_cover, 6, ["A-101", "A-201", "L-101"])
    }

    town.revise(["A-201"])
    sooner.resubmit(Transmittal { revised: ["A-101"], withdrawn: ["L-101"] })

    tab = parks.open_tab("/")
    expect tab.texts(css(".row-link + small")) == ["DP-0002 · 4 Mill Lane", "DP-0001 · 4 Mill Lane"]
    expect tab.texts(css(".second-looks small")) == [
      "Kiln Court, hearing tomorrow", "parks relied on A-101, L-101",
      "Mill Yard, hearing in 16 days", "parks relied on A-201",
    ]
    tab.click("Worklist")
    expect tab.texts(css("tbody tr")) == [
      "Kiln Court Tree cover Second look A-101, L-101 changed Mar 2, 2027 tomorrow 6",
      "Mill Yard Tree cover Second look A-201 changed Mar 17, 2027 in 16 days 6",
      "Kiln Court Public open space First look Mar 2, 2027 tomorrow 15",
      "Mill Yard Public open space First look Mar 17, 2027 in 16 days 15",
    ]
  })
}

test "each role is offered its own screens, and only an admin the samples" with test_tabs {
  play(() => {
    for (role, heading, screens) in [
      (Role.applicant, "Your proposals", "Board Schedule"),
      (Role.reviewer, "Proposals", "Board Worklist Hearings Schedule"),
      (Role.planner, "Proposals", "Board Worklist Hearings Schedule People"),
      (Role.admin, "Proposals", "Board Worklist Hearings Schedule People"),
    ] {
      tab = invited("new-{role.name}", role).0.open_tab("/")
      expect tab.texts(css("h1")) == [heading] and tab.texts(css("nav a")).join(" ") == screens
      expect tab.is_visible("Load six sample cases") == (role is :admin)
    }
  })
}

test "an open board follows a resubmission, and the second look that settles it" with test_tabs {
  play(() => {
    town = Town()
    (parks, tab) = (town.reach_target(), town.ann.open_tab("/"))
    town.revise(["L-101"])
    wait(5s)
    expect tab.texts(css(".count")) == ["30", "10", "55", "40"]
    expect tab.texts(css(".second-looks h3")) == ["Parks"]
    town.score(parks, :tree_cover, 6, ["L-101"])
    wait(5s)
    expect tab.texts(css(".count")) == ["36", "0", "55", "40"]
    expect tab.is_visible("Nobody. No score is waiting for a second look.")
  })
}

test "spare doubtful points hold a proposal back, and a doubtful zero only asks for a look"
    with test_tabs {
  play(() => {
    (town, (points, ready_count)) = (Town(), each((5, "0"), (0, "1")))
    _ = town.reach_target()
    town.score(reviewer(:environment), :stormwater, points, ["C-101"])
    town.revise(["C-101"])
    tab = town.planner.open_tab("/")
    expect tab.texts(css(".stats dd"))[1] == ready_count
    expect tab.texts(css(".second-looks a > span")) == ["Stormwater {points} points"]
  })
}

test "a proposal isn't called short while a second look at a zero could get it there"
    with test_tabs {
  play(() => {
    (town, housing, parks) = (Town(), reviewer(:housing), reviewer(:parks))
    town.score(housing, :affordable_homes, 0, ["A-201"])
    town.score(housing, :family_homes, 0, ["A-101"])
    town.score(parks, :open_space, 0, ["A-101"])
    town.score(parks, :tree_cover, 0, ["A-101"])
    town.score(reviewer(:environment), :stormwater, 0, ["C-101"])
    tab = town.ann.open_tab("/")
    expect tab.texts(css(".count")) == ["0", "0", "38", "40"]
    expect tab.texts(css(".stage")) == ["Short of target"]

    town.revise(["A-201"])
    wait(5s)
    expect tab.texts(css(".stage")) == ["In review"]
    town.score(housing, :affordable_homes, 0, ["A-201"])
    wait(5s)
    expect tab.texts(css(".stage")) == ["Short of target"]
  })
}

test "a hearing that has passed is flagged, and isn't taken for the next" with test_tabs {
  play(() => {
    town = Town()
    _ = town.planner.send(
      Server.planning.open(
        Details { ..mill_yard(town.ann_id), hearing: day("2027-03-01") },
        sheets(),
      )
    )
    tab = town.planner.open_tab("/")
    expect tab.texts(css(".hearing-date small")) == ["today", "in 16 days"]
    expect tab.count(css(".hearing-date .danger")) == 0
      and tab.texts(css(".stats dd"))[3] == "Mar 1"
    tab.hide()
    wait(16h)
    tab.show()
    expect tab.texts(css(".hearing-date .danger")) == ["yesterday"]
    expect tab.texts(css(".stats dd"))[3] == "Mar 17"
  })
}

test "a hearing that has passed isn't flagged once its proposal is certified" with test_tabs {
  play(() => {
    heard = Town().with_proposal("Kiln Court", day("2027-02-26"))
    tab = heard.planner.open_tab("/")
    expect tab.texts(css(".hearing-date .danger")) == ["3 days ago"]
    _ = heard.reach_target()
    heard.certify()
    wait(5s)
    expect tab.is_visible("3 days ago") and tab.count(css(".hearing-date .danger")) == 0
  })
}

test "the worklist opens at a reviewer's department, and leaves out what's certified"
    with test_tabs {
  play(() => {
    tab = reviewer(:transportation).open_tab("/worklist")
    expect tab.is_visible("This department is up to date.")
    signed_in("admin").send(Server.sample_data.load())
    wait(5s)
    expect tab.texts(css("[role=tab] .badge")) == ["3", "5", "7", "7", "7"]
    expect tab.texts(css(".row-link")) == [
      "Ferry Landing", "Tannery Yard", "Orchard Commons", "Ferry Landing", "Signal House",
      "Quarry Terraces", "Quarry Terraces",
    ]
    expect tab.texts(css("tbody tr > :nth-child(3)"))[..2]
      == ["Second look A-100 changed", "First look"]
    expect tab.texts(css("tbody tr > :last-child")) == ["3", "6", "9", "9", "6", "9", "6"]
    tab.click("Housing 3")
    expect tab.texts(css("tbody tr > :nth-child(2)"))
      == ["Affordable homes", "Family-sized homes", "Affordable homes"]
  })
}

test "anyone who has joined can read the points schedule" with test_tabs {
  play(() => {
    tab = joined("bo").open_tab("/")
    tab.click("Schedule")
    expect tab.texts(css(".stats dd")) == ["40 points", "55 points", "70 points"]
    expect tab.texts(css(".stats dt"))
      == ["For 10% more floor area", "For 20% more floor area", "For 30% more floor area"]
    expect tab.texts(css(".steps dt"))[..4] == ["20", "14", "8", "0"]
    expect tab.texts(css(".steps dd"))[0] == "25% of homes are affordable"
  })
}
