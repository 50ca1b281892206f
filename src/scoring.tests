import test_tabs { BrowserTab, css }
import server/scenarios { anonymous, wait }
import ./helpers/browser { pick_sheet }
import ./helpers/town { Town }
import ./helpers/users { invited, reviewer, signed_in }
import ./helpers/values { award, unscored }
import ./main { play }
import ./planning { Transmittal }
import ./people

with scenarios

test "a reviewer gives a score, changes it and withdraws it" {
  play(() => {
    (town, parks) = (Town(), reviewer(:parks))
    town.score(parks, :tree_cover, 6, ["L-101"])
    expect town.points() == [6, 0, 90]
    town.score(parks, :tree_cover, 10, ["L-101", "A-101", "L-101"])
    expect town.points() == [10, 0, 90]
    expect town.seen(:tree_cover).value?.citations.size == 2
    parks.send(Server.scoring.withdraw(town.id, :tree_cover, town.seen(:tree_cover)))
    expect town.points() == [0, 0, 100]
    expect parks.send(Server.scoring.withdraw(town.id, :tree_cover, unscored())) fails e
      and e.message == "There's no score to withdraw."
  })
}

test "nobody outside a department can give or withdraw its scores" {
  play(() => {
    town = Town()
    town.score(reviewer(:parks), :tree_cover, 6, ["L-101"])
    (before, seen) = (town.file(), town.seen(:tree_cover))
    scoring = Server.scoring.score(town.id, :tree_cover, seen, award(10, ["L-101"]))
    for outsider in [reviewer(:housing), town.planner, town.ann, signed_in("admin")] {
      expect outsider.send(scoring) fails e
        and e.message == "Only reviewers in Parks can score that."
      expect outsider.send(Server.scoring.withdraw(town.id, :tree_cover, seen)) fails e
        and e.kind is :forbidden
    }

    expect anonymous().send(scoring) fails e and e.kind is :signed_out
    expect town.file() == before
  })
}

test "a reviewer who moves loses their old criteria, and their scores stand" {
  play(() => {
    (town, (rae, rae_id)) = (Town(), invited("rae", :reviewer, :parks))
    town.score(rae, :tree_cover, 6, ["L-101"])
    signed_in("admin").send(Server.people.set_role(rae_id, :reviewer, :housing))
    expect town.score(rae, :tree_cover, 10, ["L-101"]) fails e and e.kind is :forbidden
    town.score(rae, :family_homes, 4, ["A-201"])
    expect town.points() == [10, 0, 82]
  })
}

test "a score has to be on the schedule, and cite sheets that are in the set" {
  play(() => {
    (town, parks) = (Town(), reviewer(:parks))
    mistakes = [
      (award(7, ["L-101"]), "The schedule has no score of 7 for Tree cover."),
      (award(6, []), "Cite at least one sheet."),
      (award(6, ["L-101", "Z-9"]), "Z-9 isn't in the current drawing set, so nothing was saved."),
    ]
    for (mistake, message) in mistakes {
      expect parks.send(Server.scoring.score(town.id, :tree_cover, unscored(), mistake)) fails e
        and e.message == message
    }

    expect town.points() == [0, 0, 100]
  })
}

test "a colleague's score can't be replaced or withdrawn unread" {
  play(() => {
    (town, parks, (rae, _)) = (Town(), reviewer(:parks), invited("rae", :reviewer, :parks))
    town.score(parks, :tree_cover, 3, ["L-101"])
    outdated = town.seen(:tree_cover)
    town.score(parks, :tree_cover, 6, ["L-101"])
    for seen in [unscored(), outdated] {
      expect rae.send(Server.scoring.score(town.id, :tree_cover, seen, award(10, [
        "L-101",
      ]))) fails e and e.message == changed_meanwhile
      expect rae.send(Server.scoring.withdraw(town.id, :tree_cover, seen)) fails e
        and e.message == changed_meanwhile
    }

    town.score(rae, :tree_cover, 10, ["L-101"])
  })
}

// ## Through the page

fn fill_in_tree_cover(tab: BrowserTab) {
  tab.click("Score: Tree cover")
  tab.click("Grown trees will shade 25% of the site 6 points")
  pick_sheet(tab, "Sheets you relied on", "L-101 Planting")
  tab.type("Finding, which the applicant can read", "Twelve oaks.")
}

test "a reviewer is offered only their own criteria, and the applicant sees the score arrive"
    with test_tabs {
  play(() => {
    town = Town()
    (tab, anns) =
      (reviewer(:parks).open_tab("/proposals/{town.id}"), town.ann.open_tab("/proposals/{town.id}"))
    expect tab.texts(css(".criterion button")) == ["Score", "Score"]
    expect anns.count(css(".criterion button")) == 0
    expect tab.texts(css(".department-scores h3"))[..2] == ["Parks", "Housing"]

    fill_in_tree_cover(tab)
    tab.click("Save score")
    wait(5s)
    expect anns.texts(css(".figures dd")) == ["6", "0", "90"]
    expect anns.is_visible("Grown trees will shade 25% of the site. Twelve oaks.")
    expect anns.is_visible("parks, Mar 1, 2027")

    tab.click("Withdraw: Tree cover")
    tab.click("Withdraw it")
    expect tab.texts(css(".figures dd")) == ["0", "0", "100"]
  })
}

test "a sheet that's revised while the form is open isn't cited until it's been checked"
    with test_tabs {
  play(() => {
    town = Town()
    tab = reviewer(:parks).open_tab("/proposals/{town.id}")
    fill_in_tree_cover(tab)
    town.revise(["L-101"])
    wait(5s)
    pick_sheet(tab, "Sheets you relied on", "A-101 Site plan")
    tab.click("Save score")
    expect tab.has_text(css("dialog"), "L-101 is now at sub 2, so nothing was saved.")
    expect town.points() == [0, 0, 100]

    tab.click("I've checked L-101 sub 2")
    tab.click("Save score")
    expect town.points() == [6, 0, 90] and tab.is_visible("Twelve oaks.")
  })
}

test "a mistyped sheet number is pointed out, and not dropped" with test_tabs {
  play(() => {
    town = Town()
    tab = reviewer(:parks).open_tab("/proposals/{town.id}")
    fill_in_tree_cover(tab)
    tab.type("Sheets you relied on", "a-110")
    tab.click("Save score")
    expect tab.is_visible("A-110 unknown") and town.points() == [0, 0, 100]
    expect tab.is_visible("A-110 isn't in the current drawing set, so nothing was saved.")
  })
}

test "looking again starts from the old score" with test_tabs {
  play(() => {
    (town, parks) = (Town(), reviewer(:parks))
    town.score(parks, :tree_cover, 3, ["A-101", "L-101"])
    town.revise(["L-101"])
    tab = parks.open_tab("/proposals/{town.id}")
    tab.click("Look again: Tree cover")
    tab.click("I've checked L-101 sub 2")
    tab.click("Save score")
    expect town.points() == [3, 0, 90]
    expect tab.texts(css(".sheet-tag")) == ["A-101 sub 1", "L-101 sub 2"]
  })
}

test "changing a score keeps its finding, and points out a sheet that has been withdrawn"
    with test_tabs {
  play(() => {
    town = Town()
    tab = reviewer(:parks).open_tab("/proposals/{town.id}")
    fill_in_tree_cover(tab)
    tab.click("Save score")
    town.resubmit(Transmittal { withdrawn: ["L-101"] })
    wait(5s)
    tab.click("Look again: Tree cover")
    expect tab.value("Finding, which the applicant can read") == "Twelve oaks."
    expect tab.is_visible("L-101 isn't in the current set, so take it off the list.")
  })
}

test "a withdrawal can be called off, and a certified proposal offers a reviewer nothing"
    with test_tabs {
  play(() => {
    town = Town()
    tab = town.reach_target().open_tab("/proposals/{town.id}")
    tab.click("Withdraw: Tree cover")
    tab.click("Cancel")
    expect town.points() == [40, 0, 55] and tab.count(css(".criterion button")) == 4
    town.certify()
    wait(5s)
    expect tab.count(css(".criterion button")) == 0
  })
}

test "an open form doesn't overwrite a colleague's score without saying so" with test_tabs {
  play(() => {
    town = Town()
    tab = reviewer(:parks).open_tab("/proposals/{town.id}")
    fill_in_tree_cover(tab)
    town.score(invited("rae", :reviewer, :parks).0, :tree_cover, 10, ["L-101"])
    wait(5s)
    tab.click("Save score")
    expect tab.has_text(css("dialog"), "has changed since") and town.points() == [10, 0, 90]
    expect tab.has_text(css("dialog"), "rae gave 10 points")
    tab.click("Save score")
    expect town.points() == [6, 0, 90]
  })
}

test "a sheet that's revised before it's picked isn't cited until it's been checked"
    with test_tabs {
  play(() => {
    town = Town()
    tab = reviewer(:parks).open_tab("/proposals/{town.id}")
    tab.click("Score: Tree cover")
    tab.click("Grown trees will shade 25% of the site 6 points")
    town.revise(["L-101"])
    wait(5s)
    pick_sheet(tab, "Sheets you relied on", "L-101 Planting")
    tab.click("Save score")
    expect town.points() == [0, 0, 100]
    expect tab.has_text(css("dialog"), "L-101 is now at sub 2, so nothing was saved.")
    expect tab.is_visible("L-101 has changed since you opened this proposal.")
  })
}

test "a colleague's points aren't saved with the sheets of the score that they replaced"
    with test_tabs {
  play(() => {
    (town, parks) = (Town(), reviewer(:parks))
    town.score(parks, :tree_cover, 3, ["L-101"])
    tab = parks.open_tab("/proposals/{town.id}")
    tab.click("Change: Tree cover")
    tab.type("Finding, which the applicant can read", "Six trees.")
    town.score(invited("rae", :reviewer, :parks).0, :tree_cover, 10, ["A-101"])
    wait(5s)
    tab.click("Save score")
    tab.click("Save score")
    expect town.points() == [3, 0, 90] and tab.texts(css(".sheet-tag")) == ["L-101 sub 1"]
  })
}

test "whatever a colleague does meanwhile, a form saves what its own reviewer left in it"
    with test_tabs {
  set_time_limit(2m)
  play(() => {
    (town, parks, (rae, _)) = (Town(), reviewer(:parks), invited("rae", :reviewer, :parks))
    var own = Award { ..award(3, ["L-101"]), finding: "Six trees." }
    parks.send(Server.scoring.score(town.id, :tree_cover, unscored(), own))
    tab = parks.open_tab("/proposals/{town.id}")
    tab.click("Change: Tree cover")
    if each(false, true) {
      tab.click("Grown trees will shade 25% of the site 6 points")
      own.points = 6
    }

    if each(false, true) {
      pick_sheet(tab, "Sheets you relied on", "C-101 Drainage")
      own.citations.push(Citation { sheet: "C-101", revision: 1 })
    }

    if each(false, true) {
      tab.type("Finding, which the applicant can read", "Nine trees.")
      own.finding = "Nine trees."
    }

    if each(false, true) {
      rae.send(Server.scoring.withdraw(town.id, :tree_cover, town.seen(:tree_cover)))
    } else {
      town.score(rae, :tree_cover, 10, ["A-101"])
    }

    wait(5s)
    tab.click("Save score")
    expect tab.has_text(css("dialog"), "has changed since")
    tab.click("Save score")
    Score { points, citations, finding, .. } =
      town.seen(:tree_cover).value else panic("it was saved")
    expect Award { points, citations, finding } == own
  })
}

// What the architect sends while a reviewer is at work, and the sheet that the reviewer then names.
table Arrival | sheet: Str | transmittals: List<Transmittal> {
  revised     | "L-101"    | [Transmittal { revised: ["L-101"] }]
  sent_again  | "L-101"    | [Transmittal { withdrawn: ["L-101"] }, Transmittal { added: "L-101 Trees" }]
  added       | "L-102"    | [Transmittal { added: "L-102 Trees" }, Transmittal { revised: ["L-102"] }]
  unrelated   | "L-101"    | [Transmittal { revised: ["A-101"] }]
}

test "whenever a drawing reaches an open screen, no score rests on it until it's been checked"
    with test_tabs {
  set_time_limit(2m)
  play(() => {
    (town, arrival, arrives_at) = (Town(), each(Arrival.all), each(0..6))
    tab = reviewer(:parks).open_tab("/proposals/{town.id}")
    for step in 0..6 {
      if step == arrives_at {
        for transmittal in arrival.transmittals { town.resubmit(transmittal) }
        wait(5s)
      }

      match step {
        0 => tab.click("History")
        1 => tab.click("Scores")
        2 => tab.click("Score: Tree cover")
        3 => tab.click("Grown trees will shade 25% of the site 6 points")
        4 => tab.paste("Sheets you relied on", "{arrival.sheet}, C-101")
        else => tab.click("Save score")
      }
    }

    if arrival is not :unrelated {
      expect town.points() == [0, 0, 100]
      tab.click("I've checked {arrival.sheet} sub {town.submission()}")
      tab.click("Save score")
    }

    expect town.points() == [6, 0, 90]
  })
}
