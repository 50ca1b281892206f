import calls { Edit }
import test_tabs { css }
import server/scenarios { wait }
import ./helpers/town { Town }
import ./helpers/users { invited, planner, reviewer, signed_in }
import ./helpers/values { day, mill_yard }
import ./history
import ./main { play }
import ./notes
import ./planning
import ./proposal { Details }
import ./scoring
import ./board

with scenarios

test "one point short isn't enough, and the target itself is, even with criteria unreviewed" {
  play(() => {
    (town, housing, parks) = (Town(), reviewer(:housing), reviewer(:parks))
    town.score(housing, :affordable_homes, 14, ["A-201"])
    town.score(parks, :open_space, 15, ["A-101"])
    town.score(parks, :tree_cover, 10, ["L-101"])
    expect town.certify() fails e
      and e.message == "This can't be certified. It needs 1 more firm point."

    town.score(housing, :affordable_homes, 20, ["A-201"])
    town.score(parks, :open_space, 10, ["A-101"])
    expect town.points() == [40, 0, 55]
    town.certify()
    expect town.file().certified?.planner == "pat"
    expect town.certify() fails e and e.message == "This proposal is already certified."
  })
}

test "doubtful points stop certification even if they aren't needed, but a doubtful zero doesn't" {
  play(() => {
    (town, environment) = (Town(), reviewer(:environment))
    _ = town.reach_target()
    town.score(environment, :stormwater, 5, ["C-101"])
    town.revise(["C-101"])
    expect town.certify() fails e and e.message.ends_with("but 5 points are still doubtful.")

    town.score(environment, :stormwater, 0, ["C-101"])
    town.revise(["C-101"])
    town.certify()
  })
}

test "only a planner certifies or reopens, and only what they've seen" {
  play(() => {
    town = Town()
    parks = town.reach_target()
    outdated = town.version()
    town.revise(["C-101"])
    expect town.planner.send(Server.certifying.certify(town.id, outdated)) fails e
      and e.message == changed_meanwhile
    others = [copy town.ann, parks]
    for other in others {
      expect other.send(Server.certifying.certify(town.id, town.version())) fails e
        and e.kind is :forbidden
    }

    town.certify()
    expect town.planner.send(Server.certifying.reopen(town.id, outdated, "Why")) fails e
      and e.message == changed_meanwhile
    for other in others {
      expect other.send(Server.certifying.reopen(town.id, town.version(), "Why")) fails e
        and e.kind is :forbidden
    }
  })
}

test "a certified proposal is locked until it's reopened, though its hearing can move" {
  play(() => {
    town = Town()
    parks = town.reach_target()
    town.certify()
    locked = "This proposal is certified, so a planner has to reopen it first."
    expect town.score(parks, :tree_cover, 3, ["L-101"]) fails e and e.message == locked
    expect parks.send(Server.scoring.withdraw(town.id, :tree_cover, town.seen(:tree_cover))) fails e
      and e.message == locked
    expect town.revise(["C-101"]) fails e and e.message == locked
    was = town.file().details
    for now in [
      Details { ..was, bonus: :large },
      Details { ..was, floor_area: 90_000 },
      Details { ..was, address: "Elsewhere" },
      Details { ..was, name: "Mill Court" },
      Details { ..was, summary: "" },
      Details { ..was, applicant_id: invited("bo").1 },
      Details { ..was, name: "Mill Court", hearing: day("2027-05-05") },
    ] {
      expect town.planner.send(Server.planning.amend(town.id, Edit.of(was, now))) fails e
        and e.message == locked
    }

    _ = town.planner.send(Server.planning.amend(town.id, Edit.of(was, Details {
      ..was,
      hearing: day("2027-05-05"),
    })))

    town.reopen()
    expect town.ann.send(Server.history.lines(town.id))[0].detail == "New drawings came."
    expect town.reopen() fails e and e.message == "This proposal is already open."
    town.revise(["L-101"])
    expect town.points() == [30, 10, 55]
  })
}

test "any planner can give a certified proposal a note, archive it, put it back and reopen it" {
  play(() => {
    var town = Town()
    _ = town.reach_target()
    town.certify()
    town = town.run_by(planner("max"))
    town.planner.send(Server.notes.add(town.id, "Tell the clerk."))
    town.archive()
    town.planner.send(Server.planning.set_archived(town.id, town.version(), false))
    expect town.planner.send(Server.board.rows()).map(it => it.stage) == [:certified]
    town.reopen()
  })
}

test "a hearing date that has passed stops neither scoring nor certification" {
  play(() => {
    var town = Town()
    was = town.file().details
    _ = town.planner.send(Server.planning.amend(town.id, Edit.of(was, Details {
      ..was,
      hearing: day("2027-03-02"),
    })))

    wait(72h)
    town = town.run_by(signed_in("pat"))
    _ = town.reach_target()
    town.certify()
  })
}

// ## Through the page

test "Certify is offered once the target is reached, and the history shows what followed"
    with test_tabs {
  play(() => {
    town = Town()
    tab = town.planner.open_tab("/proposals/{town.id}")
    expect tab.is_disabled("Certify")
    _ = town.reach_target()
    tab.reload()
    tab.click("Certify")
    tab.click("Certify it")
    anns = town.ann.open_tab("/proposals/{town.id}")
    expect anns.is_visible("pat certified it on Mar 1, 2027, for 5,000 sq ft of extra floor area.")
    expect not anns.is_visible("Reopen") and not tab.is_visible("Record resubmission")

    tab.click("Reopen")
    tab.type("Reason, which the applicant can read", "The roof has changed.")
    tab.click("Reopen it")
    tab.click("History")
    expect tab.texts(css(".history p"))[..2] == [
      "pat reopened the proposal",
      "pat certified the proposal, with 40 points against a target of 40",
    ]
    expect tab.is_visible("The roof has changed.") and tab.is_enabled("Certify")
  })
}

test "Certify waits for spare points that are in doubt, and a planner can think better of it"
    with test_tabs {
  play(() => {
    (town, environment) = (Town(), reviewer(:environment))
    _ = town.reach_target()
    town.score(environment, :stormwater, 5, ["C-101"])
    town.revise(["C-101"])
    tab = town.planner.open_tab("/proposals/{town.id}")
    expect tab.is_disabled("Certify")
    expect tab.is_visible("Its firm points reach the target, but 5 points are still doubtful.")

    town.score(environment, :stormwater, 5, ["C-101"])

    // A change that arrived by itself would stop the next press, with or without Cancel.
    tab.reload()
    expect tab.is_visible("Its firm points reach the target, and none are doubtful.")
    tab.click("Certify")
    expect tab.has_text(css("dialog"), "It has 45 firm points against a target of 40.")
    tab.click("Cancel")
    expect town.file().certified is none
  })
}

test "a doubtful zero is “Not rescored” while the proposal is certified, and doubtful again after"
    with test_tabs {
  play(() => {
    (town, parks, design, _) = (Town(), reviewer(:parks), reviewer(:design), invited("bo"))
    town.score(reviewer(:housing), :affordable_homes, 20, ["A-101"])
    town.score(parks, :open_space, 15, ["A-101"])
    town.score(parks, :tree_cover, 10, ["A-101"])
    town.score(design, :heritage, 0, ["A-201"])
    town.revise(["A-201"])
    town.certify()
    scorecard = town.ann.open_tab("/proposals/{town.id}")
    display = town.planner.open_tab("/hearings/2027-03-17")
    worklist = design.open_tab("/worklist")
    (badge, tile) = (css(".criterion.is-doubtful h4"), css(".tile.is-doubtful p"))
    expect scorecard.texts(badge) == ["Heritage Not rescored"]
    expect display.texts(tile) == ["0 of 7 Not rescored"]
    expect worklist.is_visible("This department is up to date.")

    tab = town.planner.open_tab("/proposals/{town.id}")
    for (field, text) in [
      ("Name", "Mill Court"),
      ("Summary", "None."),
      ("Applicant", "bo@example.com (bo)"),
    ] {
      tab.click("Edit")
      tab.type(field, text)
      tab.click("Save")
      expect tab.is_visible("This proposal is certified, so a planner has to reopen it first.")
      tab.click("Cancel")
    }

    tab.click("Edit")
    tab.type("Hearing date", "2027-04-07")
    tab.click("Save")
    expect town.file().details == Details { ..mill_yard(town.ann_id), hearing: day("2027-04-07") }

    town.reopen()
    wait(5s)
    display.visit("/hearings/2027-04-07")
    expect scorecard.texts(badge) == ["Heritage Doubtful"]
    expect display.texts(tile) == ["0 of 7 Doubtful"]
    expect worklist.has_text(css("tbody tr", showing: "Heritage"), "Second look")
    town.amend(it => { it.name = "Mill Court" })
    expect town.file().details.name == "Mill Court"
  })
}

test "a score that changes while a planner is confirming isn't certified unseen" with test_tabs {
  play(() => {
    town = Town()
    parks = town.reach_target()
    tab = town.planner.open_tab("/proposals/{town.id}")
    tab.click("Certify")
    town.score(parks, :open_space, 15, ["A-101"])
    wait(5s)
    tab.click("Certify it")
    expect tab.has_text(css("body"), "has changed since") and town.file().certified is none
  })
}

test "the certificate and each line of the history have their own dates" with test_tabs {
  play(() => {
    var town = Town()
    _ = town.reach_target()
    wait(48h)
    town = town.run_by(signed_in("pat"))
    town.certify()
    tab = town.planner.open_tab("/proposals/{town.id}?tab=history")
    expect tab.has_text(css(".verdict"), "pat certified it on Mar 3, 2027")
    expect tab.texts(css(".history time")).map(it => Text(it.cut(',').0))
      == ["Mar 3", "Mar 1", "Mar 1", "Mar 1", "Mar 1"]
  })
}

test "a resubmission that overtakes a certification stops it" with test_tabs {
  play(() => {
    town = Town()
    _ = town.reach_target()
    tab = town.planner.open_tab("/proposals/{town.id}")
    tab.click("Certify")
    tab.set_network(:late_request(2s))
    tab.click("Certify it")
    town.revise(["L-101"])
    wait(10s)
    expect tab.has_text(css("body"), "This can't be certified. It needs 10 more firm points")
    expect town.file().certified is none and tab.is_disabled("Certify")
  })
}
