import calls { Edit }
import test_tabs { BrowserTab, css }
import server/scenarios { wait }
import ./helpers/browser { projectors, shows_every_score }
import ./helpers/town { Town }
import ./helpers/users { admin_with_samples, reviewer, signed_in }
import ./helpers/values { day }
import ./main { play }
import ./planning { Transmittal }
import ./proposal { Details }
import ./sample_data

with scenarios, test_tabs

test "the display steps through one day's agenda, and is sent no staff note" {
  play(() => {
    admin = signed_in("admin")
    admin.send(Server.sample_data.load())
    tab = admin.open_tab("/hearings")
    expect tab.texts(css("h2"))
      == ["Wednesday, March 10, 2027", "Wednesday, March 24, 2027", "Wednesday, April 7, 2027"]
    expect tab.texts(css("ol a")) == [
      "Tannery Yard",
      "Orchard Commons",
      "Corn Exchange Lofts",
      "Ferry Landing",
      "Signal House",
      "Quarry Terraces",
    ]
    expect tab.texts(css(".stage"))[..3] == ["Points in doubt", "Ready to certify", "Certified"]
    tab.click("Open display for Mar 10, 2027")
    expect tab.texts(css("nav button"))
      == ["1. Tannery Yard", "2. Orchard Commons", "3. Corn Exchange Lofts"]
    expect tab.texts(css(".figures dd")) == ["38", "21", "15"] and tab.is_visible("23,600 sq ft")
    expect tab.texts(css(".tile p"))[..6] == [
      "14 of 20", "4 of 8", "10 of 15 Doubtful", "6 of 10 Doubtful", "6 of 9", "– of 6 Unreviewed",
    ]
    expect tab.count(css(".tile.is-firm")) == 5 and tab.count(css(".tile.is-doubtful")) == 3
    expect not tab.received_text().contains("fire lane")

    for (key, name) in [
      ("left", "Tannery Yard"),
      ("right", "Orchard Commons"),
      ("right", "Corn Exchange Lofts"),
      ("right", "Corn Exchange Lofts"),
    ] {
      tab.press(key)
      expect tab.texts(css("h1")) == [name]
    }

    tab.reload()
    expect tab.is_visible("Certified")
  })
}

test "the display says who is asking for what, and which sheets each score rests on" {
  play(() => {
    tab = admin_with_samples().open_tab("/hearings/2027-03-24")
    expect tab.is_visible("DP-0004 · 1 Wharf Lane · Millrace Partners · Sample")
    expect tab.is_visible("73,500 sq ft")
      and tab.has_text(css(".request"), "30% extra floor area sought")
    expect tab.texts(css(".figures dt")) == ["Firm", "Doubtful", "Unreviewed"]
    expect tab.texts(css(".figures dd")) == ["24", "23", "50"]
    expect tab.texts(css(".tile.is-doubtful h3")) == ["Affordable homes", "Bicycle parking"]
    expect tab.texts(css(".sheet-tag")) == [
      "G-002 rev A",
      "A-102 rev A → C",
      "L-101 rev A",
      "A-100 rev A → B",
      "C-101 rev P1",
      "A-105 rev A",
    ]
  })
}

test "a clicker moves one item at a time, and the agenda's buttons go straight to theirs" {
  play(() => {
    tab = admin_with_samples().open_tab("/hearings/2027-03-10")
    for (key, item) in [
      ("pagedown", "2. Orchard Commons"),
      ("pagedown", "3. Corn Exchange Lofts"),
      ("pageup", "2. Orchard Commons"),
    ] {
      tab.press(key)
      expect tab.texts(css("nav [aria-current=step]")) == [item]
    }

    tab.click("1. Tannery Yard")
    expect tab.texts(css("h1")) == ["Tannery Yard"]
  })
}

test "the display doesn't go back to the first item when the one that's showing is archived" {
  play(() => {
    town = Town()
    heard = town.with_proposal("Kiln Court", day("2027-03-17"))
    _ = town.with_proposal("Rope Walk", day("2027-03-17"))
    tab = town.planner.open_tab("/hearings/2027-03-17")
    tab.press("right")
    heard.archive()
    wait(5s)
    expect tab.texts(css("h1")) == ["Rope Walk"]
  })
}

test "however the agenda changes, the display stays on its item, or else goes on to the next" {
  set_time_limit(2m)
  play(() => {
    (town, hearing) = (Town(), day("2027-04-07"))
    var due: List<Text> = ["Kiln Court", "Rope Walk", "Tide Mill"]
    cases = Map.of(due, name => (name, town.with_proposal(name, hearing)))
    tab = town.planner.open_tab("/hearings/{hearing}")
    var place = each(0..3)
    for _ in 0..place { tab.press("right") }

    // Mill Yard has the lowest case number, so it joins at the top.
    if each<Int?>(none, 0, 1, 2) is some(leaving) {
      case = cases.get(due.remove(leaving)) else panic("it was due")
      if each(true, false) { case.archive() } else { case.move_hearing(day("2027-05-05")) }
      place = if leaving < place { place - 1 } else { min(place, due.size - 1) }
      wait(5s)
      expect tab.texts(css("h1")) == [due[place]]
    }

    town.move_hearing(hearing)
    wait(5s)
    expect tab.texts(css("nav [aria-current=step]")) == ["{place + 2}. {due[place]}"]
  })
}

fn floor_plans(count: Int) -> List<Text> { List.filled_by(count, i => Text("A-{i + 300}")) }

test "a score that cites every floor of a tower leaves the others on the screen" {
  play(() => {
    (town, plans) = (Town(), floor_plans(14))
    town.resubmit(Transmittal { added: plans.map(it => Text("{it} Floor plan")).join("\n") })
    town.score(reviewer(:housing), :affordable_homes, 20, plans)
    expect shows_every_score(town.planner.open_tab("/hearings/2027-03-17"), 1920, 1080)
  })
}

test "the longest names, agenda and lists of sheets fit on any projector" {
  set_time_limit(3m)
  play(() => {
    (name, hearing) = (Text("Waterside ".repeat(10)), day("2027-04-07"))
    (town, plans) = (Town().with_proposal(name, hearing), floor_plans(496))
    for _ in 0..20 { _ = town.with_proposal(name, hearing) }
    was = town.file().details
    _ = town.planner.send(Server.planning.amend(town.id, Edit.of(was, Details {
      ..was,
      address: name,
    })))

    town.resubmit(Transmittal { added: plans.map(it => Text("{it} Floor plan")).join("\n") })
    (housing, parks) = (reviewer(:housing), reviewer(:parks))
    town.score(housing, :affordable_homes, 20, plans)
    town.score(housing, :family_homes, 8, plans[493..])
    town.score(parks, :open_space, 15, plans[..3])
    town.revise(plans[494..].list())

    tab = town.planner.open_tab("/hearings/{hearing}")
    for (width, height) in projectors { expect shows_every_score(tab, width, height) }

    // The sheets that put a score in doubt are shown before the rest.
    expect tab.texts(css(".sheet-tag b")) == ["A-794", "A-795", "A-794", "A-795", "A-300", "A-301"]
    expect tab.texts(css(".tile small")) == ["494 more", "1 more", "1 more"]
  })
}

test "today's hearing is listed first, and one that has passed last" {
  play(() => {
    town = Town()
    _ = town.with_proposal("Kiln Court", day("2027-02-28"))
    _ = town.with_proposal("Rope Walk", day("2027-03-01"))
    expect town.planner.open_tab("/hearings").texts(css("ol a"))
      == ["Rope Walk", "Mill Yard", "Kiln Court"]
  })
}

test "the display follows the board, and is only for the staff to open" {
  play(() => {
    town = Town()
    tab = town.planner.open_tab("/hearings/2027-03-17")
    _ = town.reach_target()
    wait(5s)
    expect tab.texts(css(".figures dd")) == ["40", "0", "55"] and tab.is_visible("Ready to certify")
    tab.visit("/hearings/2027-03-18")
    expect tab.is_visible("There's nothing on the agenda for this day.")
    expect town.ann.send(Server.hearing.agenda(day("2027-03-17"))) fails e and e.kind is :forbidden
  })
}
