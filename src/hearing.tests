import test_tabs { css }
import server/scenarios { wait }
import ./account { signed_in }
import ./main { play }
import ./sample_data
import ./town { Town, day }

with scenarios, test_tabs

test "the display steps through one day's agenda, and is sent no staff note" {
  play(() => {
    admin = signed_in("admin")
    admin.send(Server.sample_data.load())
    tab = admin.open_tab("/hearings")
    expect tab.texts(css("h2"))
      == ["Wednesday, March 10, 2027", "Wednesday, March 24, 2027", "Wednesday, April 7, 2027"]
    expect tab.texts(css("ol a")) == [
      "Tannery Yard",
      "Orchard Commons",
      "Corn Exchange Lofts",
      "Ferry Landing",
      "Signal House",
      "Quarry Terraces",
    ]
    tab.click("Open display for Mar 10, 2027")
    expect tab.texts(css("nav button"))
      == ["1. Tannery Yard", "2. Orchard Commons", "3. Corn Exchange Lofts"]
    expect tab.texts(css(".figures dd")) == ["38", "21", "15"] and tab.is_visible("23,600 sq ft")
    expect tab.texts(css(".tile p"))[..6] == [
      "14 of 20", "4 of 8", "10 of 15 Doubtful", "6 of 10 Doubtful", "6 of 9", "– of 6 Unreviewed",
    ]
    expect tab.count(css(".tile.is-firm")) == 5 and tab.count(css(".tile.is-doubtful")) == 3
    expect not tab.received_text().contains("fire lane")

    for (key, name) in [
      ("left", "Tannery Yard"),
      ("right", "Orchard Commons"),
      ("right", "Corn Exchange Lofts"),
      ("right", "Corn Exchange Lofts"),
    ] {
      tab.press(key)
      expect tab.texts(css("h1")) == [name]
    }

    tab.reload()
    expect tab.is_visible("Certified")
  })
}

test "the display follows the board, and is only for the staff to open" {
  play(() => {
    town = Town()
    tab = town.pat.open_tab("/hearings/2027-03-17")
    _ = town.reach_target()
    wait(5s)
    expect tab.texts(css(".figures dd")) == ["40", "0", "55"] and tab.is_visible("Ready to certify")
    tab.visit("/hearings/2027-03-18")
    expect tab.is_visible("There's nothing on the agenda for this day.")
    expect town.ann.send(Server.hearing.agenda(day("2027-03-17"))) fails e and e.kind is :forbidden
  })
}
