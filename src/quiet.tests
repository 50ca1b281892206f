// The board's "Last activity" column. A session lasts 30 days, so people sign in again after that.
import test_tabs { BrowserTab, css, open_blank_tab }
import time
import server/scenarios { TestClient, checkpoint, move_clock, wait }
import ./helpers/browser { open_preview, sign_in_by_form }
import ./helpers/stores { before_last_activity, play_saved }
import ./helpers/town { Town }
import ./helpers/users { admin_with_samples, invited, planner, signed_in }
import ./helpers/values { day, only_sent, sheets }
import ./main { play }
import ./notes

with scenarios, test_tabs

// `clock` is in UTC.
fn set_date(date: Str, clock: Str = "10:00:00") {
  moment = time.parse("{date}T{clock}Z") else panic("that isn't a time")
  move_clock(Duration.from_ms(moment.ms() - checkpoint().at))
}

// Pat opens Mill Yard on January 4. Max is a planner too, and June reviews for Parks.
fn january_town() -> Town {
  set_date("2027-01-04")
  _ = (planner("max"), invited("june", :reviewer, :parks))
  Town(sheets(:mixed))
}

fn june_scores(town: Town) {
  set_date("2027-01-20")
  town.score(signed_in("june"), :tree_cover, 6, ["L-101"])
}

fn column(tab: BrowserTab) -> List<Text> { tab.texts(css("tbody tr > :last-child")) }

fn column_for(name: Str, screen: Str = "/") -> List<Text> {
  tab = signed_in(name).open_tab(screen)
  cells = column(tab)
  tab.close()
  cells
}

test "a proposal goes quiet on the 14th day, on a board that's left open, and keeps its status" {
  play(() => {
    town = january_town()
    set_date("2027-01-17", "23:50:00")
    tab = town.planner.open_tab("/")
    expect column(tab) == ["Jan 4, 2027 pat"] and tab.texts(css(".stage")) == ["In review"]
    wait(15m)
    expect column(tab) == ["Jan 4, 2027 Quiet pat"] and tab.texts(css(".stage")) == ["In review"]
  })
}

test "a score shows on the boards that are open, and ends the quiet" {
  play(() => {
    town = january_town()
    set_date("2027-01-20", "09:59:00")
    tabs = [town.planner.open_tab("/"), town.ann.open_tab("/")]
    for tab in tabs { expect column(tab) == ["Jan 4, 2027 Quiet pat"] }
    june_scores(town)
    wait(5s)
    for tab in tabs { expect column(tab) == ["Jan 20, 2027 june"] }
  })
}

test "a note is activity for the staff alone, and an index that changes a title is for everyone" {
  play(() => {
    town = january_town()
    june_scores(town)
    set_date("2027-02-10")
    (pats, junes, anns) = (
      signed_in("pat").open_tab("/"),
      signed_in("june").open_tab("/"),
      signed_in("ann").open_tab("/"),
    )
    signed_in("max").send(Server.notes.add(town.id, "Has anyone heard from Ann?"))
    wait(5s)
    expect column(pats) == ["Feb 10, 2027 max"] and column(junes) == ["Feb 10, 2027 max"]
    anns.reload()
    expect column(anns) == ["Jan 20, 2027 Quiet june"]

    set_date("2027-02-11")
    town.run_by(signed_in("pat")).retitle("A-101 Site and roof plan Rev B")
    wait(5s)
    for tab in [pats, junes, anns] { expect column(tab) == ["Feb 11, 2027 pat"] }
  })
}

test "reading, previewing, saving no change and being refused leave a proposal quiet" {
  play(() => {
    opened = january_town()
    june_scores(opened)
    set_date("2027-02-10")
    town = opened.run_by(signed_in("pat"))
    tab = open_preview(town, only_sent("A-101 Site plan Rev C"))
    tab.click("Cancel")
    tab.click("History")
    tab.click("Edit")
    tab.click("Save")
    expect town.score(signed_in("june"), :affordable_homes, 20, ["A-201"]) fails e
      and e.kind is :forbidden
    tab.click("Board")
    expect column(tab) == ["Jan 20, 2027 Quiet june"]
  })
}

test "a certified or archived proposal is never quiet, and putting one back is activity" {
  play(() => {
    town = january_town()
    other = town.with_proposal("Kiln Court", day("2027-04-07"))
    _ = town.reach_target()
    set_date("2027-01-20")
    town.certify()
    other.run_by(signed_in("max")).archive()

    set_date("2027-03-01")
    expect column_for("pat") == ["Jan 20, 2027 pat"]
    expect column_for("pat", "/archive") == ["Jan 20, 2027 max"]
    tab = signed_in("pat").open_tab("/proposals/{other.id}")
    tab.click("Put back on the board")
    expect column_for("pat") == ["Jan 20, 2027 pat", "Mar 1, 2027 pat"]
  })
}

test "the column sorts both ways by the exact time, and a board still opens by hearing" {
  play(() => {
    set_date("2026-12-30")
    town = Town()

    // Neither the hearings, the names nor the case numbers are in the order of their activity.
    afternoon = town.with_proposal("Kiln Court", day("2027-02-03"))
    morning = town.with_proposal("Rope Walk", day("2027-04-07"))
    for (case, clock) in [(morning, "09:00:00"), (afternoon, "15:00:00")] {
      set_date("2027-01-05", clock)
      case.revise(["A-101"])
    }

    tab = town.planner.open_tab("/")
    tab.click("Last activity")
    expect tab.texts(css(".row-link")) == ["Mill Yard", "Rope Walk", "Kiln Court"]
    expect column(tab) == ["Dec 30, 2026 pat", "Jan 5, 2027 pat", "Jan 5, 2027 pat"]
    tab.click("Last activity")
    expect tab.texts(css(".row-link")) == ["Kiln Court", "Rope Walk", "Mill Yard"]
    tab.reload()
    expect tab.texts(css(".row-link")) == ["Kiln Court", "Mill Yard", "Rope Walk"]
  })
}

test "a proposal that was saved before the column shows its last resubmission" {
  play_saved(before_last_activity, "DP-0001", town => {
    expect column(town.planner.open_tab("/")) == ["Jan 7, 2027 Quiet Max"]
  })
}

test "the samples get their last activity from their histories and notes, and can be searched" {
  play(() => {
    admin = admin_with_samples()
    set_date("2027-03-04")
    tab = admin.open_tab("/")
    expect column(tab) == [
      "Feb 24, 2027 June Halloran", "Feb 18, 2027 Quiet Amara Sesay", "Feb 9, 2027 Marta Okafor",
      "Feb 24, 2027 Dev Raman", "Feb 25, 2027 Marta Okafor", "Feb 27, 2027 Dev Raman",
    ]
    tab.type(css("input[type=search]"), "quiet")
    wait(1s)
    expect tab.texts(css(".row-link")) == ["Orchard Commons"]
  })
}

test "both the day and the 14 days go by the viewer's calendar" {
  // Mill Yard is opened at 10:00 UTC on January 4, which is already the 5th in Kiritimati and still
  // the 3rd in Pago Pago.
  (zone, date, clock, shown) = each(
    ("Pacific/Kiritimati", "2027-01-18", "09:50:00", "Jan 5, 2027 pat"),
    ("Pacific/Kiritimati", "2027-01-18", "10:00:00", "Jan 5, 2027 Quiet pat"),
    ("Pacific/Pago_Pago", "2027-01-17", "10:50:00", "Jan 3, 2027 pat"),
    ("Pacific/Pago_Pago", "2027-01-17", "11:00:00", "Jan 3, 2027 Quiet pat"),
  )
  play(() => {
    _ = january_town()
    set_date(date, clock)
    tab = open_blank_tab()
    tab.set_time_zone(zone)
    tab.visit("/")
    sign_in_by_form(tab, "pat", "a-password")
    expect column(tab) == [shown]
  })
}
