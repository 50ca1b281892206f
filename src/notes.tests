import test_server
import test_tabs { BrowserTab, TabStorageArea, css, role }
import server/scenarios { wait }
import ./helpers/browser { sign_in_by_form }
import ./helpers/town { Town }
import ./helpers/users { invited, reviewer, signed_in }
import ./helpers/values { day, mill_yard, sheets }
import ./main { play }
import ./planning
import ./people

with scenarios

test "the staff share a proposal's notes, and its applicant's page never gets one" with test_tabs {
  play(() => {
    town = Town()
    other_id = town.planner.send(Server.planning.open(mill_yard(town.ann_id), sheets()))
    town.planner.send(Server.notes.add(other_id, "About another case."))
    town.planner.send(Server.notes.add(town.id, "Counsel has doubts."))
    anns = town.ann.open_tab("/proposals/{town.id}?tab=notes")
    tab = reviewer(:parks).open_tab("/proposals/{town.id}")
    tab.click("Staff notes 1")
    tab.type("Note for the staff", "The survey looks old.")
    tab.click("Add note")
    expect tab.value("Note for the staff") == ""  // A note that was sent twice couldn't be removed.
    expect tab.texts(css(".notes p")) == ["The survey looks old.", "Counsel has doubts."]
    expect tab.texts(css(".notes b")) == ["parks", "pat"] and tab.is_visible("Staff notes 2")

    wait(5s)
    expect anns.texts(css("[role=tab]")) == ["Scores", "Drawings", "History"]
    expect not anns.received_text().contains("Counsel")
  })
}

test "an applicant can neither read nor write notes, even on their own proposal" {
  play(() => {
    town = Town()
    refusal = "Only the town's staff can do that."
    expect town.ann.send(Server.notes.list(town.id)) fails e and e.message == refusal
    expect town.ann.send(Server.notes.add(town.id, "Hello")) fails e and e.message == refusal
    expect town.planner.send(Server.notes.add("DP-0002", "Too soon")) fails e
      and e.kind is :not_found
  })
}

test "a reviewer's open page is sent no more notes once they've left the staff" with test_tabs {
  play(() => {
    (town, admin, (rae, rae_id)) = (Town(), signed_in("admin"), invited("rae", :reviewer))
    tab = rae.open_tab("/proposals/{town.id}?tab=notes")
    town.planner.send(Server.notes.add(town.id, "The survey looks old."))
    wait(5s)
    expect tab.received_text().contains("The survey")

    admin.send(
      each(Server.people.set_role(rae_id, :applicant), Server.people.set_disabled(rae_id, true))
    )
    town.planner.send(Server.notes.add(town.id, "Counsel has doubts."))
    wait(5s)
    expect not tab.received_text().contains("Counsel")
    expect not tab.is_visible("The survey looks old.")
  })
}

const field = "Note for the staff"

fn notices(tab: BrowserTab) -> Text { tab.texts(css("#notices")).join("") }

test "a half-written note waits in its field while its author looks at the history" with test_tabs {
  play(() => {
    town = Town()
    _ = town.with_proposal("Kiln Court", day("2027-04-07"))
    tab = town.planner.open_tab("/proposals/{town.id}?tab=notes")
    tab.type(field, "Call counsel")
    tab.click("Add note")
    wait(3h)
    tab.type(field, "The soil report is missing")
    tab.click("History")
    tab.click("Staff notes 1")
    expect tab.value(field) == "The soil report is missing" and notices(tab) == ""

    tab.click("Add note")
    expect tab.value(field) == ""
    expect tab.texts(css(".notes p")) == ["The soil report is missing", "Call counsel"]
    expect tab.texts(css(".notes time")) == ["now", "3 hours ago"]
    [later, earlier] =
      town.planner.send(Server.notes.list(town.id)) else panic("there are two notes")
    expect 3h <= later.at - earlier.at < 3h + 1m

    tab.type(field, "Ask Parks")
    tab.click("Board")
    tab.click("Kiln Court")
    tab.click("Staff notes")
    expect tab.value(field) == "" and not tab.screen().contains("Ask Parks")
  })
}

type Section = scores | drawings | history | notes

type Move = write | send | look_at(Section) | edit_details | switch_proposal | colleague_acts

type Moves = List<Move> where it.size <= 10

fn open_section(tab: BrowserTab, section: Section) {
  tab.click(css("[role=tab]:nth-child({Int(section) + 1})"))
}

test "wherever its author goes, a draft is in its own proposal's field, and nowhere else" (
  moves: Moves,
) with test_tabs {
  set_time_limit(3m)
  check_drafts([Move.write] + moves)
}

test "drafts on two proposals outlast each kind of move" with test_tabs {
  set_time_limit(2m)
  check_drafts([
    :write, :look_at(:drawings), :edit_details, :colleague_acts, :switch_proposal, :write,
    :switch_proposal, :send, :switch_proposal,
  ])
}

fn check_drafts(moves: [Move]) {
  play(() => {
    mill = Town()
    cases = [copy mill, mill.with_proposal("Kiln Court", day("2027-04-07"))]
    tab = mill.planner.open_tab("/proposals/{mill.id}?tab=notes")
    var drafts: List<Text> = ["", ""], place = 0
    for i, move in moves {
      match move {
        :write => {
          drafts[place] = "Draft {i}."
          tab.type(field, drafts[place])
        }
        :send => if not drafts[place].is_empty() {
          tab.click("Add note")
          expect tab.texts(css(".notes p"))[0] == drafts[place]
          drafts[place] = ""
        }
        :look_at(section) => open_section(tab, section)
        :edit_details => {
          tab.click("Edit")
          tab.type("Summary", "Edit {i}.")
          tab.click("Save")
        }
        :switch_proposal => {
          place = 1 - place
          tab.click("Board")
          tab.click(cases[place].file().details.name)
        }
        :colleague_acts => {
          cases[place].revise(["C-101"])
          mill.planner.send(Server.notes.add(cases[place].id, "Note {i}."))
          wait(5s)
        }
      }

      open_section(tab, :notes)
      expect tab.value(field) == drafts[place] and notices(tab) == ""
    }
  })
}

test "a draft isn't stored on the device, or left for whoever signs in next" with test_tabs {
  play(() => {
    (town, _) = (Town(), reviewer(:parks))
    tab = town.planner.open_tab("/proposals/{town.id}?tab=notes")
    tab.type(field, "Ask counsel")
    tab.click("History")
    wait(5s)
    for area in TabStorageArea.all {
      expect tab.stored_keys(area).all(key => tab.stored(area, key)?.contains("counsel") != true)
    }

    tab.click("Sign out")
    sign_in_by_form(tab, "parks", "a-password")
    tab.click("Mill Yard")
    tab.click("Staff notes")
    expect tab.value(field) == "" and notices(tab) == ""
  })
}

// ## On the hearing display

const secret = "The applicant has misled us before."

const display = "/hearings/2027-03-17"

const notes_tab = css("[role=tab]:last-child")

fn shows_secret(tab: BrowserTab) -> Bool { tab.screen().contains("misled") }

// The planner comes from the display, so that Back leads to it, and types a note on Mill Yard.
fn type_secret(town: Town) -> BrowserTab {
  tab = town.planner.open_tab(display)
  tab.click("Close the display")
  tab.click("Mill Yard")
  tab.click(notes_tab)
  tab.type(field, secret)
  tab
}

test "a note that fails to send isn't on the display, and still waits in its field" with test_tabs {
  set_time_limit(2m)
  play(() => {
    town = Town()
    tab = type_secret(town)
    tab.set_network(:offline)
    tab.click("Add note")
    goes_back = each(false, true)
    if goes_back {
      for _ in 0..2 { tab.back() }
    } else {
      tab.click("Hearings")
    }

    wait(70s)
    tab.set_network(:ok)
    wait(10s)
    if not goes_back {
      expect tab.has_text(css("body"), "your text may not have been saved")
      tab.click("Open display for Mar 17, 2027")
    }

    expect tab.is_visible("Wrenfield Planning Board") and not shows_secret(tab)
    expect tab.is_visible("Close the display to read a message.")
    wait(2m)
    expect not shows_secret(tab)

    tab.click("Close the display")
    expect tab.has_text(css("body"), "your text may not have been saved")
    tab.click("Mill Yard")
    tab.click("Staff notes")
    expect town.planner.send(Server.notes.list(town.id)) == [] and tab.value(field) == secret
    tab.click("Add note")
    expect tab.texts(css(".notes p")) == [secret]
  })
}

test "the display says that there's a message where the room can see it" with test_tabs {
  set_time_limit(2m)
  play(() => {
    tab = type_secret(Town())
    tab.resize(1280, 720)
    tab.set_network(:offline)
    tab.click("Add note")
    for _ in 0..2 { tab.back() }
    wait(70s)
    tab.set_network(:ok)
    wait(10s)
    expect tab.is_visible("Close the display to read a message.") and not shows_secret(tab)
    expect tab.bounding_boxes(css(".held-notices > *")).all(it => it.y + it.height <= 720.0)
  })
}

type Turn =
  | add_note
  | type_again
  | go_offline
  | lose_replies
  | reconnect
  | pause
  | go_back
  | go_forward
  | to_display
  | to_notes
  | lose_session

type Turns = List<Turn> where it.size <= 10

// A control may be missing while the network is down, or behind the sign-in dialog.
fn can_reach(tab: BrowserTab, target: Str) -> Bool {
  tab.count(css("dialog")) == 0 and tab.is_visible(target)
}

fn follow(tab: BrowserTab, links: [Text]) {
  for link in links {
    if can_reach(tab, role(:link, link)) { tab.click(role(:link, link)) }
  }
}

// The room sees whatever is at the display's address, and the display itself until it has gone.
fn expect_nothing_projected(tab: BrowserTab) {
  is_projected = tab.address().starts_with(display) or tab.count(css(".display")) > 0
  expect not (is_projected and shows_secret(tab))
}

fn check_display(turns: [Turn]) {
  play(() => {
    (max, max_id) = invited("max", :planner)
    town = Town().run_by(max)
    town.planner.send(Server.notes.add(town.id, "Counsel was misled too."))
    tab = type_secret(town)
    var behind = 2, ahead = 0  // The tab's history has at least these.
    for turn in turns + [Turn.reconnect, :to_display, :pause] {
      if turn is :to_display | :to_notes { ahead = 0 }
      match turn {
        :add_note => if can_reach(tab, role(:button, "Add note")) { tab.click("Add note") }
        :type_again => if can_reach(tab, css(".notes textarea")) {
          tab.type(field, "We were misled.")
        }
        :go_offline => tab.set_network(:offline)
        :lose_replies => tab.set_network(:lost_reply(test_server.every_time), optional: true)
        :reconnect => tab.set_network(:ok)
        :pause => for _ in 0..7 {
          wait(10s)
          expect_nothing_projected(tab)
        }
        :go_back => if behind > 0 {
          tab.back()
          (behind, ahead) = (behind - 1, ahead + 1)
        }
        :go_forward => if ahead > 0 {
          tab.forward()
          (behind, ahead) = (behind + 1, ahead - 1)
        }
        :to_display => follow(tab, ["Hearings", "Open display for Mar 17, 2027"])
        :to_notes => {
          follow(tab, ["Close the display", "Board", "Mill Yard"])
          if can_reach(tab, notes_tab) { tab.click(notes_tab) }
        }
        :lose_session => signed_in("admin").send(Server.people.set_disabled(max_id, true))
      }

      expect_nothing_projected(tab)
    }
  })
}

test "whatever happens on the way there, the display shows none of any note" (turns: Turns)
    with test_tabs {
  set_time_limit(3m)
  check_display(turns)
}

test "the display shows no note while it loads, fails, closes or asks for a sign-in"
    with test_tabs {
  set_time_limit(3m)
  check_display(
    each<List<Turn>>(
      [:go_offline, :add_note, :go_back, :go_back, :pause],
      [
        :go_offline, :add_note, :to_display, :pause, :reconnect, :pause, :to_display, :go_offline,
        :to_notes, :pause,
      ],
      [:go_offline, :add_note, :go_back, :go_back, :pause, :reconnect, :pause, :lose_session],
      [:lose_replies, :add_note, :type_again, :go_back, :go_back, :pause],
      [:to_display, :go_back, :go_back, :go_offline, :add_note, :go_forward, :go_forward, :pause],
    )
  )
}
