// Someone's own changes never put their screen out of date, though a colleague's still do.
import test_tabs { BrowserTab, css }
import server/scenarios { wait }
import ./helpers/browser { choose_extent, index_field, pick_sheet }
import ./helpers/town { Town, ready_town }
import ./helpers/users { planner }
import ./main { play }

with scenarios, test_tabs

type Action = resubmit | index | edit_details | certify_or_reopen | archive_or_put_back

data Press { action: Action, is_reply_lost: Bool = false }

type Presses = List<Press> where it.size <= 6

// Fills in the action's form, and returns the button that saves it. No score rests on C-101.
fn prepare(tab: BrowserTab, town: Town, action: Action) -> Text {
  file = town.file()
  match action {
    :archive_or_put_back => if file.is_archived { "Put back on the board" } else { "Archive" }
    _ if file.certified is not none => {
      tab.click("Reopen")
      tab.type("Reason, which the applicant can read", "More.")
      "Reopen it"
    }
    :certify_or_reopen => {
      tab.click("Certify")
      "Certify it"
    }
    :resubmit => {
      tab.click("Record resubmission")
      pick_sheet(tab, "Revised sheets", "C-101 Drainage")
      "Record it"
    }
    :index => {
      tab.click("Paste an index")
      tab.paste(index_field, "S-{file.version} Beams Rev A")
      choose_extent(tab, false)
      tab.click("Preview")
      "Record it"
    }
    :edit_details => {
      tab.click("Edit")
      tab.type("Summary", "Edit {file.version}.")
      "Save"
    }
  }
}

fn check_each_is_saved(presses: [Press]) {
  play(() => {
    town = ready_town()
    tab = town.planner.open_tab("/proposals/{town.id}")
    for press in presses {
      (button, lines) = (prepare(tab, town, press.action), town.history().size)
      if press.is_reply_lost { tab.set_network(:lost_reply(1)) }
      tab.click(button)
      wait(if press.is_reply_lost { 10s } else { 1s })
      expect town.history().size == lines + 1
    }
  })
}

test "whatever a planner has done on her screen, her next action works the first time" (
  presses: Presses,
) {
  set_time_limit(2m)
  check_each_is_saved(presses)
}

test "that's so for each pair of actions" {
  set_time_limit(2m)
  check_each_is_saved([Press { action: each(Action.all) }, Press { action: each(Action.all) }])
}

test "and for a reviewer who changes and withdraws one score after another" {
  play(() => {
    town = Town()
    tab = town.reach_target().open_tab("/proposals/{town.id}")
    for (verb, button) in [("Change", "Save score"), ("Withdraw", "Withdraw it")] {
      for criterion in ["Tree cover", "Public open space"] {
        lines = town.history().size
        tab.click("{verb}: {criterion}")
        tab.click(button)
        wait(1s)
        expect town.history().size == lines + 1
      }
    }
  })
}

test "a planner's own resubmission doesn't stop her certifying or archiving" {
  play(() => {
    town = ready_town()
    tab = town.planner.open_tab("/proposals/{town.id}")
    tab.click(prepare(tab, town, :resubmit))
    if each(true, false) {
      tab.click("Certify")
      tab.click("Certify it")
      expect town.file().stage == :certified
    } else {
      tab.click("Archive")
      expect town.file().is_archived
    }
  })
}

test "a colleague's resubmission while she's confirming does stop her" {
  play(() => {
    town = ready_town()
    max = town.run_by(planner("max"))
    tab = town.planner.open_tab("/proposals/{town.id}")
    if each(false, true) { tab.click(prepare(tab, town, :resubmit)) }
    tab.click("Certify")
    max.revise(["C-101"])
    if each(true, false) { wait(5s) }
    tab.click("Certify it")
    expect tab.has_text(css("body"), "has changed since") and town.file().certified is none
  })
}
