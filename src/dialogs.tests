// The forms that open over a screen.
import test_tabs { css }
import server/scenarios
import ./helpers/browser { index_field }
import ./helpers/town { Town }
import ./helpers/values { day }
import ./main { play }

with scenarios, test_tabs

test "a click beside a form doesn't throw away what's been typed in it, and Escape closes it" {
  set_time_limit(2m)
  play(() => {
    town = Town()
    parks = town.reach_target()
    town.certify()
    case = "/proposals/{town.with_proposal("Kiln Court", day("2027-04-07")).id}"
    for (person, screen, button, field) in [
      (parks, case, "Score: Tree cover", "Finding, which the applicant can read"),
      (town.planner, case, "Record resubmission", "New sheets, one to a line"),
      (town.planner, case, "Paste an index", index_field),
      (town.planner, "/proposals/{town.id}", "Reopen", "Reason, which the applicant can read"),
      (town.planner, "/people", "Invite someone", "Their name"),
    ] {
      tab = person.open_tab(screen)
      tab.click(button)
      tab.type(field, "Half of a thought")
      tab.point_at(css("dialog"), -30.0, 20.0)
      tab.pointer_down()
      tab.pointer_up()
      expect tab.count(css("dialog")) == 1 and tab.value(field) == "Half of a thought"
      tab.press("escape")
      expect tab.count(css("dialog")) == 0
    }
  })
}
