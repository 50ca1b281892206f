import test_tabs { css, open_tab }
import server/scenarios
import ./helpers/town { Town }
import ./helpers/values { day }
import ./main { play }

with scenarios, test_tabs

test "every text that's required is asked for, whatever blank was entered" {
  set_time_limit(2m)
  blank = each("   ", "\u{a0}\u{2003}", "\u{200b}")
  play(() => {
    town = Town()
    _ = town.reach_target()
    town.certify()
    case = "/proposals/{town.with_proposal("Kiln Court", day("2027-04-07")).id}"
    for (screen, opener, field, button, request) in [
      (case, "Edit", "Name", "Save", "Enter something"),
      (case, "Edit", "Site address", "Save", "Enter something"),
      (case, "Staff notes", "Note for the staff", "Add note", "Write something"),
      (
        "/proposals/{town.id}",
        "Reopen",
        "Reason, which the applicant can read",
        "Reopen it",
        "Write something",
      ),
      ("/people", "Invite someone", "Their name", "Invite", "Enter a name"),
      ("/", "Create an account", "Name", "Join", "Enter a name"),
    ] {
      tab = if button == "Join" { open_tab(screen) } else { town.planner.open_tab(screen) }
      tab.click(opener)
      tab.type(field, blank)
      tab.click(button)
      expect tab.attribute(field, "aria-invalid") == "true"
      expect tab.texts(css(".field-error")).any(message => message.starts_with(request))
    }
  })
}
