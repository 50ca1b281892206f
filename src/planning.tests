import test_tabs { BrowserTab, css }
import server/scenarios { anonymous }
import ./account { UserName }
import ./board
import ./case_file
import ./hearing
import ./helpers/town { Town }
import ./helpers/users { invited, joined, reviewer, signed_in }
import ./helpers/values { day, mill_yard, sheets }
import ./history
import ./main { play }
import ./people

with scenarios

test "only a planner opens a proposal, and only for an applicant" {
  play(() => {
    Town { planner: pat, ann, ann_id, id } = Town()
    (rae, rae_id) = invited("rae", :reviewer)
    opening = Server.planning.open(mill_yard(ann_id), sheets())
    expect ann.send(opening) fails e and e.message == "Only a planner can do that."
    expect rae.send(opening) fails e and e.message == "Only a planner can do that."
    expect anonymous().send(opening) fails e and e.kind is :signed_out
    for wrong_id in [rae_id, "nobody"] {
      expect pat.send(Server.planning.open(mill_yard(wrong_id), sheets())) fails e
        and e.message == "Choose an applicant from the list."
    }

    expect id == "DP-0001" and pat.send(opening) == "DP-0002"
  })
}

test "a proposal starts with its sheets, in order and at their first revision" {
  play(() => {
    town = Town()
    expect town.file().sheets.map(it => "{it.number} {it.revision}")
      == ["A-101 1", "A-201 1", "C-101 1", "L-101 1"]
    expect town.planner.send(Server.planning.open(mill_yard(town.ann_id), " \n")) fails e
      and e.message == "List at least one sheet."
  })
}

test "an index with row numbers is refused wherever it's pasted, but sheets can be 1, 2 and 3" {
  play(() => {
    var town = Town()
    (details, numbered) = (mill_yard(town.ann_id), "A-100 Site\n2. a-101 Plan")
    refusal = "Line 2 begins with a row number. Leave out the row numbers."
    expect town.planner.send(Server.planning.open(details, numbered)) fails e
      and (e.message, e.field) == (refusal, "sheets")
    expect town.planner.send(Server.board.rows()).size == 1

    expect town.resubmit(Transmittal { added: numbered }) fails e
      and (e.message, e.field) == (refusal, "added")
    expect town.submission() == 1

    town.id = town.planner.send(Server.planning.open(details, "1 Cover\n2 Site plan\n3 2nd floor"))
    expect town.file().sheets.map(it => it.number) == ["1", "2", "3"]
  })
}

test "a proposal that's given to another applicant is hidden from the first" {
  play(() => {
    (Town { planner: pat, ann, ann_id, id }, (bo, bo_id)) = (Town(), invited("bo"))
    expect bo.send(Server.case_file.get(id)) fails e and e.kind is :not_found
    handing_over = Server.planning.amend(id, Edit.of(mill_yard(ann_id), mill_yard(bo_id)))
    for other in [copy ann, copy bo, invited("rae", :reviewer).0] {
      expect other.send(handing_over) fails e and e.message == "Only a planner can do that."
    }

    _ = pat.send(handing_over)
    expect bo.send(Server.case_file.get(id)).applicant == "bo"
    expect ann.send(Server.case_file.get(id)) fails e and e.kind is :not_found
  })
}

test "a proposal can't be handed to someone on the staff, or to nobody" {
  play(() => {
    (town, (_, rae_id)) = (Town(), invited("rae", :reviewer))
    for wrong_id in [rae_id, "nobody"] {
      handing_over = Edit.of(mill_yard(town.ann_id), mill_yard(wrong_id))
      expect town.planner.send(Server.planning.amend(town.id, handing_over)) fails e
        and e.message == "Choose an applicant from the list."
    }
  })
}

test "a former reviewer isn't given a proposal while one of its scores is theirs" {
  play(() => {
    (town, (rae, rae_id)) = (Town(), invited("rae", :reviewer, :parks))
    town.score(rae, :open_space, 10, ["A-101"])
    signed_in("admin").send(Server.people.set_role(rae_id, :applicant))
    refusal = "They gave this proposal its score for Public open space, so they can't be its applicant until that's replaced or withdrawn."
    lines = town.planner.send(Server.history.lines(town.id))
    expect town.give_to(rae_id) fails e and (e.message, e.field) == (refusal, "applicant_id")
    expect town.planner.send(Server.history.lines(town.id)) == lines

    town.revise(["A-101"])
    expect town.give_to(rae_id) fails e and e.message == refusal

    town.score(reviewer(:parks), :open_space, 10, ["A-101"])
    town.give_to(rae_id)
    expect town.file().applicant == "rae"
  })
}

const disabled_refusal = "That applicant's account is disabled. Enable it, or choose someone else."

test "a disabled applicant gets no other proposal, but their own can still be edited" {
  play(() => {
    (town, (_, bo_id)) = (Town(), invited("bo"))
    opening = Server.planning.open(mill_yard(bo_id), sheets())
    bos = Town { ..town, id: town.planner.send(opening) }
    town.planner.send(Server.people.set_disabled(bo_id, true))
    expect town.planner.send(opening) fails e
      and (e.message, e.field) == (disabled_refusal, "applicant_id")
    expect town.give_to(bo_id) fails e
      and (e.message, e.field) == (disabled_refusal, "applicant_id")

    bos.move_hearing(day("2027-04-07"))
    expect town.planner.send(Server.board.rows()).map(it => "{it.applicant} {it.hearing}")
      == ["ann 2027-03-17", "bo 2027-04-07"]
  })
}

test "a new or changed hearing date has to be in the years 2000 to 2099" {
  play(() => {
    town = Town()
    refusal = "Enter a date in the years 2000 to 2099."
    for hearing in ["0027-02-01", "1999-12-31", "2100-01-01"].map(it => day(it)) {
      expect town.with_proposal("Kiln Court", hearing) fails e
        and (e.message, e.field) == (refusal, "hearing")
      expect town.move_hearing(hearing) fails e and (e.message, e.field) == (refusal, "hearing")
    }

    for hearing in ["2000-01-01", "2099-12-31"].map(it => day(it)) {
      town.move_hearing(hearing)
      expect town.file().details.hearing == hearing
      expect town.with_proposal("Kiln Court", hearing).file().details.hearing == hearing
    }
  })
}

test "an edit from a form that's out of date doesn't undo another" {
  play(() => {
    town = Town()
    was = town.file().details
    _ = town.planner.send(Server.planning.amend(town.id, Edit.of(was, Details {
      ..was,
      bonus: :large,
    })))

    expect town.planner.send(Server.planning.amend(town.id, Edit.of(was, Details {
      ..was,
      name: "Mill",
    }))) fails e and e.code == "changed_elsewhere"

    expect town.file().details.bonus == :large
  })
}

test "the largest drawing set can be opened, cited and revised whole" {
  set_time_limit(2m)
  play(() => {
    var town = Town()
    numbers = List.filled_by(500, i => Text("S-{i.zero_pad(10)}"))
    index = numbers.map(number => Text("{number} {"🌳".repeat(100)}")).join("\n")
    town.id = town.planner.send(Server.planning.open(mill_yard(town.ann_id), index))
    town.score(reviewer(:parks), :tree_cover, 10, numbers)
    town.revise(numbers)
    expect town.points() == [0, 10, 90] and town.file().sheets.count(it => it.revision == 2) == 500
  })
}

// ## Through the page

// Fills in the form for a new proposal, or opens Mill Yard's. Returns the button that sends it.
fn valid_form(tab: BrowserTab, is_new: Bool) -> Text {
  if not is_new {
    tab.visit("/proposals/DP-0001/edit")
    return "Save"
  }

  tab.visit("/new")
  tab.type("Name", "Kiln Court")
  tab.type("Site address", "9 Kiln Road")
  tab.type("Applicant", "ann@example.com (ann)")
  tab.type("Hearing date", "2027-04-07")
  tab.type("Base floor area (sq ft)", "31999")
  tab.type("Extra floor area sought", "20% more, for 55 points")
  tab.type("Drawing sheets", "A-10 Roof")
  "Open proposal"
}

// The message that's shown at this field, if it's the only one on the screen.
fn refusal_at(tab: BrowserTab, field: Str) -> Text? {
  [message] = tab.texts(css(".field-error, .form-error")) else return none
  if tab.attribute(field, "aria-invalid") == "true" { message } else { none }
}

test "a hearing in a mistyped year is refused at its field" with test_tabs {
  play(() => {
    tab = Town().planner.open_tab("/")
    button = valid_form(tab, each(true, false))
    tab.type("Hearing date", each("1999-12-31", "2100-01-01"))
    tab.click(button)
    expect refusal_at(tab, "Hearing date") == "Enter a date in the years 2000 to 2099."
    tab.type("Hearing date", "2099-12-31")
    tab.click(button)
    expect tab.is_visible("Dec 31, 2099")
  })
}

test "a name or an address of only spaces is asked for, and a long one is given its limit"
    with test_tabs {
  play(() => {
    tab = Town().planner.open_tab("/")
    (button, field) = (valid_form(tab, each(true, false)), each("Name", "Site address"))
    tab.type(field, "   ")
    tab.click(button)
    expect refusal_at(tab, field) == "Enter something here."
    tab.type(field, "W".repeat(101))
    tab.click(button)
    expect refusal_at(tab, field) == "Enter up to 100 characters."
  })
}

test "a planner opens a proposal, corrects a mistake in its index, and edits it" with test_tabs {
  play(() => {
    tab = Town().planner.open_tab("/")
    tab.click("New proposal")
    tab.type("Name", "Kiln Court")
    tab.type("Site address", "9 Kiln Road")
    tab.type("Applicant", "ann@example.com (ann)")
    tab.type("Hearing date", "2027-04-07")
    tab.type("Base floor area (sq ft)", "31999")
    tab.type("Extra floor area sought", "20% more, for 55 points")
    tab.type("Drawing sheets", "A-10 Roof\nSite plan")
    tab.click("Open proposal")
    expect tab.has_text(css("form"), "Line 2 needs a sheet number")
    tab.type("Drawing sheets", "A-10 Roof\na-9 Site plan")
    tab.click("Open proposal")
    expect tab.texts(css(".facts dd")) == [
      "DP-0002",
      "9 Kiln Road",
      "ann",
      "6,399 sq ft (20% of 31,999)",
      "Submission 1",
      "Apr 7, 2027",
    ]
    tab.click("Drawings")
    expect tab.texts(css("tbody tr > :first-child")) == ["A-9", "A-10"]

    tab.click("Edit")
    tab.type("Extra floor area sought", "30% more, for 70 points")
    tab.click("Save")
    expect tab.is_visible("9,599 sq ft (30% of 31,999)")
  })
}

test "a stranger can't pass for an applicant by putting their address in a name" with test_tabs {
  play(() => {
    town = Town()
    _ = joined("eve", calls_self: "ann (ann@example.com){"\u{2003}".repeat(79)}")
    labels = town.planner.open_tab("/new").texts(css("option"))[1..3]

    // The field has room for about this much.
    expect labels[0].first_bytes(21) != labels[1].first_bytes(21)
  })
}

// A name can hide or reorder only what comes after it.
test "whatever someone calls themselves, a planner is shown their own address first" (
  name: UserName,
) with test_tabs {
  set_time_limit(2m)
  play(() => {
    (town, _) = (Town(), joined("eve", calls_self: name))
    addresses = Map.of(town.planner.send(Server.people.list()), it => (it.id, it.email))
    tab = town.planner.open_tab("/")
    for screen in ["/new", "/proposals/{town.id}/edit"] {
      tab.visit(screen)
      for id, address in addresses {
        labels = tab.texts(css("option[value='{id}']"))
        expect labels.size == if address is "ann@example.com" | "eve@example.com" { 1 } else { 0 }
        expect labels.all(label => label.starts_with("{address} "))
      }
    }
  })
}

test "a disabled applicant keeps their proposal, and isn't offered for a new one" with test_tabs {
  play(() => {
    (town, _) = (Town(), invited("bo"))
    town.planner.send(Server.people.set_disabled(town.ann_id, true))
    tab = town.planner.open_tab("/new")
    expect tab.texts(css("option"))[..3] == ["Choose…", "bo@example.com (bo)", "Choose…"]
    tab.visit("/proposals/{town.id}/edit")
    expect tab.texts(css("option"))[..3] == ["Choose…", "bo@example.com (bo)", "ann"]
    tab.type("Name", "Mill Court")
    tab.click("Save")
    expect town.file().details == Details { ..mill_yard(town.ann_id), name: "Mill Court" }
  })
}

test "only a planner archives a proposal, which takes it off the board and the agenda"
    with test_tabs {
  play(() => {
    town = Town()
    archiving = Server.planning.set_archived(town.id, town.version(), true)
    for other in [copy town.ann, invited("rae", :reviewer).0] {
      expect other.send(archiving) fails e and e.kind is :forbidden
    }

    tab = town.planner.open_tab("/proposals/{town.id}")
    tab.click("Archive")
    expect tab.is_visible("This proposal is archived, so it's on no board, worklist or agenda.")
    expect town.planner.send(Server.board.rows()).is_empty()
    expect town.planner.send(Server.hearing.agenda(day("2027-03-17"))).is_empty()
    expect town.ann.open_tab("/archive").texts(css(".row-link")) == ["Mill Yard"]
    expect invited("bo").0.send(Server.board.rows(true)).is_empty()

    tab.click("Put back on the board")
    expect town.planner.send(archiving) fails e and e.code == "changed_elsewhere"
    expect town.planner.send(Server.board.rows()).size == 1
  })
}
