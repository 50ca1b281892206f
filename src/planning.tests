import server/scenarios { anonymous }
import ./case_file
import ./main { play }
import ./people { invited }
import ./town { Town, mill_yard, sheets }

with scenarios

test "only a planner opens a proposal, and only for an applicant" {
  play(() => {
    Town { pat, ann, ann_id, id } = Town()
    (rae, rae_id) = invited("rae", :reviewer)
    opening = Server.planning.open(mill_yard(ann_id), sheets)
    expect ann.send(opening) fails e and e.message == "Only a planner can do that."
    expect rae.send(opening) fails e and e.message == "Only a planner can do that."
    expect anonymous().send(opening) fails e and e.kind is :signed_out
    for wrong_id in [rae_id, "nobody"] {
      expect pat.send(Server.planning.open(mill_yard(wrong_id), sheets)) fails e
        and e.message == "Choose an applicant from the list."
    }

    expect id == "DP-0001" and pat.send(opening) == "DP-0002"
  })
}

test "a proposal starts with its sheets, in order and at their first revision" {
  play(() => {
    town = Town()
    expect town.file().sheets.map(it => "{it.number} {it.revision}")
      == ["A-101 1", "A-201 1", "C-101 1", "L-101 1"]
    expect town.pat.send(Server.planning.open(mill_yard(town.ann_id), " \n")) fails e
      and e.message == "List at least one sheet."
  })
}

test "a proposal that's given to another applicant is hidden from the first" {
  play(() => {
    (Town { pat, ann, ann_id, id }, (bo, bo_id)) = (Town(), invited("bo"))
    expect bo.send(Server.case_file.get(id)) fails e and e.kind is :not_found
    handing_over = Server.planning.amend(id, Edit.of(mill_yard(ann_id), mill_yard(bo_id)))
    for other in [copy ann, copy bo, invited("rae", :reviewer).0] {
      expect other.send(handing_over) fails e and e.message == "Only a planner can do that."
    }

    _ = pat.send(handing_over)
    expect bo.send(Server.case_file.get(id)).applicant == "bo"
    expect ann.send(Server.case_file.get(id)) fails e and e.kind is :not_found
  })
}

test "an edit from a form that's out of date doesn't undo another" {
  play(() => {
    town = Town()
    was = town.file().details
    _ = town.pat.send(Server.planning.amend(town.id, Edit.of(was, Details {
      ..was,
      bonus: :large,
    })))

    expect town.pat.send(Server.planning.amend(town.id, Edit.of(was, Details {
      ..was,
      name: "Mill",
    }))) fails e and e.code == "changed_elsewhere"

    expect town.file().details.bonus == :large
  })
}
