import server/scenarios { anonymous }
import ./main { play }
import ./people { invited }
import ./town { Town, mill_yard }

with scenarios

test "only a planner opens a proposal, and only for an applicant" {
  play(() => {
    Town { pat, ann, ann_id, id } = Town()
    (rae, rae_id) = invited("rae", :reviewer)
    opening = Server.planning.open(mill_yard(ann_id))
    expect ann.send(opening) fails e and e.message == "Only a planner can do that."
    expect rae.send(opening) fails e and e.message == "Only a planner can do that."
    expect anonymous().send(opening) fails e and e.kind is :signed_out
    for wrong_id in [rae_id, "nobody"] {
      expect pat.send(Server.planning.open(mill_yard(wrong_id))) fails e
        and e.message == "Choose an applicant from the list."
    }

    expect id == "DP-0001" and pat.send(opening) == "DP-0002"
  })
}
