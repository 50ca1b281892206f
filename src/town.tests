// The people and the proposal that most scenes begin with.
import time
import server/scenarios { TestClient }
import ./people { invited }
import ./planning
import ./proposal { Details }

// Pat is a planner, and Ann has applied to build Mill Yard, whose case number is `id`.
pub data Town { pat: TestClient, ann: TestClient, ann_id: Text, id: Text }

pub fn Town.new() -> Town {
  ((pat, _), (ann, ann_id)) = (invited("pat", :planner), invited("ann"))
  id = pat.send(Server.planning.open(mill_yard(ann_id)))
  Town { pat, ann, ann_id, id }
}

// Its target is 40 points. A scene starts on March 1, so its hearing is 16 days away.
pub fn mill_yard(applicant_id: Str) -> Details {
  Details {
    name: "Mill Yard",
    address: "4 Mill Lane",
    summary: "Sixty homes around a yard.",
    applicant_id,
    floor_area: 50_005,
    bonus: :small,
    hearing: day("2027-03-17"),
  }
}

pub fn day(text: Str) -> time.Date { time.Date.parse(text) else panic("that isn't a date") }
