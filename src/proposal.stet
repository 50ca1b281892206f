// A building proposal, as it's saved. Nothing here knows who is asking, which is access.stet's job.
import time
import ../share/schedule { Bonus }
import ./drawings { Drawings }

// A form shows the message that follows each `where`.
pub type Line = Text
  where not it.is_blank() and it.char_count() <= 100, "Enter up to 100 characters."

pub type Remark = Text where it.char_count() <= 1_000, "Keep this to 1,000 characters."

pub type FloorArea = Int
  where 1 <= it <= 10_000_000, "Enter an area from 1 to 10,000,000 square feet."

// What a planner enters about a proposal. `floor_area` is what zoning allows without a bonus.
pub data Details {
  name: Line,
  address: Line,
  summary: Remark,
  applicant_id: Text,
  floor_area: FloorArea,
  bonus: Bonus,
  hearing: time.Date,
}

pub data Proposal { details: Details, drawings: Drawings }
