// What a proposal's history saves.
import ../share/schedule { Criterion }
import ./differences { Difference }
import ./drawings { Changes }
import ./proposal { Details }
import ./score { Score }

pub data Entry { at: Moment, user_id: Text, event: Event }

pub type Event =
  | opened(sheet_count: Int)
  | amended(was: Details, now: Details)
  | scored(criterion: Criterion, score: Score)
  | unscored(criterion: Criterion)
  | resubmitted(submission: Int, changes: Changes, points_doubted: Int)
  | certified(points: Int, target: Int)
  | reopened(reason: Text)
  | archived
  | restored
  | indexed(submission: Int?, differences: Map<Text, Difference>, points_doubted: Int)
