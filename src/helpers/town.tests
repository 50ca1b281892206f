// The proposal that most scenes begin with, and the server calls that they make about it.
import calls { Edit, Seen }
import time
import server/scenarios { TestClient, anonymous }
import ../../share/schedule { Criterion, Points }
import ../case_file { CaseFile }
import ../certifying
import ../drawings { Citation }
import ../history
import ../index_comparing { Answer }
import ../index_saving { PastedIndex, Preview }
import ../planning { Transmittal }
import ../proposal { Details }
import ../score { Score }
import ../scoring { Award }
import ../texts { Line }
import ./users { invited, planner, reviewer }
import ./values { mill_yard, only_sent, revising, sheets }

// ## Starting a scene

// Ann has applied to build Mill Yard, whose case number is `id`. `planner` makes the calls below,
// and is Pat unless the scene says otherwise with `run_by`.
pub data Town { planner: TestClient, ann: TestClient, ann_id: Text, id: Text }

pub fn Town.new(index: Str = sheets()) -> Town {
  (pat, (ann, ann_id)) = (planner("pat"), invited("ann"))
  id = pat.send(Server.planning.open(mill_yard(ann_id), index))
  Town { planner: pat, ann, ann_id, id }
}

// Mill Yard with just the 40 firm points that it needs.
pub fn ready_town(index: Str = sheets(:rev_a)) -> Town {
  town = Town(index)
  _ = town.reach_target()
  town
}

// The same with mixed marks, and 5 more points on C-101, so that every sheet is cited.
pub fn fully_cited_town() -> Town {
  town = ready_town(sheets(:mixed))
  town.score(reviewer(:environment), :stormwater, 5, ["C-101"])
  town
}

// For a proposal that came some other way, such as a sample. It has no Ann.
pub fn Town.existing(planner: TestClient, id: Str) -> Town {
  Town { planner, ann: anonymous(), ann_id: "", id }
}

// The same people, with `id` for another proposal of Ann's.
pub fn Town.with_proposal(self, name: Line, hearing: time.Date) -> Town {
  details = Details { ..mill_yard(@ann_id), name, hearing }
  Town { ..self, id: @planner.send(Server.planning.open(details, sheets())) }
}

// The same proposal, with someone else acting as its planner.
pub fn Town.run_by(self, planner: TestClient) -> Town { Town { ..self, planner } }

// ## Reading

pub fn Town.file(self) -> CaseFile { @planner.send(Server.case_file.get(@id)) }

pub fn Town.submission(self) -> Int { @file().submission }

// Mill Yard's firm, doubtful and unreviewed points.
pub fn Town.points(self) -> List<Int> {
  tally = @file().tally
  [tally.firm, tally.doubtful, tally.unreviewed]
}

// The newest comes first.
pub fn Town.history(self) -> List<Text> {
  @planner.send(Server.history.lines(@id)).map(it => "{it.action}|{it.detail}")
}

pub fn Town.version(self) -> Seen<Int> { Seen.of(@file().version) }

pub fn Town.seen(self, criterion: Criterion) -> Seen<Score?> {
  Seen.of(@file().scorecard[Int(criterion)].score)
}

// ## Scoring

// Scores Mill Yard from a screen that's up to date.
pub fn Town.score(self, scorer: TestClient, criterion: Criterion, points: Points, cited: [Text]) {
  revisions = Map.of(@file().sheets, sheet => (sheet.number, sheet.revision))
  citations = cited.map(sheet => Citation {
    sheet,
    revision: revisions.get(sheet) else panic("no such sheet"),
  })

  scorer.send(Server.scoring.score(@id, criterion, @seen(criterion), Award {
    points,
    citations,
    finding: "",
  }))
}

// Gives Mill Yard exactly 40 points, none of which rest on C-101. Returns the Parks reviewer.
pub fn Town.reach_target(self) -> TestClient {
  parks = reviewer(:parks)
  @score(reviewer(:housing), :affordable_homes, 20, ["A-201"])
  @score(parks, :open_space, 10, ["A-101"])
  @score(parks, :tree_cover, 10, ["L-101"])
  parks
}

// ## Resubmitting

pub fn Town.resubmit(self, transmittal: Transmittal) {
  @planner.send(Server.planning.resubmit(@id, Seen.of(@submission()), transmittal))
}

pub fn Town.revise(self, numbers: List<Text>) { @resubmit(revising(numbers)) }

pub fn Town.preview(self, pasted: PastedIndex) -> Preview {
  @planner.send(Server.index_saving.preview(@id, pasted))
}

// Previews an index, and saves it.
pub fn Town.record(self, pasted: PastedIndex) {
  @planner.send(Server.index_saving.record(@id, Seen.of(@preview(pasted).comparison), pasted))
}

// Answers every question. Only the sheets in `changed` have.
pub fn Town.answered(self, pasted: PastedIndex, changed: [Text]) -> PastedIndex {
  answers = Map.of(@preview(pasted).questions, it => {
    (it, if changed.has(it.number) { Answer.changed } else { Answer.unchanged })
  })

  PastedIndex { ..pasted, answers }
}

// Records an index of the sheets sent, and says that those it's asked about are unchanged.
pub fn Town.retitle(self, text: Str) { @record(@answered(only_sent(text), [])) }

// ## The planner's other calls

// Edits Mill Yard from a form that's up to date.
pub fn Town.amend(self, change: fn(edit Details)) {
  was = @file().details
  var now = copy was
  change(edit now)
  _ = @planner.send(Server.planning.amend(@id, Edit.of(was, now)))
}

pub fn Town.move_hearing(self, hearing: time.Date) {
  @amend(it => { it.hearing = hearing })
}

pub fn Town.give_to(self, applicant_id: Str) {
  @amend(it => { it.applicant_id = applicant_id })
}

pub fn Town.certify(self) { @planner.send(Server.certifying.certify(@id, @version())) }

pub fn Town.reopen(self) {
  @planner.send(Server.certifying.reopen(@id, @version(), "New drawings came."))
}

pub fn Town.archive(self) {
  @planner.send(Server.planning.set_archived(@id, @version(), true))
}
