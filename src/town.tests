// The people and the proposal that most scenes begin with.
import calls { Edit, Seen }
import test_tabs { BrowserTab, css, role }
import time
import server/scenarios { TestClient }
import ../share/schedule { Criterion, Department, Points }
import ./account { signed_in }
import ./case_file { CaseFile }
import ./certifying
import ./drawings { Changes, Citation, Drawings }
import ./history
import ./indexing { PastedIndex, Preview }
import ./people { invited }
import ./planning { Transmittal }
import ./proposal { Details, Proposal }
import ./sample_data
import ./score { Score }
import ./scoring { Award }
import ./sheet_index
import ./texts { Line }

// Pat is a planner, and Ann has applied to build Mill Yard, whose case number is `id`.
pub data Town { pat: TestClient, ann: TestClient, ann_id: Text, id: Text }

pub fn Town.new(index: Str = sheets) -> Town {
  ((pat, _), (ann, ann_id)) = (invited("pat", :planner), invited("ann"))
  id = pat.send(Server.planning.open(mill_yard(ann_id), index))
  Town { pat, ann, ann_id, id }
}

// The same people, with `id` for another proposal of Ann's.
pub fn Town.with_proposal(self, name: Line, hearing: time.Date) -> Town {
  details = Details { ..mill_yard(@ann_id), name, hearing }
  Town { ..self, id: @pat.send(Server.planning.open(details, sheets)) }
}

pub fn admin_with_samples() -> TestClient {
  admin = signed_in("admin")
  admin.send(Server.sample_data.load())
  admin
}

// Its target is 40 points. A scene starts on March 1, so its hearing is 16 days away.
pub fn mill_yard(applicant_id: Str) -> Details {
  Details {
    name: "Mill Yard",
    address: "4 Mill Lane",
    summary: "Sixty homes around a yard.",
    applicant_id,
    floor_area: 50_005,
    bonus: :small,
    hearing: day("2027-03-17"),
  }
}

pub const sheets = "L-101 Planting\nA-101 Site plan\nA-201 Homes\nC-101 Drainage"

pub const marked_sheets =
  "A-101 Site plan Rev B\nA-201 Homes Rev A\nL-101 Planting Rev A\nC-101 Drainage Rev P1"

pub fn Town.file(self) -> CaseFile { @pat.send(Server.case_file.get(@id)) }

// Mill Yard's firm, doubtful and unreviewed points.
pub fn Town.points(self) -> List<Int> {
  tally = @file().tally
  [tally.firm, tally.doubtful, tally.unreviewed]
}

// The reviewer is named after their department.
pub fn reviewer(department: Department) -> TestClient {
  invited(department.name, :reviewer, department).0
}

pub fn Town.seen(self, criterion: Criterion) -> Seen<Score?> {
  Seen.of(@file().scorecard[Int(criterion)].score)
}

pub fn unscored() -> Seen<Score?> { Seen.of(none) }

// Scores Mill Yard from a screen that's up to date.
pub fn Town.score(self, scorer: TestClient, criterion: Criterion, points: Points, cited: [Text]) {
  revisions = Map.of(@file().sheets, sheet => (sheet.number, sheet.revision))
  citations = cited.map(sheet => Citation {
    sheet,
    revision: revisions.get(sheet) else panic("no such sheet"),
  })

  scorer.send(Server.scoring.score(@id, criterion, @seen(criterion), Award {
    points,
    citations,
    finding: "",
  }))
}

pub fn Town.resubmit(self, transmittal: Transmittal) {
  @pat.send(Server.planning.resubmit(@id, Seen.of(@file().submission), transmittal))
}

pub fn Town.revise(self, numbers: List<Text>) { @resubmit(revising(numbers)) }

pub fn revising(numbers: List<Text>) -> Transmittal { Transmittal { revised: numbers } }

pub fn whole_set(text: Str) -> PastedIndex { PastedIndex { text, is_whole_set: true } }

pub fn only_sent(text: Str) -> PastedIndex { PastedIndex { text, is_whole_set: false } }

pub fn Town.preview(self, pasted: PastedIndex) -> Preview {
  @pat.send(Server.indexing.preview(@id, pasted))
}

// Previews an index, and saves it.
pub fn Town.record(self, pasted: PastedIndex) {
  @pat.send(Server.indexing.record(@id, Seen.of(@preview(pasted).comparison), pasted))
}

// Answers every question. Only the sheets in `changed` have.
pub fn Town.answered(self, pasted: PastedIndex, changed: [Text]) -> PastedIndex {
  answers = Map.of(@preview(pasted).questions, it => (it, changed.has(it.sheet)))
  PastedIndex { ..pasted, answers }
}

// Records an index of the sheets sent, and says that those it's asked about are unchanged.
pub fn Town.retitle(self, text: Str) { @record(@answered(only_sent(text), [])) }

// Gives Mill Yard exactly 40 points, none of which rest on C-101. Returns the Parks reviewer.
pub fn Town.reach_target(self) -> TestClient {
  parks = reviewer(:parks)
  @score(reviewer(:housing), :affordable_homes, 20, ["A-201"])
  @score(parks, :open_space, 10, ["A-101"])
  @score(parks, :tree_cover, 10, ["L-101"])
  parks
}

// Mill Yard with marks, and 45 firm points. Also returns the Parks reviewer.
pub fn marked_town() -> (Town, TestClient) {
  town = Town(marked_sheets)
  parks = town.reach_target()
  town.score(reviewer(:environment), :stormwater, 5, ["C-101"])
  (town, parks)
}

pub const rev_a_sheets =
  "A-101 Site plan Rev A\nA-201 Homes Rev A\nC-101 Drainage Rev A\nL-101 Planting Rev A"

// Mill Yard with just the 40 firm points that it needs.
pub fn ready_town(index: Str = rev_a_sheets) -> Town {
  town = Town(index)
  _ = town.reach_target()
  town
}

// Each cited sheet as the scorecard shows it, in the order of the schedule.
pub fn Town.tags(self) -> List<Text> {
  tab = @pat.open_tab("/proposals/{@id}")
  tags = tab.texts(css(".sheet-tag"))
  tab.close()
  tags
}

// The newest comes first.
pub fn Town.history(self) -> List<Text> {
  @pat.send(Server.history.lines(@id)).map(it => "{it.action}|{it.detail}")
}

pub fn Town.version(self) -> Seen<Int> { Seen.of(@file().version) }

pub fn Town.certify(self) { @pat.send(Server.certifying.certify(@id, @version())) }

pub fn Town.archive(self) {
  @pat.send(Server.planning.set_archived(@id, @version(), true))
}

// Edits Mill Yard from a form that's up to date.
pub fn Town.amend(self, change: fn(edit Details)) {
  was = @file().details
  var now = copy was
  change(edit now)
  _ = @pat.send(Server.planning.amend(@id, Edit.of(was, now)))
}

pub fn Town.move_hearing(self, hearing: time.Date) {
  @amend(it => { it.hearing = hearing })
}

pub fn Town.give_to(self, applicant_id: Str) {
  @amend(it => { it.applicant_id = applicant_id })
}

pub fn Town.reopen(self) {
  @pat.send(Server.certifying.reopen(@id, @version(), "New drawings came."))
}

// This cites the sheets' first revisions.
pub fn award(points: Points, cited: [Text]) -> Award {
  Award { points, citations: cited.map(sheet => Citation { sheet, revision: 1 }), finding: "" }
}

pub fn score_of(points: Points, cited: [Text], reviewer_id: Str = "rae") -> Score {
  Score {
    points,
    citations: award(points, cited).citations,
    finding: "",
    reviewer_id,
    scored_at: Moment.epoch(),
  }
}

// Mill Yard as it's first saved, for the tests that need no server.
pub fn new_proposal(applicant_id: Str = "ann") -> Proposal {
  Proposal { details: mill_yard(applicant_id), drawings: Drawings(sheet_index.parse(sheets, "")) }
}

pub fn day(text: Str) -> time.Date { time.Date.parse(text) else panic("that isn't a date") }

pub fn changes_to(numbers: [Text]) -> Changes {
  Changes { revised: Set.of(numbers), withdrawn: Set(), added: Map() }
}

// `sheet` is a number and a title.
pub fn pick_sheet(tab: BrowserTab, field: Str, sheet: Str) {
  tab.type(field, sheet)
  tab.click(role(:option, sheet))
}

pub const index_field = "The index, with a sheet's number, title and mark on each line"

pub const called_field = "Sheets that were revised without a new mark, if any"

pub fn choose_extent(tab: BrowserTab, is_whole_set: Bool) {
  tab.click(
    if is_whole_set {
      "The whole set. A sheet that's left out is withdrawn."
    } else {
      "Only the sheets sent. A sheet that's left out stays as it is."
    }
  )
}

// Returns Pat's tab, once she has pressed Preview.
pub fn Town.open_preview(self, pasted: PastedIndex) -> BrowserTab {
  tab = @pat.open_tab("/proposals/{@id}")
  tab.click("Paste an index")
  tab.paste(index_field, pasted.text)
  choose_extent(tab, pasted.is_whole_set)
  tab.click("Preview")
  tab
}
