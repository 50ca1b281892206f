// These tests break each rule in rules.stet on purpose. The mutations never do, so nothing else
// would notice if a rule were weakened or removed.
import ../share/marks { Mark }
import ./differences
import ./drawings { Changes, Citation, Sheet }
import ./helpers/values { changes_to, day, new_proposal, score_of }
import ./proposal { Certificate }

// Ann has one proposal, whose case number is "1", and whose sheet C-101 has been revised. Rae, of
// Parks, has scored its tree cover on L-101 rev A. Hal, of Housing, has a doubtful score on a
// withdrawn sheet.
fn one_proposal(is_certified: Bool) -> State {
  var db = State {}
  var proposal = new_proposal()
  _ = proposal.resubmit(changes_to(["C-101"]))
  proposal.drawings.sheets["L-101"] = Sheet { title: "Planting", revision: 1, mark: "A" }
  proposal.scores[:tree_cover] = score_of(6, ["L-101"])
  proposal.scores[:family_homes] = score_of(4, ["A-9"], "hal")
  if is_certified { proposal.certificate = certificate() }
  db.proposals.insert("1", proposal)
  db.add_entry("1", entry_by("pat"))
  db.add_note("1", note())
  db.departments.put("rae", :parks)
  db.departments.put("hal", :housing)
  db
}

fn certificate() -> Certificate { Certificate { planner_id: "pat", at: Moment.epoch() } }

fn note() -> Note {
  Note { author_id: "rae", at: Moment.epoch(), text: "Ask counsel." }
}

fn entry_by(user_id: Str) -> Entry { Entry { at: Moment.epoch(), user_id, event: :opened(4) } }

// Returns the name of the first rule that the edit breaks, or "" if it's allowed.
fn broken_rule(
  user_id: Str,
  role: Role,
  is_certified: Bool = false,
  make_edit: fn(edit State),
) -> Text {
  before = one_proposal(is_certified)
  var after = copy before, tx = saved_state.fake_tx(user_id, Moment.epoch(), role.rank())
  make_edit(edit after)
  saved_state.run_rules(before, after, edit tx)
  if tx.broken_rule is some(rule) { "{rule.text()}" } else { "" }
}

// The same for an edit to Ann's proposal.
fn broken_by(
  user_id: Str,
  role: Role,
  is_certified: Bool = false,
  make_edit: fn(edit Proposal),
) -> Text {
  broken_rule(user_id, role, is_certified, db => {
    var proposal = db.proposals.get("1") else panic("Ann has a proposal")
    make_edit(edit proposal)
    db.proposals.put("1", proposal)
    db.add_entry("1", entry_by(user_id))
  })
}

test "only a planner can set someone else's name" {
  expect broken_rule("ann", :applicant, db => db.names.put("ann", "Ann")) == ""
  expect broken_rule("pat", :planner, db => db.names.put("ann", "Ann")) == ""
  expect broken_rule("rae", :reviewer, db => db.names.put("ann", "Ann")).contains("name")
}

test "only an admin sets a department" {
  expect broken_rule("al", :admin, db => db.departments.put("rae", :housing)) == ""
  expect broken_rule("rae", each(:reviewer, :planner), db => db.departments.put("rae", :housing))
    .contains("department")
}

test "no proposal is ever removed" {
  expect broken_rule("al", :admin, db => db.proposals.remove("1")).contains("ever removed")
}

test "only a planner opens or changes a proposal" {
  role = each(Role.applicant, Role.reviewer)
  expect broken_rule("rae", role, db => db.proposals.put("2", new_proposal()))
    .contains("only a planner")
  expect broken_by("rae", role, it => { it.details.bonus = :large }).contains("only a planner")
  expect broken_by("rae", role, it => { it.drawings.submission = 3 }).contains("only a planner")
  expect broken_by("rae", role, is_certified: true, it => { it.certificate = none })
    .contains("only a planner")
  expect broken_by("pat", :planner, it => { it.details.bonus = :large }) == ""
}

test "a new or changed hearing date is in the years 2000 to 2099" {
  (date, is_allowed) =
    each(("1999-12-31", false), ("2000-01-01", true), ("2099-12-31", true), ("2100-01-01", false))
  rule = if is_allowed { "" } else { "a new or changed hearing date is in the years 2000 to 2099" }
  expect broken_by("pat", :planner, it => { it.details.hearing = day(date) }) == rule

  var proposal = new_proposal()
  proposal.details.hearing = day(date)
  expect broken_rule("pat", :planner, db => { _ = db.add_proposal(proposal, entry_by("pat")) })
    == rule
}

test "reviewers score only their department's criteria, in their own name" {
  rule = "their department's criteria"
  (raes, hals) = (score_of(10, ["L-101"]), score_of(10, ["L-101"], "hal"))
  expect broken_by("rae", :reviewer, it => { it.scores[:tree_cover] = raes }) == ""
  expect broken_by("rae", :reviewer, it => { it.scores[:tree_cover] = hals }).contains(rule)
  expect broken_by("rae", :admin, it => { it.scores[:tree_cover] = raes }).contains(rule)
  expect broken_by("hal", :reviewer, it => { it.scores[:open_space] = hals }).contains(rule)
  expect broken_by("hal", :reviewer, it => { it.scores = Map() }).contains(rule)
}

test "a new score is on the schedule, and cites current sheets" {
  unsound =
    each(score_of(7, ["L-101"]), score_of(10, []), score_of(10, ["Z-9"]), score_of(10, ["C-101"]))
  expect broken_by("rae", :reviewer, it => { it.scores[:tree_cover] = unsound })
    .contains("cites current")
}

test "a doubtful score never turns firm by itself" {
  restored = Sheet { title: "Homes", revision: 1 }
  expect broken_by("pat", :planner, it => { it.drawings.sheets["A-9"] = restored })
    .contains("never turns firm")
}

// Pat changes the drawings, and writes `event` in the history.
fn broken_by_resubmitting(changes: Changes, event: Event) -> Text {
  broken_rule("pat", :planner, db => {
    var proposal = db.proposals.get("1") else panic("Ann has a proposal")
    _ = proposal.resubmit(changes) catch _ { panic("the changes fit") }
    db.proposals.put("1", proposal)
    db.add_entry("1", Entry { ..entry_by("pat"), event })
  })
}

test "a firm score turns doubtful just when a resubmission names a sheet that it cites" {
  rule = "names a sheet"
  uncited = changes_to(["A-101"])
  cited = each(changes_to(["L-101"]), Changes { ..changes_to([]), withdrawn: Set.of(["L-101"]) })
  expect broken_by_resubmitting(cited, :resubmitted(3, cited, 6)) == ""
  expect broken_by_resubmitting(uncited, :resubmitted(3, uncited, 0)) == ""
  expect broken_by_resubmitting(cited, :resubmitted(3, uncited, 6)).contains(rule)
  expect broken_by_resubmitting(uncited, :resubmitted(3, cited, 0)).contains(rule)
  expect broken_by_resubmitting(cited, :archived).contains(rule)
}

fn indexed(changes: Changes) -> Event {
  was = (one_proposal(false).proposals.get("1") else panic("Ann has a proposal")).drawings
  :indexed(3, differences.between(was, was.after(changes)), 0)
}

test "an index puts a firm score in doubt just when its entry supersedes a sheet that it cites" {
  uncited = changes_to(["A-101"])
  cited = each(changes_to(["L-101"]), Changes { ..changes_to([]), withdrawn: Set.of(["L-101"]) })
  expect broken_by_resubmitting(cited, indexed(cited)) == ""
  expect broken_by_resubmitting(uncited, indexed(uncited)) == ""
  expect broken_by_resubmitting(cited, indexed(uncited)).contains("names a sheet")
  expect broken_by_resubmitting(uncited, indexed(cited)).contains("names a sheet")
}

test "a sheet keeps its mark while a score that cites it stays firm" {
  rule = "a sheet keeps its mark while a score that cites it stays firm"
  (mark, broken) = each<(Mark?, Str)>((some("A"), ""), (some("B"), rule), (none, rule))
  expect broken_by("pat", :planner, it => {
    it.drawings.sheets["L-101"] = Sheet { title: "Trees", revision: 1, mark }
    it.drawings.index_count += 1
  }) == broken
}

test "each change to the drawings makes earlier previews out of date" {
  retitled = Sheet { title: "Flats", revision: 1 }
  expect broken_by("pat", :planner, it => { it.drawings.sheets["A-201"] = retitled })
    .contains("out of date")
}

test "nobody is given a proposal that carries a score of their own, firm or doubtful" {
  expect broken_by("pat", :planner, it => { it.details.applicant_id = "bo" }) == ""
  expect broken_by("pat", :planner, it => { it.details.applicant_id = each("rae", "hal") })
    .contains("score of their own")
}

test "each change to a proposal is in its history, under the name of whoever made it" {
  blames_another = each(false, true)
  expect broken_rule("pat", :planner, db => {
    _ = db.proposals.update("1", it => { it.details.bonus = :large })
    if blames_another { db.add_entry("1", entry_by("rae")) }
  }).contains("in its history")
}

test "the history is never rewritten" {
  expect broken_rule("al", :admin, db => db.history.remove(("1", 0))).contains("never rewritten")
  expect broken_rule("al", :admin, db => db.history.put(("1", 0), entry_by("al")))
    .contains("never rewritten")
}

test "nobody writes in the history under another's name" {
  expect broken_rule("al", :admin, db => db.add_entry("1", entry_by("al"))) == ""
  follows_own_entry = each(false, true)
  expect broken_rule("al", :admin, db => {
    if follows_own_entry { db.add_entry("1", entry_by("al")) }
    db.add_entry("1", entry_by("pat"))
  }).contains("another's name")
}

test "a certificate takes enough firm points, and no doubtful ones" {
  expect broken_by("pat", :planner, it => { it.certificate = certificate() })
    .contains("enough firm")

  (firm, doubtful) = (each(39, 40), each(0, 1))
  var proposal = Proposal { ..new_proposal(), certificate: certificate() }, after = State {}
  proposal.scores[:tree_cover] = score_of(firm, ["L-101"])
  proposal.scores[:energy] = score_of(doubtful, ["A-9"])
  after.proposals.put("1", proposal)
  expect certificates_are_earned(State {}, after) == ((firm, doubtful) == (40, 0))
}

test "a planner certifies in their own name" {
  var before = State {}, proposal = new_proposal()
  proposal.scores[:tree_cover] = score_of(40, ["L-101"])
  id = before.add_proposal(proposal, entry_by("pat"))
  (user_id, rule) = each(("pat", ""), ("max", "a planner certifies in their own name"))
  var after = copy before, tx = saved_state.fake_tx(user_id, Moment.epoch(), Role.planner.rank())
  after.record(tx, id, Proposal { ..proposal, certificate: certificate() }, :certified(40, 40))
  saved_state.run_rules(before, after, edit tx)
  expect (tx.broken_rule.map(it => "{it.text()}") else "") == rule
}

test "a certified proposal is locked" {
  rule = "is locked"
  raes = score_of(10, ["L-101"])
  expect broken_by("rae", :reviewer, is_certified: true, it => { it.scores[:tree_cover] = raes })
    .contains(rule)
  expect broken_by("pat", :planner, is_certified: true, it => match each(0..9) {
    0 => it.drawings.submission = 3
    1 => it.details.address = "Elsewhere"
    2 => it.details.floor_area = 9
    3 => it.details.name = "Mill"
    4 => it.details.summary = ""
    5 => it.details.applicant_id = "bo"
    6 => it.drawings.sheets["A-201"] = Sheet { title: "Flats", revision: 1 }
    7 => it.drawings.sheets["A-201"] = Sheet { title: "Homes", revision: 1, mark: "A" }
    else => it.details.bonus = :large
  }).contains(rule)

  expect broken_by("pat", :planner, is_certified: true, it => {
    it.details.hearing = day("2027-05-05")
  }) == ""
}

test "only the staff add notes, and nobody rewrites one" {
  expect broken_rule("rae", :reviewer, db => db.add_note("1", note())) == ""
  expect broken_rule("ann", :applicant, db => db.add_note("1", note())).contains("notes")
  expect broken_rule("al", :admin, db => db.notes.remove(("1", 0))).contains("notes")
}

test "only a sample can arrive with scores, and only from an admin, on an empty board" {
  (is_sample, role, is_empty) =
    (each(true, false), each(Role.admin, Role.planner), each(true, false))
  before = if is_empty { State {} } else { one_proposal(false) }
  var proposal = Proposal { ..new_proposal(), is_sample }
  proposal.scores[:tree_cover] = score_of(6, ["L-101"])
  var after = copy before, tx = saved_state.fake_tx("al", Moment.epoch(), role.rank())
  _ = after.add_proposal(proposal, entry_by("al"))
  saved_state.run_rules(before, after, edit tx)
  expect (tx.broken_rule is none) == (is_sample and role == :admin and is_empty)
}
