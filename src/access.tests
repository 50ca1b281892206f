import calls { Seen }
import server/access_test { Customer }
import server/scenarios { TestClient, anonymous }
import server/two_worlds
import ../share/schedule { Criterion, Department }
import ./certifying
import ./helpers/town { Town }
import ./helpers/users { invited, joined, signed_in }
import ./helpers/values { award, mill_yard, only_sent, sheets, unscored }
import ./index_saving { Comparison }
import ./main { play }
import ./notes
import ./people
import ./planning
import ./proposal { Details }
import ./scoring

// This fails if a user can see or change what's another's, or use what's only for staff. It finds
// each export by itself.
test "each route keeps users apart" with scenarios {
  set_time_limit(5m)
  access_test.run(play, set_up_users, [
    :shared("/_calls/account/join"),
    :shared("/_calls/reset/*"),
  ])
}

// The test above lets a `:shared` route send anything. The next ones play a scene twice, changing
// only a secret, and fail if any route then sends an outsider something different.
test "only staff can tell what a member's email address is" with scenarios {
  set_time_limit(5m)
  two_worlds.run(play, worlds => {
    (admin, (bo, bo_id)) = (signed_in("admin"), invited("bo"))
    _ = worlds.secretly_either(
      owner: admin,
      outsiders: [bo, anonymous()],
      () => admin.post_call(Server.people.invite("Ann", "ann@example.com", :applicant)),
      () => admin.post_call(Server.people.invite("Ann", "amy@example.com", :applicant)),
    )
    try_planning(bo, bo_id, "DP-0001")
  })
}

test "an applicant can't tell that their proposal has a staff note" with scenarios {
  set_time_limit(5m)
  two_worlds.run(play, worlds => {
    town = Town()
    _ = worlds.secretly(
      owner: town.planner,
      outsiders: [copy town.ann, anonymous()],
      () => town.planner.post_call(Server.notes.add(town.id, "Counsel has doubts.")),
    )
    town.revise(["L-101"])  // A later change mustn't leave a gap that shows.
    try_planning(town.ann, town.ann_id, town.id)
  })
}

test "an applicant can't tell that someone else has a proposal" with scenarios {
  set_time_limit(5m)
  two_worlds.run(play, worlds => {
    (town, (_, bo_id)) = (Town(), invited("bo"))
    kiln_court = Details { ..mill_yard(bo_id), name: "Kiln Court" }
    _ = worlds.secretly(
      owner: town.planner,
      outsiders: [copy town.ann, anonymous()],
      () => town.planner.post_call(Server.planning.open(kiln_court, sheets())),
    )
    try_planning(town.ann, bo_id, "DP-0002")
  })
}

// The outsiders send the calls that two_worlds can't make up arguments for.
fn try_planning(applicant: TestClient, applicant_id: Str, id: Str) {
  for outsider in [copy applicant, anonymous()] {
    _ = outsider.post_call(Server.planning.open(mill_yard(applicant_id), sheets()))
    pasted = only_sent("A-101 Site plan Rev C")
    _ = outsider.post_call(Server.index_saving.preview(id, pasted))
    _ = outsider.post_call(
      Server.index_saving.record(id, Seen.of(Comparison { edition: 1, differences: Map() }), pasted)
    )
    _ = outsider.post_call(Server.certifying.certify(id, Seen.of(1)))
    _ = outsider.post_call(Server.certifying.reopen(id, Seen.of(1), "Why not?"))
  }
}

// List what a lower role may use after `except`, so that a route that's added later is refused too.
const only_for_admins = """
  /_calls/sample_data/* /_calls/people/* except /_calls/people/list /_calls/people/invite
  /_calls/people/withdraw /_calls/people/set_disabled
  """

const not_for_reviewers = "/_calls/people/* /_calls/planning/* /_calls/index_saving/* /_calls/certifying/* /_calls/sample_data/*"

// This is called for each of two applicants, on one server. If the test can't make an export work,
// it prints a line to add here, and a release waits for that.
fn set_up_users(name: Str) -> Customer {
  ((applicant, applicant_id), signed_out, admin) =
    (invited(name), joined("old-{name}"), signed_in("admin"))
  expect signed_out.post("/_calls/sign_out", "").status() == 204
  (planner, _) = invited("planner-{name}", :planner)
  (reviewer, reviewer_id) = invited("reviewer-{name}", :reviewer, :housing)
  admin.send(Server.people.set_role(reviewer_id, :reviewer, :parks))
  scorers = Department.all.map(it => invited("{it.name}-{name}", :reviewer, it).0)
  (pat, _) = invited("pat-{name}", :planner)
  (leaver, leaver_id) = invited("left-{name}", :planner)

  id = pat.send(
    Server.planning.open(Details { ..mill_yard(applicant_id), name: "{name} Yard" }, sheets())
  )
  work_on(Town.existing(pat, id), scorers)
  Customer {
    people: [applicant],
    staff: [copy admin, copy planner, copy reviewer],  // They may see every applicant's data.
    staff_only: [
      "/_calls/people/*", "/_calls/planning/*", "/_calls/scoring/*", "/_calls/certifying/*",
      "/_calls/index_saving/*", "/_calls/notes/*", "/_calls/hearing/*", "/_calls/sample_data/*",
    ],
    refused: [
      (signed_out, "/_calls/account/me"),
      (reviewer, not_for_reviewers),
      (copy planner, only_for_admins),
      (planner, "/_calls/scoring/*"),
    ],
    leavers: [(leaver, admin.new_call(Server.people.set_disabled(leaver_id, true)))],
  }
}

// Sends the calls whose arguments the test couldn't guess. Each works only once, so the test has
// the others try it first. It only has the applicant do that after the last read of their case
// file.
fn work_on(town: Town, scorers: [TestClient]) {
  parks = scorers[Int(Department.parks)]
  town.revise(["C-101"])
  town.record(only_sent("S-101 Beams Rev A"))
  town.score(parks, :tree_cover, 10, ["L-101"])
  (version, seen) = (town.file().version, town.seen(:tree_cover))

  parks.send(Server.scoring.withdraw(town.id, :tree_cover, seen))
  for criterion in Criterion.all {
    scoring =
      Server.scoring.score(town.id, criterion, unscored(), award(criterion.most(), ["A-101"]))
    scorers[Int(criterion.department)].send(scoring)
  }

  scored_version = version + 1 + Criterion.all.size
  town.planner.send(Server.certifying.certify(town.id, Seen.of(scored_version)))
  town.planner.send(
    Server.certifying.reopen(town.id, Seen.of(scored_version + 1), "New drawings came.")
  )
}
