import server/access_test { Customer }
import server/scenarios { TestClient, anonymous }
import server/two_worlds
import ./account { joined, signed_in }
import ./main { play }
import ./notes
import ./people { invited }
import ./planning
import ./proposal { Details }
import ./scoring
import ./town { Town, mill_yard, sheets }

// This fails if a user can see or change what's another's, or use what's only for staff. It finds
// each export by itself.
test "each route keeps users apart" with scenarios {
  set_time_limit(5m)
  access_test.run(play, set_up_users, [
    :shared("/_calls/account/join"),
    :shared("/_calls/reset/*"),
    // This only works on an empty board, so sample_data.tests tries it instead.
    :untested("/_calls/sample_data/load"),
  ])
}

// The test above lets a `:shared` route send anything. The next ones play a scene twice, changing
// only a secret, and fail if any route then sends an outsider something different.
test "only staff can tell what a member's email address is" with scenarios {
  set_time_limit(5m)
  two_worlds.run(play, worlds => {
    (admin, (bo, _)) = (signed_in("admin"), invited("bo"))
    _ = worlds.secretly_either(
      owner: admin,
      outsiders: [bo, anonymous()],
      () => admin.post_call(Server.people.invite("Ann", "ann@example.com", :applicant)),
      () => admin.post_call(Server.people.invite("Ann", "amy@example.com", :applicant)),
    )
  })
}

test "an applicant can't tell that their proposal has a staff note" with scenarios {
  set_time_limit(5m)
  two_worlds.run(play, worlds => {
    town = Town()
    _ = worlds.secretly(
      owner: town.pat,
      outsiders: [copy town.ann, anonymous()],
      () => town.pat.post_call(Server.notes.add(town.id, "Counsel has doubts.")),
    )
    town.revise(["L-101"])  // A later change mustn't leave a gap that shows.
  })
}

test "an applicant can't tell that someone else has a proposal" with scenarios {
  set_time_limit(5m)
  two_worlds.run(play, worlds => {
    (town, (_, bo_id)) = (Town(), invited("bo"))
    kiln_court = Details { ..mill_yard(bo_id), name: "Kiln Court" }
    _ = worlds.secretly(
      owner: town.pat,
      outsiders: [copy town.ann, anonymous()],
      () => town.pat.post_call(Server.planning.open(kiln_court, sheets)),
    )
  })
}

// List what a lower role may use after `except`, so that a route that's added later is refused too.
const only_for_admins = """
  /_calls/people/* except /_calls/people/list /_calls/people/invite /_calls/people/withdraw
  /_calls/people/set_disabled
  """

const not_for_reviewers = "/_calls/people/* /_calls/planning/* /_calls/certifying/*"

// This is called for each of two applicants, on one server. If the test can't make an export work,
// it prints a line to add here, and a release waits for that.
fn set_up_users(name: Str) -> Customer {
  ((applicant, applicant_id), signed_out, admin) =
    (invited(name), joined("old-{name}"), signed_in("admin"))
  expect signed_out.post("/_calls/sign_out", "").status() == 204
  (planner, _) = invited("planner-{name}", :planner)
  (reviewer, reviewer_id) = invited("reviewer-{name}", :reviewer, :housing)
  admin.send(Server.people.set_role(reviewer_id, :reviewer, :parks))
  (housing, _) = invited("housing-{name}", :reviewer, :housing)
  (leaver, leaver_id) = invited("left-{name}", :planner)

  id = planner.send(
    Server.planning.open(Details { ..mill_yard(applicant_id), name: "{name} Yard" }, sheets)
  )
  work_on(Town { pat: planner, ann: applicant, ann_id: applicant_id, id }, reviewer, housing)
  Customer {
    people: [applicant],
    staff: [copy admin, copy planner, copy reviewer],  // They may see every applicant's data.
    staff_only: [
      "/_calls/people/*", "/_calls/planning/*", "/_calls/scoring/*", "/_calls/certifying/*",
      "/_calls/notes/*", "/_calls/hearing/*",
    ],
    refused: [
      (signed_out, "/_calls/account/me"),
      (reviewer, not_for_reviewers),
      (copy planner, only_for_admins),
      (planner, "/_calls/scoring/*"),
    ],
    leavers: [(leaver, admin.new_call(Server.people.set_disabled(leaver_id, true)))],
  }
}

// Sends the calls whose arguments the test couldn't guess.
fn work_on(town: Town, parks: TestClient, housing: TestClient) {
  town.revise(["C-101"])
  town.score(housing, :affordable_homes, 20, ["A-201"])
  town.score(parks, :open_space, 10, ["A-101"])
  town.score(parks, :tree_cover, 10, ["L-101"])
  town.certify()
  town.reopen()
  parks.send(Server.scoring.withdraw(town.id, :tree_cover, town.seen(:tree_cover)))
}
