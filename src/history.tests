import calls { Edit }
import server/scenarios
import ./helpers/town { Town }
import ./helpers/users { joined, reviewer }
import ./helpers/values { award, day, mill_yard }
import ./main { play }
import ./planning { Transmittal }
import ./scoring { Award }

with scenarios

test "the history says who did what, to the applicant and to no stranger" {
  play(() => {
    (town, parks) = (Town(), reviewer(:parks))
    town.score(parks, :tree_cover, 6, ["L-101"])
    town.score(parks, :open_space, 10, ["A-101", "C-101"])
    town.revise(["L-101"])
    town.resubmit(Transmittal {
      revised: ["L-101", "A-201"],
      withdrawn: ["C-101"],
      added: "C-102 Pond",
    })

    parks.send(Server.scoring.withdraw(town.id, :tree_cover, town.seen(:tree_cover)))
    was = town.file().details
    for now in [copy was, Details { ..was, bonus: :large, hearing: day("2027-04-07") }] {
      _ = town.planner.send(Server.planning.amend(town.id, Edit.of(was, now)))
    }

    expect town.ann.send(Server.history.lines(town.id))
        .map(it => "{it.who} {it.action}|{it.detail}")
      == [
        "pat edited the details|The target went from 40 to 70 points. The hearing moved to Apr 7, 2027.",
        "parks withdrew the score for Tree cover|",
        "pat recorded submission 3, which put 10 points in doubt|Revised: A-201, L-101. Withdrawn: C-101. New: C-102.",
        "pat recorded submission 2, which put 6 points in doubt|Revised: L-101.",
        "parks gave 10 points for Public open space|Relied on A-101 sub 1, C-101 sub 1.",
        "parks gave 6 points for Tree cover|Relied on L-101 sub 1.",
        "pat opened the proposal with 4 sheets|",
      ]
    expect joined("bo").send(Server.history.lines(town.id)) fails e and e.kind is :not_found
  })
}

test "the history keeps a replaced score's finding, and is true to the certificate" {
  play(() => {
    (town, parks) = (Town(), reviewer(:parks))
    for (points, finding) in [(3, "Six trees."), (10, "Twenty trees.")] {
      given = Award { ..award(points, ["L-101"]), finding }
      parks.send(Server.scoring.score(town.id, :tree_cover, town.seen(:tree_cover), given))
    }

    town.score(reviewer(:housing), :affordable_homes, 20, ["A-201"])
    town.score(parks, :open_space, 15, ["A-101"])
    town.certify()
    expect town.ann.send(Server.history.lines(town.id)).map(it => "{it.action}|{it.detail}") == [
      "certified the proposal, with 45 points against a target of 40|",
      "gave 15 points for Public open space|Relied on A-101 sub 1.",
      "gave 20 points for Affordable homes|Relied on A-201 sub 1.",
      "gave 10 points for Tree cover|Relied on L-101 sub 1. Twenty trees.",
      "gave 3 points for Tree cover|Relied on L-101 sub 1. Six trees.",
      "opened the proposal with 4 sheets|",
    ]
  })
}

test "each kind of edit is put in words" {
  was = mill_yard("ann")
  now = Details {
    ..mill_yard("bo"),
    name: "Mill",
    address: "5 Mill Lane",
    summary: "",
    floor_area: 60_000,
  }

  expect amendments(was, now) == [
    "It was called Mill Yard.",
    "Its address was 4 Mill Lane.",
    "The summary changed.",
    "The applicant changed.",
    "The base area went from 50,005 to 60,000 sq ft.",
  ]
}
