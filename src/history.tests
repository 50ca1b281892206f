import calls { Edit }
import server/scenarios
import ./account { joined }
import ./main { play }
import ./planning { Transmittal }
import ./scoring
import ./town { Town, day, mill_yard, reviewer }

with scenarios

test "the history says who did what, to the applicant and to no stranger" {
  play(() => {
    (town, parks) = (Town(), reviewer(:parks))
    town.score(parks, :tree_cover, 6, ["L-101"])
    town.score(parks, :open_space, 10, ["A-101", "C-101"])
    town.revise(["L-101"])
    town.resubmit(Transmittal {
      revised: ["L-101", "A-201"],
      withdrawn: ["C-101"],
      added: "C-102 Pond",
    })

    parks.send(Server.scoring.withdraw(town.id, :tree_cover, town.seen(:tree_cover)))
    was = town.file().details
    for now in [copy was, Details { ..was, bonus: :large, hearing: day("2027-04-07") }] {
      _ = town.pat.send(Server.planning.amend(town.id, Edit.of(was, now)))
    }

    expect town.ann.send(Server.history.lines(town.id))
        .map(it => "{it.who} {it.action}|{it.detail}")
      == [
        "pat edited the details|The target went from 40 to 70 points. The hearing moved to Apr 7, 2027.",
        "parks withdrew the score for Tree cover|",
        "pat recorded submission 3, which put 10 points in doubt|Revised: A-201, L-101. Withdrawn: C-101. New: C-102.",
        "pat recorded submission 2, which put 6 points in doubt|Revised: L-101.",
        "parks gave 10 points for Public open space|Relied on A-101 rev 1, C-101 rev 1.",
        "parks gave 6 points for Tree cover|Relied on L-101 rev 1.",
        "pat opened the proposal with 4 sheets|",
      ]
    expect joined("bo").send(Server.history.lines(town.id)) fails e and e.kind is :not_found
  })
}

test "each kind of edit is put in words" {
  was = mill_yard("ann")
  now = Details {
    ..mill_yard("bo"),
    name: "Mill",
    address: "5 Mill Lane",
    summary: "",
    floor_area: 60_000,
  }

  expect amendments(was, now) == [
    "It was called Mill Yard.",
    "Its address was 4 Mill Lane.",
    "The summary changed.",
    "The applicant changed.",
    "The base area went from 50,005 to 60,000 sq ft.",
  ]
}
