import server/scenarios { anonymous }
import ./account { signed_in }
import ./main { play }
import ./people { invited }
import ./town { Town, award, reviewer, unscored }

with scenarios

test "a reviewer gives a score, changes it and withdraws it" {
  play(() => {
    (town, parks) = (Town(), reviewer(:parks))
    town.score(parks, :tree_cover, 6, ["L-101"])
    expect town.points() == [6, 0, 90]
    town.score(parks, :tree_cover, 10, ["L-101", "A-101", "L-101"])
    expect town.points() == [10, 0, 90]
    expect town.seen(:tree_cover).value?.citations.size == 2
    parks.send(Server.scoring.withdraw(town.id, :tree_cover, town.seen(:tree_cover)))
    expect town.points() == [0, 0, 100]
    expect parks.send(Server.scoring.withdraw(town.id, :tree_cover, unscored())) fails e
      and e.message == "There's no score to withdraw."
  })
}

test "nobody outside a department can give or withdraw its scores" {
  play(() => {
    town = Town()
    town.score(reviewer(:parks), :tree_cover, 6, ["L-101"])
    (before, seen) = (town.file(), town.seen(:tree_cover))
    scoring = Server.scoring.score(town.id, :tree_cover, seen, award(10, ["L-101"]))
    for outsider in [reviewer(:housing), town.pat, town.ann, signed_in("admin")] {
      expect outsider.send(scoring) fails e
        and e.message == "Only reviewers in Parks can score that."
      expect outsider.send(Server.scoring.withdraw(town.id, :tree_cover, seen)) fails e
        and e.kind is :forbidden
    }

    expect anonymous().send(scoring) fails e and e.kind is :signed_out
    expect town.file() == before
  })
}

test "a reviewer who moves loses their old criteria, and their scores stand" {
  play(() => {
    (town, (rae, rae_id)) = (Town(), invited("rae", :reviewer, :parks))
    town.score(rae, :tree_cover, 6, ["L-101"])
    signed_in("admin").send(Server.people.set_role(rae_id, :reviewer, :housing))
    expect town.score(rae, :tree_cover, 10, ["L-101"]) fails e and e.kind is :forbidden
    town.score(rae, :family_homes, 4, ["A-201"])
    expect town.points() == [10, 0, 82]
  })
}

test "a score has to be on the schedule, and cite sheets that are in the set" {
  play(() => {
    (town, parks) = (Town(), reviewer(:parks))
    mistakes = [
      (award(7, ["L-101"]), "The schedule has no score of 7 for Tree cover."),
      (award(6, []), "Cite at least one sheet."),
      (award(6, ["L-101", "Z-9"]), "Z-9 isn't in the current drawing set, so nothing was saved."),
    ]
    for (mistake, message) in mistakes {
      expect parks.send(Server.scoring.score(town.id, :tree_cover, unscored(), mistake)) fails e
        and e.message == message
    }

    expect town.points() == [0, 0, 100]
  })
}

test "a colleague's score can't be replaced or withdrawn unread" {
  play(() => {
    (town, parks, (rae, _)) = (Town(), reviewer(:parks), invited("rae", :reviewer, :parks))
    town.score(parks, :tree_cover, 3, ["L-101"])
    outdated = town.seen(:tree_cover)
    town.score(parks, :tree_cover, 6, ["L-101"])
    for seen in [unscored(), outdated] {
      expect rae.send(Server.scoring.score(town.id, :tree_cover, seen, award(10, [
        "L-101",
      ]))) fails e and e.message == changed_meanwhile
      expect rae.send(Server.scoring.withdraw(town.id, :tree_cover, seen)) fails e
        and e.message == changed_meanwhile
    }

    town.score(rae, :tree_cover, 10, ["L-101"])
  })
}
