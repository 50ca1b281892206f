// Scenes in which several people act at once, or the server fails under them.
import calls { Edit, Seen }
import random
import sim
import tasks
import server/scenarios { Reply, kill, start, wait }
import ./activity { Activity }
import ./board
import ./certifying
import ./helpers/town { Town, fully_cited_town }
import ./helpers/users { invited, planner, reviewer, signed_in }
import ./helpers/values { award, mill_yard, only_sent, revising, sheets, unscored }
import ./history
import ./index_saving
import ./main { play }
import ./notes
import ./people
import ./planning
import ./scoring

with scenarios

// A simulation tries only a few orders of a scene this long. So each race is run for many seeds,
// which choose how late each of its calls starts. Returns which of them were saved.
fn race(seed: sim.Seed, count: Int, send: concurrent fn(Int) -> Reply) -> List<Bool> {
  var dice = random.new(seed)
  delays = List.filled_by(count, _ => 1ms * dice.below(4))
  simulate(only: [], () => {
    statuses = tasks.map_index(count, i => {
      wait(delays[i])
      send(i).status()
    })

    expect statuses.all(status => status < 500)  // A broken rule gets a 500, and not a refusal.
    statuses.map(status => status == 200)
  })
}

test "of two colleagues who score at once one wins, and another department isn't held up" (
  seed: sim.Seed,
) {
  play(() => {
    town = Town()
    scorers = [reviewer(:parks), invited("rae", :reviewer, :parks).0, reviewer(:housing)]
    scorings = [
      Server.scoring.score(town.id, :tree_cover, unscored(), award(3, ["L-101"])),
      Server.scoring.score(town.id, :tree_cover, unscored(), award(10, ["L-101"])),
      Server.scoring.score(town.id, :affordable_homes, unscored(), award(20, ["A-201"])),
    ]
    saved = race(seed, 3, i => scorers[i].post_call(scorings[i]))
    expect saved[0] != saved[1] and saved[2]
    expect town.points() == [if saved[0] { 23 } else { 30 }, 0, 70]
  })
}

test "a score that races a resubmission is refused or doubtful, and never firm" (seed: sim.Seed) {
  play(() => {
    town = Town()
    people = [reviewer(:parks), copy town.planner]
    racing = [
      Server.scoring.score(town.id, :tree_cover, unscored(), award(6, ["L-101"])),
      Server.planning.resubmit(town.id, Seen.of(1), revising(["L-101"])),
    ]
    saved = race(seed, 2, i => people[i].post_call(racing[i]))
    expect saved[1]
    if saved[0] { expect town.points() == [0, 6, 90] } else { expect town.points() == [0, 0, 100] }
  })
}

test "of a score and a note that race, the later is the last activity, but not for the applicant" (
  seed: sim.Seed,
) {
  play(() => {
    town = Town()
    people = [reviewer(:parks), planner("max")]
    racing = [
      Server.scoring.score(town.id, :tree_cover, unscored(), award(6, ["L-101"])),
      Server.notes.add(town.id, "Any news?"),
    ]
    expect race(seed, 2, i => people[i].post_call(racing[i])) == [true, true]
    scored = Activity { at: town.planner.send(Server.history.lines(town.id))[0].at, who: "parks" }
    noted = Activity { at: town.planner.send(Server.notes.list(town.id))[0].at, who: "max" }
    shown = town.planner.send(Server.board.rows())[0].last_activity
    expect (shown == scored or shown == noted) and shown.at == max(scored.at, noted.at)
    expect town.ann.send(Server.board.rows())[0].last_activity == scored
  })
}

test "of a certification and a resubmission that race, exactly one is saved" (seed: sim.Seed) {
  play(() => {
    town = Town()
    _ = town.reach_target()
    planners = [copy town.planner, planner("max")]
    racing = [
      Server.certifying.certify(town.id, town.version()),
      Server.planning.resubmit(town.id, Seen.of(1), revising(["L-101"])),
    ]
    saved = race(seed, 2, i => planners[i].post_call(racing[i]))
    expect saved[0] != saved[1]
    if saved[0] {
      expect town.file().stage == :certified
    } else {
      expect town.file().stage == :in_doubt
    }
  })
}

test "of an index and a colleague's index, resubmission or certificate, exactly one is saved" (
  seed: sim.Seed,
) {
  set_time_limit(2m)
  play(() => {
    (town, max) = (fully_cited_town(), planner("max"))
    pats = only_sent("A-101 Site plan Rev C")
    maxs = town.answered(only_sent("A-201 Typical homes Rev A"), [])
    recording = Server.index_saving.record(town.id, Seen.of(town.preview(pats).comparison), pats)
    rivals = [
      Server.index_saving.record(town.id, Seen.of(town.preview(maxs).comparison), maxs),
      Server.planning.resubmit(town.id, Seen.of(1), revising(["C-101"])),
      Server.certifying.certify(town.id, town.version()),
    ]
    rival = each(0..3)
    saved = race(seed, 2, i => if i == 0 {
      town.planner.post_call(recording)
    } else {
      max.post_call(rivals[rival])
    })

    expect saved[0] != saved[1]
    expect town.points()[1] == if saved[0] { 10 } else if rival == 1 { 5 } else { 0 }
  })
}

test "of a certification and a change of applicant that race, exactly one is saved" (
  seed: sim.Seed,
) {
  play(() => {
    (town, (_, bo_id)) = (Town(), invited("bo"))
    _ = town.reach_target()
    (max, version) = (planner("max"), town.version())
    handing_over = Edit.of(mill_yard(town.ann_id), mill_yard(bo_id))
    saved = race(seed, 2, i => if i == 0 {
      town.planner.post_call(Server.certifying.certify(town.id, version))
    } else {
      max.post_call(Server.planning.amend(town.id, handing_over))
    })

    expect saved[0] != saved[1]
    file = town.file()
    expect (file.stage, file.applicant)
      == if saved[0] { (:certified, "ann") } else { (:ready, "bo") }
  })
}

test "nobody is put on the staff and given a proposal at once" (seed: sim.Seed) {
  play(() => {
    (admin, (_, bo_id)) = (signed_in("admin"), invited("bo"))
    saved = race(seed, 2, i => if i == 0 {
      admin.post_call(Server.people.set_role(bo_id, :reviewer, :parks))
    } else {
      admin.post_call(Server.planning.open(mill_yard(bo_id), sheets()))
    })

    expect saved[0] != saved[1]
  })
}

test "a resubmission is saved once, with its history, even if the server crashes or its disk fails" {
  set_time_limit(2m)
  play(() => {
    town = Town()
    _ = town.reach_target()
    same_call = town.planner.with_header("idempotency-key", "second-submission")
    recording = Server.planning.resubmit(town.id, Seen.of(1), revising(["L-101"]))
    _ = simulate(() => same_call.post_call(recording))
    same_call.send(recording)
    expect town.points() == [30, 10, 55] and town.submission() == 2
    expect town.planner.send(Server.history.lines(town.id)).size == 5
  })
}

test "a restart keeps everything, and case numbers carry on" {
  play(() => {
    town = Town()
    _ = town.reach_target()
    town.revise(["C-101"])
    town.record(town.answered(only_sent("A-101 Site plan Rev B\nC-101 Drains Rev 2"), []))
    town.record(only_sent("C-101 Drains Rev 3"))
    town.certify()
    town.planner.send(Server.notes.add(town.id, "Tell the clerk."))
    (file, lines) = (town.file(), town.planner.send(Server.history.lines(town.id)))
    kill()
    start([])
    expect town.file() == file and town.planner.send(Server.history.lines(town.id)) == lines
    expect town.planner.send(Server.notes.list(town.id))[0].text == "Tell the clerk."
    expect town.planner.send(Server.planning.open(mill_yard(town.ann_id), sheets())) == "DP-0002"
  })
}
