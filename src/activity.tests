import calls { Seen }
import time
import server/scenarios { TestClient, checkpoint, move_clock }
import ./board
import ./helpers/town { Town, fully_cited_town }
import ./helpers/users { planner, signed_in }
import ./helpers/values { award, day, only_sent, revising, unscored }
import ./main { play }
import ./notes
import ./planning { SubmissionNumber }
import ./scoring

with scenarios

// The proposal's last activity, whether it's on the board or in the archive.
fn sent_to(viewer: TestClient, id: Str) -> Activity {
  rows = viewer.send(Server.board.rows()) + viewer.send(Server.board.rows(true))
  copy (rows.first_where(it => it.id == id) else panic("it isn't listed")).last_activity
}

type Step =
  | score
  | withdraw
  | resubmit
  | index
  | edit_details
  | note
  | certify
  | reopen
  | archive
  | put_back
  | look
  | save_unchanged
  | be_refused

type Steps = List<Step> where it.size <= 10

// Returns the name of whoever saved something, or none if nothing was. Max runs this town.
fn take_step(town: Town, parks: TestClient, step: Step, number: Int) -> Text? {
  (max, id, file) = (town.planner, town.id, town.file())
  {
    match step {
      :score => town.score(parks, :tree_cover, 10, ["L-101"])
      :withdraw => parks.send(Server.scoring.withdraw(id, :tree_cover, town.seen(:tree_cover)))
      :resubmit => town.revise(["A-201"])
      :index => town.retitle("A-101 Site plan {number} Rev B")
      :edit_details => town.amend(it => { it.summary = "Draft {number}." })
      :note => max.send(Server.notes.add(id, "Note {number}."))
      :certify => town.certify()
      :reopen => town.reopen()
      :archive => {
        town.archive()
        if file.is_archived { return none }
      }
      :put_back => {
        max.send(Server.planning.set_archived(id, town.version(), false))
        if not file.is_archived { return none }
      }
      :look => {
        _ = (town.history(), max.send(Server.notes.list(id)))
        _ = town.preview(only_sent("A-101 Site plan Rev Z"))
        return none
      }
      :save_unchanged => {
        town.amend(_ => {})
        return none
      }
      :be_refused => {
        expect town.ann.send(Server.notes.add(id, "Hello")) fails _
        wrong = Seen.of<SubmissionNumber>(file.submission + 1)
        expect max.send(Server.planning.resubmit(id, wrong, revising(["A-201"]))) fails _
        expect parks.send(
          Server.scoring.score(id, :heritage, unscored(), award(7, ["A-101"]))
        ) fails _
        expect town.record(only_sent("L-101 Planting Rev A")) fails _
        return none
      }
    }
  } catch _ {
    return none
  }

  if step is :score | :withdraw { "parks" } else { "max" }
}

// Takes a step each day, and compares the boards with a diary of who last saved something. Returns
// how many steps were saved.
fn check_against_diary(steps: [Step]) -> Int {
  var saved_count = 0
  play(() => {
    (opened, parks) = (fully_cited_town(), signed_in("parks"))
    town = opened.run_by(planner("max"))
    other_id = opened.with_proposal("Kiln Court", day("2027-04-07")).id
    other = sent_to(town.planner, other_id)
    var for_staff = Text("2027-03-01 environment"), for_ann = copy for_staff
    for i, step in steps {
      move_clock(24h)
      if take_step(town, parks, step, i) is some(name) {
        for_staff = "2027-03-{(i + 2).zero_pad(2)} {name}"
        if step is not :note { for_ann = for_staff }
        saved_count += 1
      }

      for (viewer, expected) in [
        (town.planner, for_staff),
        (parks, for_staff),
        (town.ann, for_ann),
      ] {
        sent = sent_to(viewer, town.id)
        expect "{time.date(sent.at)} {sent.who}" == expected
      }

      expect sent_to(town.planner, other_id) == other
    }
  })

  saved_count
}

test "the last activity is the last thing that was saved, and for an applicant never a note" (
  steps: Steps,
) {
  set_time_limit(2m)
  _ = check_against_diary(steps)
}

test "each kind of save is activity, and looking, being refused or changing nothing isn't" {
  saved_count = check_against_diary([
    :look, :withdraw, :save_unchanged, :note, :be_refused, :score, :score, :note, :note, :index,
    :edit_details, :certify, :resubmit, :note, :reopen, :resubmit, :put_back, :archive, :archive,
    :note, :put_back,
  ])
  expect saved_count == 15
}
