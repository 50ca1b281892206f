import server/scenarios
import ./board
import ./case_file
import ./helpers/town { Town }
import ./helpers/users { invited, signed_in }
import ./helpers/values { day }
import ./main { play }

with scenarios

test "only an admin loads the samples, and only once" {
  play(() => {
    (admin, (pat, _)) = (signed_in("admin"), invited("pat", :planner))
    expect pat.send(Server.sample_data.load()) fails e and e.message == "Only an admin can do that."
    admin.send(Server.sample_data.load())
    expect admin.send(Server.sample_data.load()) fails e and e.message.contains("empty board")
    stages = pat.send(Server.board.rows()).map(row => pat.send(Server.case_file.get(row.id)).stage)
    expect stages == [:in_doubt, :ready, :certified, :in_doubt, :short, :in_review]
  })
}

test "the samples can't be mixed in with a real proposal" {
  play(() => {
    _ = Town()
    expect signed_in("admin").send(Server.sample_data.load()) fails e
      and e.message.contains("empty board")
  })
}

test "on any day of the week, the samples' histories are past and their hearings are to come" {
  today = day("2027-03-0{each(1..8)}")
  for sample in cases.all(today) {
    expect sample.history.all(entry => entry.at < today.start_of_day())
    expect sample.proposal.details.hearing > today
  }
}

test "every sheet of every sample has a mark" {
  for sample in cases.all(day("2027-03-01")) {
    expect sample.proposal.drawings.sheets.all((_, sheet) => sheet.mark is not none)
  }
}
