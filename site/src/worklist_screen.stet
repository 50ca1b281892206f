// What each department still has to do, with second looks before first ones.
import fields
import time
import extra/data_table
import widgets/tabs
import ../../share/schedule { Department }
import ../../src/account
import ../../src/board { BoardRow, Review }
import ./dates { HearingDate }
import ./departments { DepartmentName }
import ./layout { Shell }
import ./paging { Paging }

data Job { id: Text, proposal: Text, hearing: time.Date, review: Review }

Job is fields.Fields

view WorklistScreen(edit department: Department? = none) at "/worklist" in Shell {
  live rows = await Server.board.rows()
  live me = await Server.account.me()
  live shown = @department else @me.powers.department else Department.housing

  <title>"Worklist"</title>
  <header>
    <hgroup>
      <h1>"Worklist"</h1><p>"What each department has left to do before the hearings."</p>
    </hgroup>
  </header>
  <div>
    <tabs.Tabs
      id="departments"
      aria-label="Departments"
      items={Department.all}
      selected={@shown}
      on.select={@department = value}
    >
      view label(item) {
        <DepartmentName department={item}/>
        " "
        <span class="badge">"{jobs_for(item, @rows).size}"</span>
      }
    </tabs.Tabs>
    <tabs.Panel id="departments">
      <JobTable key={@shown} jobs={jobs_for(@shown, @rows)}/>
    </tabs.Panel>
  </div>
}

fn jobs_for(department: Department, rows: [BoardRow]) -> List<Job> {
  var jobs = List<Job>()
  for row in rows {
    for review in row.reviews.filter(it => it.criterion.department == department) {
      jobs.push(Job { id: row.id, proposal: row.name, hearing: row.hearing, review })
    }
  }

  jobs.sorted_by(job => (not job.review.is_second_look, job.hearing))
}

view JobTable(jobs: List<Job>) {
  live columns = [
    data_table.column("proposal", "Proposal", cell_class: "wrap"),
    data_table.column("review.criterion", "Criterion"),
    data_table.column("review.is_second_look", "Needs", cell_class: "wrap"),
    data_table.column("hearing", "Hearing"),
    data_table.column("review.points", "Points at stake"),
  ]
  live table = data_table.table(jobs, job => "{job.id} {job.review.criterion.name}", @columns)

  <data_table.Table table={@table} label="Reviews to do" empty="This department is up to date.">
    view cell(job, field) {
      match field {
        "proposal" => <a class="row-link" href="/proposals/{job.id}">{job.proposal}</a>
        "review.criterion" => "{job.review.criterion.title}"
        "review.is_second_look" => <Need review={job.review}/>
        "hearing" => <HearingDate day={job.hearing}/>
        else => "{job.review.points}"
      }
    }
  </data_table.Table>
  <Paging table={@table}/>
}

view Need(review: Review) {
  if review.is_second_look {
    <span class="badge warning">"Second look"</span>
    <small class="muted">" {review.changed_sheets} changed"</small>
  } else {
    <span class="badge">"First look"</span>
  }
}
