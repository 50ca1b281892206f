// A proposal's scores, by department, each with the sheets that it rests on.
import locale
import ../../share/schedule { Department }
import ../../src/case_file { CaseFile, ScoreRow }
import ./departments { DepartmentName }
import ./points { doubt_label }
import ./score_form { ScoreButtons }
import ./sheet_tag { SheetTag }

// `own_department` is the reader's, if they're a reviewer, and comes first.
pub view Scorecard(file: CaseFile, known_submission: Int, own_department: Department?) {
  for department in Department.all.sorted_by(it => it != own_department) {
    <div class="department-scores">
      <h3><DepartmentName department={department}/></h3>
      <ul>
        for row in file.scorecard if row.criterion.department == department {
          <CriterionRow
            file={file}
            row={row}
            known_submission={known_submission}
            may_score={own_department == department}
          />
        }
      </ul>
    </div>
  }
}

view CriterionRow(file: CaseFile, row: ScoreRow, known_submission: Int, may_score: Bool) {
  <li class="criterion" class.is-doubtful={row.is_doubtful}>
    <p class="score">
      <b>
        if row.score is some(score) { "{score.points}" } else { "–" }
      </b>
      " / {row.criterion.most()}"
    </p>
    <div class="grounds">
      <h4>
        {row.criterion.title}
        " "
        if row.score is none {
          <span class="badge">"Unreviewed"</span>
        } else if row.is_doubtful {
          <span class="badge warning">{doubt_label(file.stage)}</span>
        } else {
          <span class="badge success">"Firm"</span>
        }
      </h4>
      <Grounds file={file} row={row}/>
    </div>
    if may_score {
      <ScoreButtons file={file} row={row} known_submission={known_submission}/>
    }
  </li>
}

view Grounds(file: CaseFile, row: ScoreRow) {
  score = row.score else return

  <p>"{row.criterion.standard_for(score.points)}. " <span class="muted">{score.finding}</span></p>
  <div class="cited">
    for citation in score.citations key citation.sheet {
      <SheetTag file={file} citation={citation}/>
    }
    <small class="muted">"{row.reviewer}, {locale.moment_date(score.scored_at)}"</small>
  </div>
}
