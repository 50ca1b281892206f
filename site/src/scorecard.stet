// A proposal's scores, by department, each with the sheets that it rests on.
import locale
import ../../share/schedule { Department }
import ../../src/case_file { CaseFile, ScoreRow }
import ../../src/drawings { Citation }
import ./departments { DepartmentName }

pub view Scorecard(file: CaseFile) {
  for department in Department.all {
    <div class="department-scores">
      <h3><DepartmentName department={department}/></h3>
      <ul>
        for row in file.scorecard if row.criterion.department == department {
          <CriterionRow file={file} row={row}/>
        }
      </ul>
    </div>
  }
}

view CriterionRow(file: CaseFile, row: ScoreRow) {
  live is_doubtful = not row.superseded.is_empty()

  <li class="criterion" class.is-doubtful={@is_doubtful}>
    <p class="score">
      <b>
        if row.score is some(score) { "{score.points}" } else { "–" }
      </b>
      " / {row.criterion.most()}"
    </p>
    <div class="grounds">
      <h4>
        {row.criterion.title}
        " "
        if row.score is none {
          <span class="badge">"Unreviewed"</span>
        } else if @is_doubtful {
          <span class="badge warning">"Doubtful"</span>
        } else {
          <span class="badge success">"Firm"</span>
        }
      </h4>
      <Grounds file={file} row={row}/>
    </div>
  </li>
}

view Grounds(file: CaseFile, row: ScoreRow) {
  score = row.score else return

  <p>"{row.criterion.standard_for(score.points)}. " <span class="muted">{score.finding}</span></p>
  <div class="cited">
    for citation in score.citations key citation.sheet {
      <SheetTag file={file} citation={citation}/>
    }
    <small class="muted">"{row.reviewer}, {locale.moment_date(score.scored_at)}"</small>
  </div>
}

pub view SheetTag(file: CaseFile, citation: Citation) {
  live current = file.sheets.first_where(sheet => sheet.number == citation.sheet)

  <span
    class="sheet-tag"
    class.superseded={@current?.revision != citation.revision}
    data-tip={@current?.title}
  >
    <b>{citation.sheet}</b>
    match @current?.revision {
      none => " withdrawn"
      some(revision) if revision != citation.revision => " rev {citation.revision} → {revision}"
      else => " rev {citation.revision}"
    }
  </span>
}
