// The warning of points in doubt, for a resubmission by hand or from an index.
import ../../src/case_file { CaseFile }

// `changed` has the numbers of the sheets that would be revised or withdrawn.
pub view Impact(file: CaseFile, changed: List<Text>) {
  live affected = file.scorecard.filter(row => {
    row.score is some(score)
      and not row.is_doubtful
      and score.citations.any(it => changed.has(it.sheet))
  })

  live points = @affected.sum(row => Int(row.score?.points else 0))

  <div class="alert impact" class.warning={not @affected.is_empty()} role="status">
    if @affected.is_empty() {
      <p>"No firm score rests on the sheets named so far."</p>
    } else {
      <strong>"This puts {@points} firm points in doubt."</strong>
      <ul>
        for row in @affected {
          <li>
            "{row.criterion.title}: {row.score?.points else 0} points, from {row.reviewer} in {row.criterion.department.title}"
          </li>
        }
      </ul>
    }
  </div>
}
