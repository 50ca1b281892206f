// Where a proposal stands against its target.
import locale
import ../../src/case_file { CaseFile }
import ./points { Figures, PointsBar, StageBadge }

pub view Standing(file: CaseFile, children: view()) {
  <div class="card standing">
    <div class="measure">
      <Figures tally={file.tally}/>
      <div><PointsBar tally={file.tally} shows_target={true}/></div>
    </div>
    <div class="row verdict">
      <StageBadge stage={file.stage}/>
      <p role="status">{verdict(file)}</p>
      children()
    </div>
  </div>
}

fn verdict(file: CaseFile) -> Text {
  certified = file.certified else return file.tally.verdict()
  area = file.details.bonus.extra_area(file.details.floor_area).with_commas()
  "{certified.planner} certified it on {locale.moment_date(certified.at)}, for {area} sq ft of extra floor area."
}
