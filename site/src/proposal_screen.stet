// One proposal: where it stands, and then its scores, drawings and history.
import calls
import icons { Icon }
import locale
import widgets/tabs
import ../../src/account
import ../../src/case_file { CaseFile }
import ../../src/history
import ../../src/planning
import ./certify_buttons { CertifyButtons }
import ./hearing_privacy { NeverProjected }
import ./history_list { HistoryList }
import ./index_form { IndexButton }
import ./layout { Shell }
import ./resubmission_form { ResubmissionButton }
import ./scorecard { Scorecard }
import ./sheet_table { SheetTable }
import ./staff_notes { NoteCount, StaffNotes }
import ./standing { Standing }

table Tab  | label: Str {
  scores   | "Scores"
  drawings | "Drawings"
  history  | "History"
  notes    | "Staff notes"
}

view ProposalScreen(id: Text, edit tab: Tab = :scores) at "/proposals/{id}" in Shell {
  live file = await Server.case_file.get(id)
  live lines = await Server.history.lines(id)
  live me = await Server.account.me()
  live offered = Tab.all.filter(it => it is not :notes or @me.powers.is_staff)
  live shown = if @offered.has(@tab) { @tab } else { Tab.scores }

  // The screen follows resubmissions, but the drawings on a reviewer's desk don't.
  var known_submission = @file.submission

  <title>{@file.details.name}</title>
  <header>
    <hgroup>
      <h1>{@file.details.name}</h1>
      <p>{@file.details.summary}</p>
    </hgroup>
    if @me.powers.may_plan { <PlannerButtons file={@file}/> }
  </header>
  if @file.is_archived {
    <p class="alert">"This proposal is archived, so it's on no board, worklist or agenda."</p>
  }
  <Facts file={@file}/>
  <Standing file={@file}>
    if @me.powers.may_plan { <CertifyButtons file={@file}/> }
  </Standing>
  <div>
    <tabs.Tabs
      id="file"
      aria-label="Case file"
      class="no-print"
      items={@offered}
      selected={@shown}
      on.select={@tab = value}
    >
      view label(item) {
        {item.label}
        if item is :notes { <NoteCount id={id}/> }
      }
    </tabs.Tabs>
    <tabs.Panel id="file">
      match @shown {
        :scores => <Scorecard
          file={@file}
          known_submission={@known_submission}
          own_department={@me.powers.department}
        />
        :drawings => <SheetTable file={@file}/>
        :history => <HistoryList lines={@lines}/>
        :notes => {}
      }

      // The notes stay drawn behind the other tabs, so that a half-written one isn't disturbed.
      if @me.powers.is_staff {
        <NeverProjected is_shown={@shown is :notes}><StaffNotes id={id}/></NeverProjected>
      }
    </tabs.Panel>
  </div>
}

view Facts(file: CaseFile) {
  live details = file.details
  live extra_area = @details.bonus.extra_area(@details.floor_area)

  <dl class="facts">
    <div>
      <dt>"Case"</dt>
      <dd>
        {file.id} if file.is_sample { " (sample)" }
      </dd>
    </div>
    <div><dt>"Site"</dt><dd>{@details.address}</dd></div>
    <div><dt>"Applicant"</dt><dd>{file.applicant}</dd></div>
    <div>
      <dt>"Extra floor area"</dt>
      <dd>
        "{@extra_area.with_commas()} sq ft ({@details.bonus.percent}% of {@details.floor_area.with_commas()})"
      </dd>
    </div>
    <div><dt>"Drawing set"</dt><dd>"Submission {file.submission}"</dd></div>
    <div><dt>"Hearing"</dt><dd>{locale.date(@details.hearing)}</dd></div>
  </dl>
}

view PlannerButtons(file: CaseFile) {
  live decision = calls.deciding_on(file.version)

  <div class="row no-print">
    <button
      class="ghost"
      on.click={await Server.planning.set_archived(file.id, @decision.seen, not file.is_archived)}
    >
      <Icon name={icons.archive}/>
      if file.is_archived { "Put back on the board" } else { "Archive" }
    </button>
    <a class="button ghost" href="/proposals/{file.id}/edit"><Icon name={icons.pencil}/>"Edit"</a>
    <ResubmissionButton file={file}/>
    <IndexButton file={file}/>
  </div>
}
