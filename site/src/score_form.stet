// A reviewer's buttons for one criterion, and the form that they open.
import calls
import widgets/dialog
import widgets/toasts
import ../../share/schedule { Points }
import ../../src/case_file { CaseFile, ScoreRow }
import ../../src/drawings { Citation }
import ../../src/scoring { Award }
import ../../src/texts { Remark }
import ./form_parts { FormButtons, FormDialog }
import ./sheet_picker { SheetPicker }
import ./sheet_tag { SheetTag, current_citation, revision_label, unchecked }

// `known_submission` was the latest when the reviewer opened the proposal.
pub view ScoreButtons(file: CaseFile, row: ScoreRow, known_submission: Int) {
  live decision = calls.deciding_on(row.score)
  live verb = if row.score is none {
    "Score"
  } else if row.is_doubtful {
    "Look again"
  } else {
    "Change"
  }

  var is_scoring = false

  // The form stays if the proposal is certified meanwhile, so that the server can say so.
  if file.certified is none {
    <div class="row no-print">
      if row.score is not none {
        <button
          class="ghost small"
          aria-label="Withdraw: {row.criterion.title}"
          on.click={
            question = "Withdraw the score for {row.criterion.title}?"
            if await dialog.confirm(question, accept: "Withdraw it", is_destructive: true) {
              await Server.scoring.withdraw(file.id, row.criterion, @decision.seen)
            }
          }
        >
          "Withdraw"
        </button>
      }
      <button
        class="small"
        class.primary={row.is_doubtful}
        aria-label="{@verb}: {row.criterion.title}"
        on.click={@is_scoring = true}
      >
        {@verb}
      </button>
    </div>
  }
  if @is_scoring {
    <FormDialog
      class="roomy"
      aria-label="Scoring {row.criterion.title}"
      on.close={@is_scoring = false}
    >
      <ScoreForm
        file={file}
        row={row}
        known_submission={known_submission}
        on.cancel={@is_scoring = false}
        on.save={
          await Server.scoring.score(file.id, row.criterion, @decision.seen, value)
          @is_scoring = false
          toasts.show("Your score is on the board.", kind: :success)
        }
      />
    </FormDialog>
  }
}

view ScoreForm(file: CaseFile, row: ScoreRow, known_submission: Int, on.save: Award, on.cancel) {
  // The fields start from one score and stay with it. If they followed a colleague's change, those
  // that hadn't been touched would be saved with those that had.
  var original = row.score

  // A citation only moves to a later revision when the reviewer says that they've checked it.
  var citations: List<Citation> = row.score?.citations else []

  fn save(points: Points, finding: Remark) {
    await on.save(Award { points, citations: @citations, finding })
  }

  // allow(unchecked-edit): the save brings the score that was seen, and fails if that has changed.
  <form on.submit={await save(form)}>
    <hgroup>
      <h2>{row.criterion.title}</h2>
      <p>
        {file.details.name}
        if row.score is some(score) { " · {row.reviewer} gave {score.points} points" }
      </p>
    </hgroup>
    <fieldset name="points" class="choices">
      <legend>"What do the drawings show?"</legend>
      for step in row.criterion.steps().reversed() key step.points {
        <label>
          <input
            type="radio"
            name="points"
            value="{step.points}"
            checked={@original?.points == step.points}
            required
          />
          <span>"{step.standard} "</span>
          <b>"{step.points} points"</b>
        </label>
      }
    </fieldset>
    <CitationsField file={file} known_submission={known_submission} citations={edit @citations}/>
    <div>
      <label>
        "Finding, which the applicant can read"
        <textarea name="finding" value={@original?.finding else ""}></textarea>
      </label>
    </div>
    <FormButtons submit="Save score" on.cancel={on.cancel()}/>
  </form>
}

view CitationsField(file: CaseFile, known_submission: Int, edit citations: List<Citation>) {
  fn choose(numbers: List<Text>) {
    @citations = numbers.map(number => {
      if @citations.first_where(it => it.sheet == number) is some(cited) { return copy cited }
      match current_citation(file, number) {
        some(current) if current.revision <= known_submission => current
        else => Citation { sheet: number, revision: unchecked }
      }
    })
  }

  <SheetPicker
    id="cited"
    label="Sheets you relied on"
    sheets={file.sheets}
    chosen={@citations.map(it => it.sheet)}
    on.change={choose(value)}
  >
    view tag(number) {
      if @citations.first_where(it => it.sheet == number) is some(cited) {
        <SheetTag file={file} citation={cited}/>
      }
    }
  </SheetPicker>
  for i, cited in @citations key cited.sheet {
    match current_citation(file, cited.sheet) {
      none => <p class="alert warning">
        "{cited.sheet} isn't in the current set, so take it off the list."
      </p>
      some(current) => if current != cited {
        <div class="alert warning row">
          <span>
            if cited.revision == unchecked {
              "{cited.sheet} has changed since you opened this proposal."
            } else {
              "{cited.sheet} has been revised since it was cited."
            }
          </span>
          <button type="button" class="small end" on.click={@citations[i] = current}>
            "I've checked {current.sheet} {revision_label(file, current, current.revision)}"
          </button>
        </div>
      }
    }
  }
}
