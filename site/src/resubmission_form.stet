// The planner names the sheets that have changed, and sees what that will do before saving it.
import calls
import icons { Icon }
import widgets/toasts
import ../../src/case_file { CaseFile }
import ../../src/planning { SubmissionNumber, Transmittal }
import ./form_parts { FormButtons, FormDialog }
import ./impact { Impact }
import ./sheet_picker { SheetPicker }

pub view ResubmissionButton(file: CaseFile) {
  live decision = calls.deciding_on<SubmissionNumber>(file.submission)
  var is_open = false

  if file.certified is none {
    <button on.click={@is_open = true}><Icon name={icons.file_stack}/>"Record resubmission"</button>
  }
  if @is_open {
    <FormDialog class="roomy" aria-label="Resubmission" on.close={@is_open = false}>
      <ResubmissionForm
        file={file}
        on.cancel={@is_open = false}
        on.save={
          await Server.planning.resubmit(file.id, @decision.seen, value)
          @is_open = false
          toasts.show("The resubmission is recorded.", kind: :success)
        }
      />
    </FormDialog>
  }
}

// The sheet numbers in one field. Pressing "Record it" leaves the field, which moves `typed` into
// `chosen` before the save.
data SheetField { chosen: List<Text> = [], typed: Text? = none }

fn SheetField.named(self) -> List<Text> {
  if @typed is some(number) { @chosen + [number] } else { @chosen }
}

view ResubmissionForm(file: CaseFile, on.save: Transmittal, on.cancel) {
  var revised = SheetField {}
  var withdrawn = SheetField {}

  fn save(added: Text) {
    await on.save(Transmittal { revised: @revised.chosen, withdrawn: @withdrawn.chosen, added })
  }

  // allow(unchecked-edit): no field here starts from a saved value.
  <form on.submit={await save(form)}>
    <hgroup>
      <h2>"Submission {file.submission + 1}"</h2>
      <p>"Name the sheets that the architect has changed. This can't be undone."</p>
    </hgroup>
    <SheetPicker
      id="revised"
      label="Revised sheets"
      sheets={file.sheets.filter(it => not @withdrawn.chosen.has(it.number))}
      chosen={@revised.chosen}
      on.change={@revised.chosen = value}
      on.type={@revised.typed = value}
    />
    <SheetPicker
      id="withdrawn"
      label="Withdrawn sheets"
      sheets={file.sheets.filter(it => not @revised.chosen.has(it.number))}
      chosen={@withdrawn.chosen}
      on.change={@withdrawn.chosen = value}
      on.type={@withdrawn.typed = value}
    />
    <div>
      <label>
        "New sheets, one to a line"
        <textarea name="added" placeholder="A-205 Roof terrace Rev A"></textarea>
      </label>
    </div>
    <Impact file={file} changed={@revised.named() + @withdrawn.named()}/>
    <FormButtons submit="Record it" on.cancel={on.cancel()}/>
  </form>
}
