// A planner's button for certifying a proposal, or for reopening one.
import calls
import icons { Icon }
import widgets/dialog
import ../../src/case_file { CaseFile }
import ../../src/certifying
import ./form_parts { FormButtons, FormDialog }

pub view CertifyButtons(file: CaseFile) {
  live decision = calls.deciding_on(file.version)
  var is_reopening = false

  fn certify() {
    is_sure = await dialog.confirm(
      "Certify {file.details.name}?",
      detail: "It has {file.tally.firm} firm points against a target of {file.tally.target}. Its scores, drawings and details will be locked, though its hearing can still move.",
      accept: "Certify it",
    )
    if is_sure { await Server.certifying.certify(file.id, @decision.seen) }
  }

  if file.stage is :certified {
    <button class="no-print" on.click={@is_reopening = true}>"Reopen"</button>
  } else {
    <button class="primary no-print" disabled={file.stage is not :ready} on.click={await certify()}>
      <Icon name={icons.stamp}/>
      "Certify"
    </button>
  }
  if @is_reopening {
    <FormDialog aria-label="Reopening" on.close={@is_reopening = false}>
      <form
        on.submit={
          await Server.certifying.reopen(file.id, @decision.seen, form)
          @is_reopening = false
        }
      >
        <hgroup>
          <h2>"Reopen {file.details.name}?"</h2>
          <p>"This cancels its certificate, and unlocks its scores, drawings and details."</p>
        </hgroup>
        <div>
          <label>
            "Reason, which the applicant can read" <textarea name="reason" required></textarea>
          </label>
        </div>
        <FormButtons submit="Reopen it" on.cancel={@is_reopening = false}/>
      </form>
    </FormDialog>
  }
}
