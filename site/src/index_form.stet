// The planner pastes the architect's index, and sees what that will do before saving it.
import calls { Seen }
import icons { Icon }
import widgets/toasts
import ../../src/case_file { CaseFile }
import ../../src/index_comparing { Answer, Question }
import ../../src/index_saving { Comparison, PastedIndex, Preview }
import ./form_parts { FormButtons, FormDialog }
import ./index_preview { Outcome, Questions }
import ./sheet_picker { SheetPicker }

table Extent | label: Str             | hint: Str {
  whole_set  | "The whole set"        | "A sheet that's left out is withdrawn."
  only_sent  | "Only the sheets sent" | "A sheet that's left out stays as it is."
}

pub view IndexButton(file: CaseFile) {
  var is_open = false

  if file.certified is none {
    <button on.click={@is_open = true}><Icon name={icons.clipboard_paste}/>"Paste an index"</button>
  }
  if @is_open {
    <FormDialog class="roomy growing" aria-label="Index" on.close={@is_open = false}>
      <IndexForm file={file} on.close={@is_open = false}/>
    </FormDialog>
  }
}

view IndexForm(file: CaseFile, on.close) {
  var text = ""
  var extent: Extent? = none
  var called_revised: List<Text> = []
  var answers = Map<Question, Answer>()
  var preview: Preview? = none

  // Each answer redraws the preview, but mustn't slip in a colleague's change unannounced.
  var seen_edition = 0

  live pasted = PastedIndex {
    text: @text,
    is_whole_set: @extent == :whole_set,
    called_revised: @called_revised,
    answers: @answers,
  }

  fn show_preview() {
    shown = await Server.index_saving.preview(file.id, @pasted)
    @seen_edition = shown.comparison.edition
    @preview = shown
  }

  action follow_answers() {
    restart if running
    @preview = await Server.index_saving.preview(file.id, @pasted)
  }

  fn drop_preview() {
    follow_answers.stop()
    @preview = none
  }

  fn save(shown: Preview) {
    // allow(unchecked-edit): no refresh changes the preview, so the server's check is enough.
    seen = Seen.of(Comparison { ..shown.comparison, edition: @seen_edition })
    await Server.index_saving.record(file.id, seen, @pasted) catch error {
      if error.code == "changed_elsewhere" { await show_preview() }
      fail error
    }

    toasts.show("The index is recorded.", kind: :success)
    await on.close()
  }

  <form
    on.submit={
      if @extent is none {
        fail calls.invalid("Say which sheets this index lists.", field: "extent")
      }
      await show_preview()
    }
  >
    <hgroup>
      <h2>"Record from an index"</h2>
      <p>"Its revision marks say which sheets have changed."</p>
    </hgroup>
    <div>
      <label>
        "The index, with a sheet's number, title and mark on each line"
        <textarea
          class="sheet-index"
          name="index"
          placeholder="A-101 Site plan Rev C"
          value={edit @text}
          on.input={drop_preview()}
        ></textarea>
      </label>
    </div>
    <fieldset name="extent">
      <legend>"What does it list?"</legend>
      for choice in Extent.all {
        <label>
          <input
            type="radio"
            name="extent"
            checked={@extent == choice}
            on.change={
              @extent = choice
              drop_preview()
            }
          />
          <span>{choice.label} ". " <span class="muted">{choice.hint}</span></span>
        </label>
      }
    </fieldset>
    <SheetPicker
      id="called-revised"
      label="Sheets that were revised without a new mark, if any"
      sheets={file.sheets}
      chosen={@called_revised}
      on.change={
        @called_revised = value
        drop_preview()
      }
    />
    if @preview is none { <FormButtons submit="Preview" on.cancel={on.close()}/> }
  </form>
  if @preview is some(shown) {
    <form class="index-preview" aria-label="Preview" on.submit={await save(shown)}>
      if not shown.questions.is_empty() {
        <Questions
          questions={shown.questions}
          answers={@answers}
          on.answer={
            @answers = value
            follow_answers()
          }
        />
      }
      <Outcome file={file} preview={shown}/>
      <FormButtons submit="Record it" on.cancel={on.close()}/>
    </form>
  }
}
