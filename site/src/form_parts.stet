// What the forms share.
import widgets/dialog

// An input and its label. If what's typed is refused, Stet puts the reason after the label, inside
// the div.
pub view Field(label: Str, ...input) {<div><label>{label} <input .../></label></div>}

// Escape closes this, and a click outside doesn't.
pub view FormDialog(on.close, children: view(), ...dialog) {
  <dialog.AlertDialog role="dialog" on.close={on.close()} ...>children()</dialog.AlertDialog>
}

pub view FormButtons(submit: Str, on.cancel) {
  <footer>
    <button type="button" on.click={on.cancel()}>"Cancel"</button>
    <button class="primary">{submit}</button>
  </footer>
}
