// What the forms share.
import widgets/dialog
import ../../share/plan { WaypointId }
import ../../src/traverses { Sheet }

// An input and its label. If what's typed is refused, Stet puts the reason after the label, inside
// the div.
pub view Field(label: Str, ...input) {<div><label>{label} <input .../></label></div>}

pub view WaypointOptions(sheet: Sheet, ids: [WaypointId]) {
  for id in ids key id {
    <option value="{Int(id)}">{sheet.plan.label(id)}</option>
  }
}

// A dialog around one form. A stray click outside doesn't close it.
pub view FormDialog(title: Str, on.close, children: view()) {
  <dialog.AlertDialog class="form-dialog" aria-label={title} on.close={on.close()}>
    <h2>{title}</h2>
    children()
  </dialog.AlertDialog>
}

// `children` is for a button that stands apart from the rest, such as Remove.
pub view FormButtons(submit: Str, on.cancel, children: view() = view() {}) {
  <footer>
    <span class="apart">children()</span>
    <button type="button" on.click={on.cancel()}>"Cancel"</button>
    <button class="primary">{submit}</button>
  </footer>
}

pub view ApprovalWarning(sheet: Sheet) {
  if sheet.approval is not none {
    <p class="alert warning">"This will remove the head guide's approval."</p>
  }
}
