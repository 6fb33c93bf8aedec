// The parts that forms are made of.
import messages
import widgets/dialog
import ../../src/lanes { Lane }

table Say | text: Literal? {
  cancel  | `Cancel`
}

Say is translated

// An input and its label. If what's typed is refused, Stet puts the reason after the label, inside
// the div.
pub view Field(label: Str, hint: Str = "", ...input) {
  <div>
    <label>{label} <input .../></label>
    if not hint.is_empty() { <small class="muted">{hint}</small> }
  </div>
}

pub view TextBox(label: Str, hint: Str = "", ...textarea) {
  <div>
    <label>{label} <textarea rows="3" ...></textarea></label>
    if not hint.is_empty() { <small class="muted">{hint}</small> }
  </div>
}

// `blank` is the first choice, which stands for no lane.
pub view LaneSelect(label: Str, blank: Str, lanes: List<Lane>, ...select) {
  <label>
    {label}
    <select ...>
      <option value="">{blank}</option>
      for lane in lanes { <option value={lane.id}>{lane.name}</option> }
    </select>
  </label>
}

pub view Buttons(submit: Str, on.cancel) {
  <footer>
    <button type="button" on.click={on.cancel()}>{say(:cancel)}</button>
    <button class="primary">{submit}</button>
  </footer>
}

// A dialog with something to fill in or choose. People tap beside one to put the keyboard away, so
// that doesn't close it. It's no alert, so a screen reader is told that it's a plain dialog.
pub view EntryDialog(on.close, children: view(), ...dialog) {
  <dialog.AlertDialog class="stack" role="dialog" on.close={on.close()} ...>
    children()
  </dialog.AlertDialog>
}
