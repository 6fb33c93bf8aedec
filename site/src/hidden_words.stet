// The mark on words that are hidden from the public, and the button that hides or shows them.
import icons { Icon }
import messages
import widgets/dialog
import ../../src/hiding
import ./story { Passage }

table Say                 | text: Literal? {
  hidden_by(name: Text)   | `Hidden from the public by {name}`
  hide                    | `Hide from the public`
  hide_these(words: Text) | `Hide from the public: {words}`
  show                    | `Show to the public`
  show_these(words: Text) | `Show to the public: {words}`
  sure                    | `Put these words back on the public board?`
  show_them               | `Show them`
}

Say is translated

pub view HiddenMark(passage: Passage) {
  :hidden_by(organizer) = passage.visibility else return

  <small class="hidden-mark"><Icon name={icons.eye_off}/>{say(:hidden_by(organizer))}</small>
}

// Hiding may be urgent, and can be undone. Showing asks first, since a slip would expose someone.
pub view HideButton(passage: Passage) {
  fn show() {
    if await dialog.confirm(say(:sure), detail: passage.text, accept: say(:show_them)) {
      await Server.hiding.show(passage.promise_id, passage.line)
    }
  }

  <div class="hide-button">
    if passage.visibility is not :public {
      <button class="small" aria-label={say(:show_these(passage.text))} on.click={await show()}>
        <Icon name={icons.eye}/>{say(:show)}
      </button>
    } else {
      <button
        class="small"
        aria-label={say(:hide_these(passage.text))}
        on.click={await Server.hiding.hide(passage.promise_id, passage.line)}
      >
        <Icon name={icons.eye_off}/>{say(:hide)}
      </button>
    }
  </div>
}
