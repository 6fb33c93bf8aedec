// A liaison's words, which an organizer may have hidden from the public. Only a member's screens
// have a `HiddenWords` to pass.
import icons { Icon }
import messages
import widgets/dialog
import ../../src/cards { Card, HiddenWords }
import ../../src/hiding
import ../../src/records { Words }

table Say                 | text: Literal? {
  hidden                  | `Hidden by an organizer`
  hidden_by(name: Text)   | `Hidden from the public by {name}`
  hide                    | `Hide from the public`
  hide_these(words: Text) | `Hide from the public: {words}`
  show                    | `Show to the public`
  show_these(words: Text) | `Show to the public: {words}`
  sure                    | `Put these words back on the public board?`
  show_them               | `Show them`
}

Say is translated

pub fn text(words: Words, hidden: HiddenWords? = none) -> Text {
  match words {
    :shown(written) => written
    :hidden => hidden?.text else say(:hidden)
  }
}

// A promise's own words, as members read them.
pub fn what(card: Card) -> Text { text(card.record.what, hidden: card.hidden.get(0)) }

pub view HiddenMark(hidden: HiddenWords?) {
  organizer = hidden?.organizer else return

  <small class="hidden-mark"><Icon name={icons.eye_off}/>{say(:hidden_by(organizer))}</small>
}

// Hiding may be urgent, and can be undone. Showing asks first, since a slip would expose someone.
pub view HideButton(promise_id: Text, line: Int, words: Text, is_hidden: Bool) {
  fn show() {
    if await dialog.confirm(say(:sure), detail: words, accept: say(:show_them)) {
      await Server.hiding.show(promise_id, line)
    }
  }

  <div class="hide-button">
    if is_hidden {
      <button class="small" aria-label={say(:show_these(words))} on.click={await show()}>
        <Icon name={icons.eye}/>{say(:show)}
      </button>
    } else {
      <button
        class="small"
        aria-label={say(:hide_these(words))}
        on.click={await Server.hiding.hide(promise_id, line)}
      >
        <Icon name={icons.eye_off}/>{say(:hide)}
      </button>
    }
  </div>
}
