// A liaison's words, which an organizer may have hidden from the public. Only a member's screens
// have a `HiddenWords` to pass.
import icons { Icon }
import messages
import ../../src/cards { Card, HiddenWords }
import ../../src/records { Words }

table Say               | text: Literal? {
  hidden                | `Hidden by an organizer`
  hidden_by(name: Text) | `Hidden from the public by {name}`
}

Say is translated

pub fn text(words: Words, hidden: HiddenWords? = none) -> Text {
  match words {
    :shown(written) => written
    :hidden => hidden?.text else say(:hidden)
  }
}

// A promise's own words, as members read them.
pub fn what(card: Card) -> Text { text(card.record.what, hidden: card.hidden.get(0)) }

pub view HiddenMark(hidden: HiddenWords?) {
  organizer = hidden?.organizer else return

  <small class="hidden-mark"><Icon name={icons.eye_off}/>{say(:hidden_by(organizer))}</small>
}
