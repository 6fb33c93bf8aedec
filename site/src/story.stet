// A promise's words and story, as its reader may have them. The server sends a public `Record`, and
// a member's `Card` has the names and the hidden words beside that. Only this file joins them.
import messages
import time { Date }
import ../../src/cards { Card, HiddenWords }
import ../../src/records { Deed, Record, Words }

table Say | text: Literal? {
  hidden  | `Hidden by an organizer`
}

Say is translated

// Hidden words are `withheld` on the public board. Members read them, with the name of the
// organizer who hid them.
pub type Visibility = public | withheld | hidden_by(Text)

// Something that a liaison wrote. If it's withheld, `text` is the notice that stands in its place.
// The server knows it by `promise_id` and `line`.
pub data Passage { promise_id: Text, line: Int, text: Text, visibility: Visibility }

// Only a move or a report has a `passage`.
pub data Step { day: Date, act: Deed, author: Text?, passage: Passage? }

// On the public board, it has no `liaison`, and its steps have no `author`.
pub data Story { made_on: Date, first_date: Date, liaison: Text?, steps: List<Step> }

// What was promised, as members read it.
pub fn what(card: Card) -> Passage {
  passage(card.record, promise_line, card.record.what, card.hidden)
}

pub fn public_what(record: Record) -> Passage { passage(record, promise_line, record.what, Map()) }

pub fn for_member(card: Card) -> Story {
  joined(card.record, card.liaison, card.authors, card.hidden)
}

pub fn for_public(record: Record) -> Story { joined(record, none, [], Map()) }

// A story's first line is the promise itself, and each step is a line after that, as in the
// server's `History.words`.
const promise_line = 0

fn joined(record: Record, liaison: Text?, authors: [Text], hidden: Map<Int, HiddenWords>) -> Story {
  steps = List.filled_by(record.events.size, i => {
    event = record.events[i]
    Step {
      day: event.day,
      act: event.act,
      author: authors.get(i),
      passage: match event.act {
        :moved(_, words) | :reported(words) => passage(record, promise_line + 1 + i, words, hidden)
        :confirmed(_) | :disputed => none
      },
    }
  })

  Story { made_on: record.made_on, first_date: record.first_date, liaison, steps }
}

fn passage(record: Record, line: Int, words: Words, hidden: Map<Int, HiddenWords>) -> Passage {
  (text, visibility): (Text, Visibility) = match (words, hidden.get(line)) {
    (:shown(written), _) => (written, :public)
    (:hidden, some(kept_back)) => (kept_back.text, :hidden_by(kept_back.organizer))
    (:hidden, none) => (say(:hidden), :withheld)
  }

  Passage { promise_id: record.version.id, line, text, visibility }
}
