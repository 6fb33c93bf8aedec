// A promise as members get it, in its thread and on "For you".
import messages
import time { Date }
import ../../src/cards { Card }
import ./promise_actions { OpenForm, PromiseActions }
import ./promise_view { PromiseView }
import ./story

table Say             | text: Literal? {
  made_to(lane: Text) | `This was promised to {lane}. It's counted there, and only that lane's residents can confirm it.`
}

Say is translated

// `children` go above its buttons, and `footer` below them.
pub view PromiseCard(card: Card, today: Date, on.open: OpenForm, children: view(), footer: view()) {
  <PromiseView record={card.record} what={story.what(card)}>
    if card.record.lane.id != card.thread_lane.id {
      <p class="alert other-lane">{say(:made_to(card.record.lane.name))}</p>
    }
    children()
    <PromiseActions card={card} today={today} on.open={on.open(value)}/>
    footer()
  </PromiseView>
}
