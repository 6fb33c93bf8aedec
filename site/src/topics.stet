// The kinds of problem that a thread can be about.
import icons
import messages
import ../../src/threads { Topic }

table Say    | text: Literal? {
  trench     | `Open trench`
  steps      | `Blocked steps`
  connection | `Missing connection`
  leak       | `Leak or smell`
  other      | `Something else`
}

Say is translated

pub fn name(topic: Topic) -> Text {
  say(match topic {
    :trench => :trench
    :steps => :steps
    :connection => :connection
    :leak => :leak
    :other => :other
  })
}

pub view TopicIcon(topic: Topic) {
  drawing = match topic {
    :trench => icons.construction
    :steps => icons.footprints
    :connection => icons.house_plug
    :leak => icons.droplets
    :other => icons.message_circle
  }

  <span class="topic-icon"><icons.Icon name={drawing}/></span>
}
