// The figures and the bar that sum up some promises.
import icons { Icon }
import messages
import ../../src/board { Tally }
import ../../src/problems { Backlog }

table Say                   | text: Literal? {
  kept                      | `Kept`
  moved                     | `Moved`
  overdue                   | `Overdue`
  not_due                   | `Not due yet`
  on_time                   | `Kept on time`
  kept_late                 | `Kept late`
  about_kept(late: Int)     | `{late, plural, =0 {confirmed by residents} other {# of them late}}`
  about_moved               | `at least once`
  about_overdue             | `from the first date`
  about_not_due(total: Int) | `{total, plural, one {of # promise} other {of # promises}} in all`
  waiting                   | `Waiting for a date`
  longest_wait(days: Int)   | `the longest for {days, plural, one {# day} other {# days}}`
  none_waiting              | `none right now`
}

Say is translated

// On a page that lists the waiting threads, `waiting_list` is where their figure leads.
pub view Figures(tally: Tally, backlog: Backlog, waiting_list: Href? = none) {
  <dl class="figures">
    <Figure
      class="kept"
      label={say(:kept)}
      count={tally.kept}
      about={say(:about_kept(tally.kept_late))}
    />
    <Figure class="moved" label={say(:moved)} count={tally.moved} about={say(:about_moved)}/>
    <Figure
      class="overdue"
      label={say(:overdue)}
      count={tally.overdue}
      about={say(:about_overdue)}
    />
    <Figure
      label={say(:not_due)}
      count={tally.not_due}
      about={say(:about_not_due(tally.promised))}
    />
    <Figure
      class="waiting"
      label={say(:waiting)}
      count={backlog.count}
      about={longest_wait(backlog)}
      link={waiting_list}
    />
  </dl>
}

fn longest_wait(backlog: Backlog) -> Text {
  say(if backlog.longest is some(days) { :longest_wait(days) } else { :none_waiting })
}

view Figure(label: Str, count: Int, about: Str, link: Href? = none, ...div) {
  <div ...>
    <dt>
      if link is some(address) {
        <a href={address}>{label}<Icon class="screen-only" name={icons.arrow_down}/></a>
      } else {
        {label}
      }
    </dt>
    <dd class="count">"{count}"</dd>
    <dd class="muted">{about}</dd>
  </div>
}

data Segment { class: Literal, label: Text, count: Int }

// Moved promises have no segment, since each of them is in one of these.
fn segments(tally: Tally) -> List<Segment> {
  [
    Segment { class: "kept", label: say(:on_time), count: tally.kept - tally.kept_late },
    Segment { class: "kept-late", label: say(:kept_late), count: tally.kept_late },
    Segment { class: "overdue", label: say(:overdue), count: tally.overdue },
    Segment { class: "not-due", label: say(:not_due), count: tally.not_due },
  ]
}

pub view Bar(tally: Tally) {
  shown = segments(tally).filter(segment => segment.count > 0)
  description = shown.map(segment => "{segment.label}: {segment.count}").join(", ")

  <span class="bar" role="img" aria-label={description}>
    for segment in shown key segment.label {
      <span class={segment.class} style.flex-grow="{segment.count}"></span>
    }
  </span>
}

pub view Legend(tally: Tally) {
  <ul class="legend">
    for segment in segments(tally) key segment.label {
      <li><span class={segment.class}></span>{segment.label}</li>
    }
  </ul>
}
