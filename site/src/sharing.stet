// The buttons that take a lane's record out of the app, to a group chat or onto a wall.
import browser
import icons { Icon }
import messages
import page
import widgets/toasts
import ../../src/board { LaneBoard }
import ./story

table Say                        | text: Literal? {
  copy_summary                   | `Copy a summary`
  print                          | `Print`
  score(lane: Text, kept: Int, moved: Int, overdue: Int) | `Sewer promises in {lane}: {kept} kept, {moved} moved, {overdue} overdue.`
  backlog(count: Int, days: Int) | `Waiting for a date: {count}, the longest for {days, plural, one {# day} other {# days}}`
  late(what: Text, days: Int)    | `• {what}: {days, plural, one {# day} other {# days}} overdue`
  copied                         | `Copied. Paste it into your lane's group chat.`
  not_copied                     | `This browser wouldn't copy it.`
}

Say is translated

pub view ShareButtons(shown: LaneBoard) {
  fn copy_summary() {
    if await page.Clipboard.write("{summary(shown)}\n{window.origin}/lanes/{shown.lane.id}") {
      toasts.show(say(:copied), kind: :success)
    } else {
      toasts.show(say(:not_copied), kind: :error)
    }
  }

  <button on.click={await copy_summary()}><Icon name={icons.share_2}/>{say(:copy_summary)}</button>
  <button class="wide-only" on.click={window.print()}>
    <Icon name={icons.printer}/>{say(:print)}
  </button>
}

fn summary(shown: LaneBoard) -> Text {
  var lines: List<Text> = [
    say(:score(shown.lane.name, shown.tally.kept, shown.tally.moved, shown.tally.overdue)),
  ]
  if shown.backlog.longest is some(days) { lines.push(say(:backlog(shown.backlog.count, days))) }
  for record in shown.promises {
    if record.is_overdue {
      lines.push(say(:late(story.public_what(record).text, record.days_late)))
    }
  }

  lines.map(line => one_plain_line(line)).join("\n")
}

// In a chat, a break in what someone typed would add a line of their own, and a direction control
// would reorder the figures after it.
fn one_plain_line(text: Str) -> Text {
  var line = ""
  for c in text.replace("\r\n", "\n").chars {
    if breaks_line(c) { line.push(' ') } else if not controls_direction(c) { line.push_char(c) }
  }

  line
}

fn breaks_line(c: Char) -> Bool {
  c is '\n'..='\r' | '\u{1c}'..='\u{1e}' | '\u{85}' | '\u{2028}' | '\u{2029}'
}

fn controls_direction(c: Char) -> Bool {
  c is '\u{61c}' | '\u{200e}' | '\u{200f}' | '\u{202a}'..='\u{202e}' | '\u{2066}'..='\u{2069}'
}
