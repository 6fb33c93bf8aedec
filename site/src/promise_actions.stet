// The buttons under a promise. The server says which of them this person gets.
import calls
import icons { Icon }
import locale
import messages
import time { Date }
import widgets/toasts
import ../../src/access { Action }
import ../../src/cards { Card }
import ../../src/promises
import ../../src/records { Record }
import ./form_parts { EntryDialog }
import ./hidden_words { HiddenMark }
import ./promise_forms { ConfirmForm, DisputeForm, MoveForm, ReportForm, ask_to_confirm }
import ./story

table Say                  | text: Literal? {
  is_it_done(day: Text)    | `The project reported this done on {day}. Is it done now?`
  lane_decides(lane: Text) | `It counts as kept once two residents of {lane} confirm it.`
  confirm                  | `Yes, it's done`
  dispute                  | `No, it isn't`
  dispute_later            | `Dispute it`
  move                     | `Move the date`
  report                   | `Report it done`
  thanks                   | `Thank you. Your word has been counted.`
}

Say is translated

// A form that someone has opened, and its promise as it was then. The screen keeps this, and not
// the card, since a neighbor's answer can move the card to another list or take it off the screen.
pub data OpenForm { action: Action, card: Card }

pub view PromiseActions(card: Card, today: Date, on.open: OpenForm) {
  live decision = calls.deciding_on(card.record.version)

  fn open(action: Action) { on.open(OpenForm { action, card }) }

  // On the report's own day, there's no other day to give.
  fn confirm() {
    if reported_on(card.record) != today { return open(:confirm) }
    if not await ask_to_confirm(story.what(card).text) { return }
    await Server.promises.confirm(@decision.seen)
    toasts.show(say(:thanks), kind: :success)
  }

  if card.needs_answer {
    <div class="question stack">
      <p>{say(:is_it_done(locale.date(reported_on(card.record))))}</p>
      <div class="row">
        <button class="primary" on.click={await confirm()}>
          <Icon name={icons.check}/>{say(:confirm)}
        </button>
        <button on.click={open(:dispute)}><Icon name={icons.x}/>{say(:dispute)}</button>
      </div>
    </div>
  } else if card.record.stage is :reported {
    <p class="muted">{say(:lane_decides(card.record.lane.name))}</p>
  }

  // Once a promise is kept, a third confirmation would add nothing, so it isn't offered.
  others = card.actions.filter(action => action is not :confirm and not card.needs_answer)

  if not others.is_empty() {
    <div class="row">
      for action in others key action {
        <button on.click={open(action)}>{label(action)}</button>
      }
    </div>
  }
}

// The form follows its promise for as long as that's among the screen's cards.
pub view FormDialog(edit open_form: OpenForm?, cards: List<Card>, today: Date) {
  opened = @open_form else return
  card = cards.first_where(shown => shown.id == opened.card.id) else opened.card

  <ActionDialog action={opened.action} card={card} today={today} on.close={@open_form = none}/>
}

// This has a decision of its own. The card's would refuse a dispute of a report that had arrived
// while the page was open, though that report is the very thing that the resident is answering.
view ActionDialog(action: Action, card: Card, today: Date, on.close) {
  live decision = calls.deciding_on(card.record.version)

  (record, what) = (card.record, story.what(card))

  <EntryDialog aria-label={label(action)} on.close={on.close()}>
    <hgroup>
      <h2>{label(action)}</h2>
      <p>{what.text}<HiddenMark passage={what}/></p>
    </hgroup>
    match action {
      :move => <MoveForm record={record} today={today} seen={@decision.seen} on.close={on.close()}/>
      :report => <ReportForm record={record} seen={@decision.seen} on.close={on.close()}/>
      :dispute => <DisputeForm seen={@decision.seen} on.close={on.close()}/>
      :confirm => <ConfirmForm
        reported_on={reported_on(record)}
        today={today}
        seen={@decision.seen}
        on.confirm={
          toasts.show(say(:thanks), kind: :success)
          on.close()
        }
        on.close={on.close()}
      />
    }
  </EntryDialog>
}

fn label(action: Action) -> Text {
  say(match action {
    :move => :move
    :report => :report
    :confirm => :confirm
    :dispute => :dispute_later
  })
}

fn reported_on(record: Record) -> Date {
  report =
    record.events.last_where(event => event.act is :reported(_)) else panic("it has been reported")
  report.day
}
