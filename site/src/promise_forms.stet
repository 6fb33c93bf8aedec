// The forms for moving a promise's date, reporting it done, and confirming or disputing that.
import calls { Seen }
import locale
import messages
import time { Date }
import widgets/dialog
import ../../src/promises
import ../../src/records { Record, Version }
import ./date_field { DateField }
import ./form_parts { Buttons, Field, TextBox }

table Say                 | text: Literal? {
  still_counts(day: Text) | `The old date stays on show, and lateness still counts from {day}.`
  new_date                | `New date`
  why                     | `Why is it moving?`
  public_hint             | `This goes on the public board.`
  move                    | `Move it`
  lane_checks(lane: Text) | `Residents of {lane} will be asked to check. It counts as kept once two of them confirm it, and the date can't be moved meanwhile.`
  note                    | `What was done? (optional)`
  report                  | `Ask the lane to check`
  finished_when           | `When was it finished?`
  as_reported(day: Text)  | `By {day}`
  later                   | `Later, on…`
  day_finished            | `The day it was finished`
  sure(what: Text)        | `Confirm “{what}”?`
  go_back                 | `Go back`
  seen_it                 | `Only confirm what you've seen for yourself. Your neighbors and the project will see your name.`
  i_saw_it                | `I've seen it`
  what_is_wrong           | `What's still wrong?`
  dispute_hint            | `This is posted in the thread, with your name. The public board only says that a resident disputed it.`
  dispute                 | `Send the dispute`
}

Say is translated

pub view MoveForm(record: Record, today: Date, seen: Seen<Version>, on.close) {
  var date: Date? = none

  <form
    on.submit={
      await Server.promises.move_date(seen, form)
      on.close()
    }
  >
    <p class="alert warning">{say(:still_counts(locale.date(record.first_date, :full)))}</p>
    <DateField label={say(:new_date)} today={today} date={edit @date}/>
    <TextBox label={say(:why)} hint={say(:public_hint)} name="reason" required/>
    <Buttons submit={say(:move)} on.cancel={on.close()}/>
  </form>
}

pub view ReportForm(record: Record, seen: Seen<Version>, on.close) {
  <form
    on.submit={
      await Server.promises.report_done(seen, form)
      on.close()
    }
  >
    <p class="alert">{say(:lane_checks(record.lane.name))}</p>
    <TextBox label={say(:note)} hint={say(:public_hint)} name="note"/>
    <Buttons submit={say(:report)} on.cancel={on.close()}/>
  </form>
}

// This takes ConfirmForm's place when there's no day to ask for. It returns whether they went
// ahead.
pub fn ask_to_confirm(what: Text) -> Bool {
  await dialog.confirm(
    say(:sure(what)),
    detail: say(:seen_it),
    accept: say(:i_saw_it),
    decline: say(:go_back),
  )
}

pub view ConfirmForm(reported_on: Date, today: Date, seen: Seen<Version>, on.confirm, on.close) {
  var is_asking_day = false

  fn confirm(is_later: Bool, done_by: Date?) {
    await Server.promises.confirm(seen, if is_later { done_by } else { reported_on })
    await on.confirm()
  }

  // It isn't stored, so that neither choice is ever made beforehand.
  <form data-never-store="" on.submit={await confirm(form)}>
    <fieldset name="is_later">
      <legend>{say(:finished_when)}</legend>
      <label>
        <input
          type="radio"
          name="is_later"
          value="false"
          required
          on.change={@is_asking_day = false}
        />
        {say(:as_reported(locale.date(reported_on, :full)))}
      </label>
      <label>
        <input
          type="radio"
          name="is_later"
          value="true"
          required
          on.change={@is_asking_day = true}
        />
        {say(:later)}
      </label>
    </fieldset>
    if @is_asking_day {
      <Field
        label={say(:day_finished)}
        name="done_by"
        type="date"
        min="{reported_on}"
        max="{today}"
        required
      />
    }
    <p class="muted">{say(:seen_it)}</p>
    <Buttons submit={say(:i_saw_it)} on.cancel={on.close()}/>
  </form>
}

pub view DisputeForm(seen: Seen<Version>, on.close) {
  <form
    on.submit={
      await Server.promises.dispute(seen, form)
      on.close()
    }
  >
    <TextBox label={say(:what_is_wrong)} hint={say(:dispute_hint)} name="text" required/>
    <Buttons submit={say(:dispute)} on.cancel={on.close()}/>
  </form>
}
