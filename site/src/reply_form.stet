// The form at the end of a thread. A liaison can attach a promise to their reply.
import locale
import messages
import time { Date }
import widgets/dialog
import ../../src/promises { Commitment }
import ../../src/threads { Message, Thread }
import ./date_field { DateField }
import ./form_parts { Field, TextBox }

table Say                     | text: Literal? {
  your_reply                  | `Your reply`
  attach                      | `Attach a promise`
  what                        | `What will be done?`
  what_hint                   | `This goes on the public board, so leave out residents' names.`
  by_when                     | `By when?`
  send                        | `Send reply`
  send_promise                | `Reply and promise`
  sure(what: Text, day: Text) | `Promise “{what}” by {day}?`
  warning                     | `A promise can't be edited or taken back. You can move its date, with a reason, but lateness will be counted from this one.`
  promise_it                  | `Promise it`
  go_back                     | `Go back`
}

Say is translated

pub view ReplyForm(thread: Thread) {
  var is_promising = false
  var date: Date? = none

  // Returns false if the liaison thinks better of it.
  fn promise(text: Message, what: Commitment, date: Date) -> Bool {
    question = say(:sure(what, locale.date(date, :full)))
    is_sure = await dialog.confirm(
      question,
      detail: say(:warning),
      accept: say(:promise_it),
      decline: say(:go_back),
    )
    if is_sure { _ = await Server.promises.make(thread.id, text, what, date) }
    is_sure
  }

  // allow(unchecked-edit): This form only adds a reply, and shows nothing that's saved.
  <form
    class="card"
    on.submit={
      if @is_promising {
        if not await promise(form) { return }
      } else {
        await Server.threads.reply(thread.id, form)
      }

      form.reset()
      (@is_promising, @date) = (false, none)
    }
  >
    <TextBox label={say(:your_reply)} name="text" required/>
    if thread.may_promise {
      <label>
        <input type="checkbox" role="switch" checked={edit @is_promising}/>{say(:attach)}
      </label>
    }
    if @is_promising {
      <Field label={say(:what)} hint={say(:what_hint)} name="what" required autocomplete="off"/>
      <DateField label={say(:by_when)} today={thread.today} date={edit @date}/>
    }
    <footer>
      <button class="primary">
        {say(if @is_promising { :send_promise } else { :send })}
      </button>
    </footer>
  </form>
}
