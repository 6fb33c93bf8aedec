// A promise, with its dates and its story. The public board and the forum both draw it.
import icons { Icon }
import locale
import messages
import time { Date }
import ../../src/records { Event, Record }
import ./words

table Say                             | text: Literal? {
  kept_on_time                        | `Kept on time`
  kept_late(days: Int)                | `Kept, {days, plural, one {# day} other {# days}} late`
  overdue(days: Int)                  | `{days, plural, one {# day} other {# days}} overdue`
  not_due                             | `Not due yet`
  checking(count: Int)                | `Reported done, {count} of 2 confirmed`
  disputed                            | `Disputed`
  moved(times: Int)                   | `Moved {times, plural, one {once} other {# times}}`
  said_by                             | `Said by`
  story                               | `What has happened`
  a_liaison                           | `The project`
  a_resident                          | `A resident`
  promised_it(name: Text, day: Text)  | `{name} promised it by {day}.`
  moved_it(name: Text, day: Text)     | `{name} moved it to {day}.`
  reported_it(name: Text)             | `{name} reported it done.`
  confirmed_it(name: Text, day: Text) | `{name} confirmed it was done by {day}.`
  disputed_it(name: Text)             | `{name} disputed it.`
}

Say is translated

// The first date is the one on the calendar leaf, since that's the one that counts.
pub view PromiseView(record: Record, children: view(), ...article) {
  <article class="card promise {tone(record)}" ...>
    <header>
      <div class="leaf" aria-hidden="true">
        <span>{locale.date(record.first_date, :short_weekday)}</span>
        <strong>"{record.first_date.day}"</strong>
        <span>{locale.date(record.first_date, :short_month)}</span>
      </div>
      <div>
        <h3>{record.what}</h3>
        <Dates record={record}/>
      </div>
    </header>
    <div class="badges"><Badges record={record}/></div>
    children()
  </article>
}

fn tone(record: Record) -> Literal {
  if record.stage is :kept {
    "is-kept"
  } else if record.is_overdue {
    "is-overdue"
  } else {
    "is-open"
  }
}

view Dates(record: Record) {
  <p class="dates">
    "{say(:said_by)} "
    for i, date in [record.first_date] + record.moves key i {
      if i > 0 { " → " }
      if i < record.moves.size { <s>{words.day(date)}</s> } else { <b>{words.day(date)}</b> }
    }
  </p>
}

view Badges(record: Record) {
  if record.stage is :kept {
    <span class="badge success">
      <Icon name={icons.check_check}/>
      {say(if record.days_late == 0 { :kept_on_time } else { :kept_late(record.days_late) })}
    </span>
  } else if record.is_overdue {
    <span class="badge danger">{say(:overdue(record.days_late))}</span>
  } else if record.stage is :open {
    <span class="badge">{say(:not_due)}</span>
  }
  if record.stage is :reported {
    <span class="badge primary">{say(:checking(record.confirmations))}</span>
  }
  if record.stage is :disputed { <span class="badge danger">{say(:disputed)}</span> }
  if not record.moves.is_empty() {
    <span class="badge warning">{say(:moved(record.moves.size))}</span>
  }
}

// The public board has no names to pass.
pub view Story(record: Record, liaison: Text? = none, authors: List<Text> = []) {
  <ol class="story" aria-label={say(:story)}>
    <StoryLine day={record.made_on} class="promised">
      {say(:promised_it(liaison else say(:a_liaison), locale.date(record.first_date, :full)))}
    </StoryLine>
    for i, event in record.events key i { <EventLine event={event} author={authors.get(i)}/> }
  </ol>
}

view EventLine(event: Event, author: Text?) {
  name =
    author else say(if event.act is :confirmed(_) | :disputed { :a_resident } else { :a_liaison })

  match event.act {
    :moved(date, reason) => <StoryLine day={event.day} class="moved" quote={reason}>
      {say(:moved_it(name, locale.date(date, :full)))}
    </StoryLine>
    :reported(note) => <StoryLine day={event.day} class="reported" quote={note}>
      {say(:reported_it(name))}
    </StoryLine>
    :confirmed(done_by) => <StoryLine day={event.day} class="confirmed">
      {say(:confirmed_it(name, locale.date(done_by else panic("it answers a report"), :full)))}
    </StoryLine>
    :disputed => <StoryLine day={event.day} class="disputed">{say(:disputed_it(name))}</StoryLine>
  }
}

view StoryLine(day: Date, quote: Str = "", children: view(), ...li) {
  <li ...>
    <time class="muted" datetime="{day}">{locale.date(day, :short)}</time>
    <p>children()</p>
    if not quote.is_blank() { <q class="written">{quote}</q> }
  </li>
}
