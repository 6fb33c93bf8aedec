// A promise, with its dates and its story. The public board and the forum both draw it.
import icons { Icon }
import locale
import messages
import time { Date }
import ../../src/cards { HiddenWords }
import ../../src/records { Event, Record, Words }
import ./hidden_words
import ./hidden_words { HiddenMark, HideButton }
import ./words

table Say                             | text: Literal? {
  kept_on_time                        | `Kept on time`
  kept_late(days: Int)                | `Kept, {days, plural, one {# day} other {# days}} late`
  overdue(days: Int)                  | `{days, plural, one {# day} other {# days}} overdue`
  not_due                             | `Not due yet`
  checking(count: Int)                | `Reported done, {count} of 2 confirmed`
  disputed                            | `Disputed`
  moved(times: Int)                   | `Moved {times, plural, one {once} other {# times}}`
  said_by                             | `Said by`
  waited(days: Int)                   | `Waited {days, plural, one {# day} other {# days}} for a date`
  story                               | `What has happened`
  a_liaison                           | `The project`
  a_resident                          | `A resident`
  promised_it(name: Text, day: Text)  | `{name} promised it by {day}.`
  moved_it(name: Text, day: Text)     | `{name} moved it to {day}.`
  reported_it(name: Text)             | `{name} reported it done.`
  confirmed_it(name: Text, day: Text) | `{name} confirmed it was done by {day}.`
  disputed_it(name: Text)             | `{name} disputed it.`
}

Say is translated

// The first date is the one on the calendar leaf, since that's the one that counts.
pub view PromiseView(record: Record, hidden: HiddenWords? = none, children: view(), ...article) {
  <article class="card promise {tone(record)}" ...>
    <header>
      <div class="leaf" aria-hidden="true">
        <span>{locale.date(record.first_date, :short_weekday)}</span>
        <strong>"{record.first_date.day}"</strong>
        <span>{locale.date(record.first_date, :short_month)}</span>
      </div>
      <div>
        <h3 class.withheld={record.what is :hidden and hidden is none}>
          {hidden_words.text(record.what, hidden: hidden)}
        </h3>
        <HiddenMark hidden={hidden}/>
        <Dates record={record}/>
        if record.days_waited is some(days) and days > 0 {
          <p class="waited">{say(:waited(days))}</p>
        }
      </div>
    </header>
    <div class="badges"><Badges record={record}/></div>
    children()
  </article>
}

fn tone(record: Record) -> Literal {
  if record.stage is :kept {
    "is-kept"
  } else if record.is_overdue {
    "is-overdue"
  } else {
    "is-open"
  }
}

view Dates(record: Record) {
  <p class="dates">
    "{say(:said_by)} "
    for i, date in [record.first_date] + record.moves key i {
      if i > 0 { " → " }
      if i < record.moves.size { <s>{words.day(date)}</s> } else { <b>{words.day(date)}</b> }
    }
  </p>
}

view Badges(record: Record) {
  if record.stage is :kept {
    <span class="badge success">
      <Icon name={icons.check_check}/>
      {say(if record.days_late == 0 { :kept_on_time } else { :kept_late(record.days_late) })}
    </span>
  } else if record.is_overdue {
    <span class="badge danger">{say(:overdue(record.days_late))}</span>
  } else if record.stage is :open {
    <span class="badge">{say(:not_due)}</span>
  }
  if record.stage is :reported {
    <span class="badge primary">{say(:checking(record.confirmations))}</span>
  }
  if record.stage is :disputed { <span class="badge danger">{say(:disputed)}</span> }
  if not record.moves.is_empty() {
    <span class="badge warning">{say(:moved(record.moves.size))}</span>
  }
}

// The public board has no names or hidden words to pass.
pub view Story(
  record: Record,
  liaison: Text? = none,
  authors: List<Text> = [],
  hidden: Map<Int, HiddenWords> = Map(),
  may_hide: Bool = false,
) {
  <ol class="story" aria-label={say(:story)}>
    <StoryLine day={record.made_on} class="promised">
      <p>
        {say(:promised_it(liaison else say(:a_liaison), locale.date(record.first_date, :full)))}
      </p>
    </StoryLine>
    for i, event in record.events key i {
      <EventLine event={event} author={authors.get(i)}>
        if event.act is :moved(_, written) | :reported(written) {
          <Quote
            promise_id={record.version.id}
            line={i + 1}
            written={written}
            hidden={hidden.get(i + 1)}
            may_hide={may_hide}
          />
        }
      </EventLine>
    }
  </ol>
}

view EventLine(event: Event, author: Text?, children: view()) {
  name =
    author else say(if event.act is :confirmed(_) | :disputed { :a_resident } else { :a_liaison })

  match event.act {
    :moved(date, _) => <StoryLine day={event.day} class="moved">
      <p>{say(:moved_it(name, locale.date(date, :full)))}</p>
      children()
    </StoryLine>
    :reported(_) => <StoryLine day={event.day} class="reported">
      <p>{say(:reported_it(name))}</p>
      children()
    </StoryLine>
    :confirmed(done_by) => <StoryLine day={event.day} class="confirmed">
      <p>{say(:confirmed_it(name, locale.date(done_by, :full)))}</p>
    </StoryLine>
    :disputed => <StoryLine day={event.day} class="disputed">
      <p>{say(:disputed_it(name))}</p>
    </StoryLine>
  }
}

pub view StoryLine(day: Date, children: view(), ...li) {
  <li ...>
    <time class="muted" datetime="{day}">{locale.date(day, :short)}</time>
    children()
  </li>
}

view Quote(promise_id: Text, line: Int, written: Words, hidden: HiddenWords?, may_hide: Bool) {
  text = hidden_words.text(written, hidden: hidden)

  if written is :hidden and hidden is none {
    <span class="withheld">{text}</span>
  } else if not text.is_blank() {
    <q class="written">{text}</q>
    <HiddenMark hidden={hidden}/>
    if may_hide {
      <HideButton promise_id={promise_id} line={line} words={text} is_hidden={written is :hidden}/>
    }
  }
}
