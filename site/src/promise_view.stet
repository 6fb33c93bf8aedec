// A promise, with its dates and its story. The public board and the forum both draw it.
import icons { Icon }
import locale
import messages
import time { Date }
import ../../src/records { Record }
import ./hidden_words { HiddenMark, HideButton }
import ./story { Passage, Step, Story }
import ./words

table Say                             | text: Literal? {
  kept_on_time                        | `Kept on time`
  kept_late(days: Int)                | `Kept, {days, plural, one {# day} other {# days}} late`
  overdue(days: Int)                  | `{days, plural, one {# day} other {# days}} overdue`
  not_due                             | `Not due yet`
  checking(count: Int)                | `Reported done, {count} of 2 confirmed`
  disputed                            | `Disputed`
  moved(times: Int)                   | `Moved {times, plural, one {once} other {# times}}`
  said_by                             | `Said by`
  waited(days: Int)                   | `Waited {days, plural, one {# day} other {# days}} for a date`
  story                               | `What has happened`
  a_liaison                           | `The project`
  a_resident                          | `A resident`
  promised_it(name: Text, day: Text)  | `{name} promised it by {day}.`
  moved_it(name: Text, day: Text)     | `{name} moved it to {day}.`
  reported_it(name: Text)             | `{name} reported it done.`
  confirmed_it(name: Text, day: Text) | `{name} confirmed it was done by {day}.`
  disputed_it(name: Text)             | `{name} disputed it.`
}

Say is translated

// The first date is the one on the calendar leaf, since that's the one that counts.
pub view PromiseView(record: Record, what: Passage, children: view(), ...article) {
  <article class="card promise {tone(record)}" ...>
    <header>
      <div class="leaf" aria-hidden="true">
        <span>{locale.date(record.first_date, :short_weekday)}</span>
        <strong>"{record.first_date.day}"</strong>
        <span>{locale.date(record.first_date, :short_month)}</span>
      </div>
      <div>
        <h3 class.withheld={what.visibility is :withheld}>{what.text}</h3>
        <HiddenMark passage={what}/>
        <Dates record={record}/>
        if record.days_waited is some(days) and days > 0 {
          <p class="waited">{say(:waited(days))}</p>
        }
      </div>
    </header>
    <div class="badges"><Badges record={record}/></div>
    children()
  </article>
}

fn tone(record: Record) -> Literal {
  if record.stage is :kept {
    "is-kept"
  } else if record.is_overdue {
    "is-overdue"
  } else {
    "is-open"
  }
}

view Dates(record: Record) {
  <p class="dates">
    "{say(:said_by)} "
    for i, date in [record.first_date] + record.moves key i {
      if i > 0 { " → " }
      if i < record.moves.size { <s>{words.day(date)}</s> } else { <b>{words.day(date)}</b> }
    }
  </p>
}

view Badges(record: Record) {
  if record.stage is :kept {
    <span class="badge success">
      <Icon name={icons.check_check}/>
      {say(if record.days_late == 0 { :kept_on_time } else { :kept_late(record.days_late) })}
    </span>
  } else if record.is_overdue {
    <span class="badge danger">{say(:overdue(record.days_late))}</span>
  } else if record.stage is :open {
    <span class="badge">{say(:not_due)}</span>
  }
  if record.stage is :reported {
    <span class="badge primary">{say(:checking(record.confirmations))}</span>
  }
  if record.stage is :disputed { <span class="badge danger">{say(:disputed)}</span> }
  if not record.moves.is_empty() {
    <span class="badge warning">{say(:moved(record.moves.size))}</span>
  }
}

pub view StoryView(story: Story, may_hide: Bool = false) {
  liaison = story.liaison else say(:a_liaison)

  <ol class="story" aria-label={say(:story)}>
    <StoryLine day={story.made_on} class="promised">
      <p>{say(:promised_it(liaison, locale.date(story.first_date, :full)))}</p>
    </StoryLine>
    for i, step in story.steps key i {
      <StepLine step={step}>
        if step.passage is some(passage) { <Quote passage={passage} may_hide={may_hide}/> }
      </StepLine>
    }
  </ol>
}

view StepLine(step: Step, children: view()) {
  name = step.author
    else say(if step.act is :confirmed(_) | :disputed { :a_resident } else { :a_liaison })

  match step.act {
    :moved(date, _) => <StoryLine day={step.day} class="moved">
      <p>{say(:moved_it(name, locale.date(date, :full)))}</p>
      children()
    </StoryLine>
    :reported(_) => <StoryLine day={step.day} class="reported">
      <p>{say(:reported_it(name))}</p>
      children()
    </StoryLine>
    :confirmed(done_by) => <StoryLine day={step.day} class="confirmed">
      <p>{say(:confirmed_it(name, locale.date(done_by, :full)))}</p>
    </StoryLine>
    :disputed => <StoryLine day={step.day} class="disputed">
      <p>{say(:disputed_it(name))}</p>
    </StoryLine>
  }
}

pub view StoryLine(day: Date, children: view(), ...li) {
  <li ...>
    <time class="muted" datetime="{day}">{locale.date(day, :short)}</time>
    children()
  </li>
}

view Quote(passage: Passage, may_hide: Bool) {
  if passage.visibility is :withheld {
    <span class="withheld">{passage.text}</span>
  } else if not passage.text.is_blank() {
    <q class="written">{passage.text}</q>
    <HiddenMark passage={passage}/>
    if may_hide { <HideButton passage={passage}/> }
  }
}
