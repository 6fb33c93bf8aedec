// Where people land when they sign in. It shows what they have to do.
import messages
import time { Date }
import ../../src/account
import ../../src/agenda
import ../../src/cards { Card }
import ../../src/forum { ListedThread }
import ../../src/lanes
import ../../src/residents
import ./forum_screens { ReportLink }
import ./lane_request { LaneRequest }
import ./layout { Layout }
import ./newcomers { Newcomers }
import ./promise_actions { FormDialog, OpenForm }
import ./promise_card { PromiseCard }
import ./thread_list { ThreadList }
import ./words

table Say                            | text: Literal? {
  title                              | `For you`
  hello(name: Text)                  | `Hello, {name}`
  where_do_you_live                  | `Where do you live?`
  why_we_ask                         | `The forum is for people who live here. Once an organizer lets you in, you can report problems in your lane and say whether promises were kept.`
  to_check                           | `Was it really done?`
  nothing_to_check                   | `There's no work for you to check right now.`
  just_kept                          | `Kept, but you can still dispute it`
  kept_by(first: Text, second: Text) | `Confirmed by {first} and {second}.`
  last_day(day: Text)                | `You can dispute it through {day}.`
  in_your_lane                       | `Still owed to your lane`
  nothing_owed                       | `There are no other open promises.`
  waiting                            | `Waiting for a date`
  none_waiting                       | `No thread is waiting for a date.`
  to_do                              | `Promises to keep`
  nothing_to_do                      | `No work is outstanding.`
  with_lanes                         | `Being checked by residents`
  none_with_lanes                    | `No report is waiting for a lane.`
  first_steps                        | `Begin by adding the lanes. Then invite the project's liaison from People, and pass this site's address around.`
  add_lanes                          | `Add the lanes`
  thread_in(lane: Text)              | `Open the thread in {lane}`
}

Say is translated

view ForYouScreen() at "/for-you" in Layout {
  live page = await Server.agenda.mine()
  live request = await Server.residents.my_request()
  live signed_in = await Server.account.me()
  var open_form: OpenForm? = none

  me = @signed_in else return

  <title>{say(:title)}</title>
  <header>
    <hgroup>
      <h1>{say(:hello(me.name))}</h1><p>{words.role_and_lane(me.role, me.lane?.name)}</p>
    </hgroup>
    if me.lane is not none { <ReportLink/> }
  </header>
  match @page.agenda {
    :newcomer => {
      <div class="card stack narrow">
        <hgroup><h2>{say(:where_do_you_live)}</h2><p>{say(:why_we_ask)}</p></hgroup>
        <LaneRequest request={@request}/>
      </div>
    }
    :resident(to_check, just_kept, others) => {
      <Promises
        id="to-check"
        title={say(:to_check)}
        empty={say(:nothing_to_check)}
        cards={to_check}
        today={@page.today}
        on.open={@open_form = value}
      />
      if not just_kept.is_empty() {
        <Promises
          id="just-kept"
          title={say(:just_kept)}
          cards={just_kept}
          today={@page.today}
          on.open={@open_form = value}
        />
      }
      <Promises
        id="owed"
        title={say(:in_your_lane)}
        empty={say(:nothing_owed)}
        cards={others}
        today={@page.today}
        on.open={@open_form = value}
      />
      <WaitingThreads threads={@page.waiting}/>
      <FormDialog
        open_form={edit @open_form}
        cards={to_check + just_kept + others}
        today={@page.today}
      />
    }
    :liaison(to_do, with_lanes) => {
      <WaitingThreads threads={@page.waiting}/>
      <Promises
        id="to-do"
        title={say(:to_do)}
        empty={say(:nothing_to_do)}
        cards={to_do}
        today={@page.today}
        on.open={@open_form = value}
      />
      <Promises
        id="with-lanes"
        title={say(:with_lanes)}
        empty={say(:none_with_lanes)}
        cards={with_lanes}
        today={@page.today}
        on.open={@open_form = value}
      />
      <FormDialog open_form={edit @open_form} cards={to_do + with_lanes} today={@page.today}/>
    }
    :organizer(_) => {
      <FirstSteps/>
      <Newcomers/>
    }
  }
}

// This is only drawn on a new server.
view FirstSteps() {
  live all_lanes = Server.lanes.list()

  if @all_lanes?.is_empty() == true {
    <div class="card stack narrow">
      <p>{say(:first_steps)}</p>
      <a class="button primary" href="/organize/lanes">{say(:add_lanes)}</a>
    </div>
  }
}

view WaitingThreads(threads: List<ListedThread>) {
  <section id="waiting">
    <h2>{say(:waiting)}</h2>
    <ThreadList threads={threads} empty={say(:none_waiting)}/>
  </section>
}

view Promises(
  title: Str,
  empty: Str = "",
  cards: List<Card>,
  today: Date,
  on.open: OpenForm,
  ...section,
) {
  <section ...>
    <h2>{title}</h2>
    <div class="promise-grid">
      if cards.is_empty() { <p class="empty">{empty}</p> }
      for card in cards {
        <PromiseCard card={card} today={today} on.open={on.open(value)}>
          if card.week is some(week) {
            <div class="week">
              <p>{say(:kept_by(week.kept_by.0, week.kept_by.1))}</p>
              <p><strong>{say(:last_day(words.day(week.last_day)))}</strong></p>
            </div>
          }
          view footer() {
            <a href="/threads/{card.record.thread_id}">{say(:thread_in(card.thread_lane.name))}</a>
          }
        </PromiseCard>
      }
    </div>
  </section>
}
