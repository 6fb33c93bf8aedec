// One lane's promises, and the problems that are waiting for one. It's public, and made to be
// passed around or printed for a wall.
import icons { Icon }
import locale
import messages
import widgets/tabs
import ../../src/account
import ../../src/board
import ../../src/records { Record }
import ./lane_problems { LaneProblems }
import ./layout { Layout }
import ./promise_view { PromiseView, StoryView }
import ./sharing { ShareButtons }
import ./story
import ./tally_views { Bar, Figures, Legend }

table Say                              | text: Literal? {
  as_of(day: Text)                     | `The project's promises, as of {day}`
  threads                              | `This lane's threads`
  show                                 | `Show`
  all                                  | `All`
  kept                                 | `Kept`
  moved                                | `Moved`
  overdue                              | `Overdue`
  nothing                              | `There are no promises to show.`
  only_kept(count: Int, whole: Int)    | `Only kept promises are listed: {count} of {whole}.`
  only_moved(count: Int, whole: Int)   | `Only moved promises are listed: {count} of {whole}.`
  only_overdue(count: Int, whole: Int) | `Only overdue promises are listed: {count} of {whole}.`
  open_thread                          | `Open the thread`
}

Say is translated

type Filter = everything | kept | moved | overdue

view LaneScreen(id: Text, edit show: Filter = :everything) at "/lanes/{id}" in Layout {
  live page = await Server.board.lane(id)
  live me = await Server.account.me()
  live shown = @page.promises.filter(record => passes(@show, record))
  live caveat = caveat_of(@show, @shown.size, @page.promises.size)
  live is_member = @me?.is_member == true

  <title>{@page.lane.name}</title>
  <header>
    <hgroup><h1>{@page.lane.name}</h1><p>{say(:as_of(locale.date(@page.today, :long)))}</p></hgroup>
    <div class="row screen-only">
      <ShareButtons shown={@page}/>
      if @is_member {
        <a class="button" href="/forum?lane={id}">
          <Icon name={icons.messages_square}/>{say(:threads)}
        </a>
      }
    </div>
  </header>
  <Figures tally={@page.tally} backlog={@page.backlog} waiting_list="#waiting"/>
  if @page.tally.promised > 0 {
    <div class="stack summary"><Bar tally={@page.tally}/><Legend tally={@page.tally}/></div>
  }
  <tabs.Tabs
    id="show"
    aria-label={say(:show)}
    items={Filter.all}
    selected={@show}
    on.select={@show = value}
  >
    view label(filter) { {label_of(filter)} }
  </tabs.Tabs>
  <tabs.Panel id="show" class="promise-grid">
    if @caveat is some(caveat) { <p class="print-only">{caveat}</p> }
    if @shown.is_empty() {
      <p class="empty" class.screen-only={@caveat is not none}>{say(:nothing)}</p>
    }
    for record in @shown key record.version.id {
      <PromiseView record={record} what={story.public_what(record)}>
        <StoryView story={story.for_public(record)}/>
        if @is_member {
          <a class="screen-only" href="/threads/{record.thread_id}">{say(:open_thread)}</a>
        }
      </PromiseView>
    }
  </tabs.Panel>
  <LaneProblems problems={@page.problems} is_member={@is_member}/>
}

fn passes(filter: Filter, record: Record) -> Bool {
  match filter {
    :everything => true
    :kept => record.stage is :kept
    :moved => not record.moves.is_empty()
    :overdue => record.is_overdue
  }
}

// The tabs aren't printed, so a sheet that may leave out promises has to say so.
fn caveat_of(filter: Filter, count: Int, whole: Int) -> Text? {
  match filter {
    :everything => none
    :kept => say(:only_kept(count, whole))
    :moved => say(:only_moved(count, whole))
    :overdue => say(:only_overdue(count, whole))
  }
}

fn label_of(filter: Filter) -> Text {
  say(match filter {
    :everything => :all
    :kept => :kept
    :moved => :moved
    :overdue => :overdue
  })
}
