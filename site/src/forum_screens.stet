// The forum's list of threads, and the form that starts one.
import icons { Icon }
import messages
import router
import ../../src/account
import ../../src/forum
import ../../src/lanes
import ../../src/threads { Topic }
import ./form_parts { Buttons, Field, TextBox }
import ./layout { Layout }
import ./thread_list { ThreadList }
import ./topics
import ./topics { TopicIcon }

table Say               | text: Literal? {
  title                 | `Forum`
  subtitle              | `What's wrong in each lane, and what the project has said about it.`
  report                | `Report a problem`
  lane                  | `Lane`
  every_lane            | `Every lane`
  search                | `Search titles`
  nothing               | `There are no threads here.`
  newest                | `Newest threads`
  older                 | `Older threads`
  who_reads(lane: Text) | `In {lane}. Your neighbors and the project will see it, with your name. The public board only shows what kind of problem it is, and how long it waits for a date.`
  only_residents        | `Only residents who have been let in to a lane can start a thread.`
  topic                 | `What kind of problem?`
  summary               | `In a few words`
  summary_example       | `Trench left open by the bakery`
  details               | `Where is it, and since when?`
  photos_later          | `You can add photos once it's posted.`
  post                  | `Post`
}

Say is translated

view ForumScreen(
  edit lane: Text = "",
  edit search: Text = "",
  edit before: Text? = none,
) at "/forum" in Layout {
  live page = await Server.forum.list(@lane, @search, @before)
  live all_lanes = await Server.lanes.list()
  live me = await Server.account.me()

  <title>{say(:title)}</title>
  <header>
    <hgroup><h1>{say(:title)}</h1><p>{say(:subtitle)}</p></hgroup>
    if @me?.lane is not none { <ReportLink/> }
  </header>

  // A new filter starts again from the first page.
  <div class="row filters" on.input={@before = none}>
    <select aria-label={say(:lane)} value={edit @lane}>
      <option value="">{say(:every_lane)}</option>
      for choice in @all_lanes { <option value={choice.id}>{choice.name}</option> }
    </select>
    <input type="search" aria-label={say(:search)} placeholder={say(:search)} value={edit @search}/>
  </div>
  <ThreadList threads={@page.threads} empty={say(:nothing)}/>
  <div class="row">
    if @before is not none {
      <a href="/forum?lane={@lane}&search={@search}">{say(:newest)}</a>
    }
    if @page.next is some(next) {
      <a class="end" href="/forum?lane={@lane}&search={@search}&before={next}">{say(:older)}</a>
    }
  </div>
}

pub view ReportLink() {
  <a class="button primary" href="/forum/new"><Icon name={icons.megaphone}/>{say(:report)}</a>
}

view NewThreadScreen() at "/forum/new" in Layout {
  live me = await Server.account.me()

  <title>{say(:report)}</title>
  if @me?.lane is some(lane) {
    <hgroup><h1>{say(:report)}</h1><p>{say(:who_reads(lane.name))}</p></hgroup>
    <NewThreadForm/>
  } else {
    <p class="empty">{say(:only_residents)}</p>
  }
}

view NewThreadForm() {
  // allow(unchecked-edit): The radio buttons' values are fixed choices, and not saved ones.
  <form
    class="new-thread"
    on.submit={
      id = await Server.threads.start(form)
      router.replace("/threads/{id}")
    }
  >
    <fieldset class="topics">
      <legend>{say(:topic)}</legend>
      for topic in Topic.all key topic {
        <label>
          <input type="radio" name="topic" value={topic.name} required/>
          <TopicIcon topic={topic}/>
          {topics.name(topic)}
        </label>
      }
    </fieldset>
    <Field
      label={say(:summary)}
      name="title"
      placeholder={say(:summary_example)}
      required
      autocomplete="off"
    />
    <TextBox label={say(:details)} hint={say(:photos_later)} name="text" required/>
    <Buttons submit={say(:post)} on.cancel={router.return_to("/forum")}/>
  </form>
}
