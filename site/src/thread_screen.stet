// One thread, with its replies and the promises that were made in it.
import messages
import ../../src/threads
import ./hidden_words { HideButton }
import ./lane_change_views { LaneChanges }
import ./layout { Layout }
import ./post_view { PostView }
import ./promise_actions { FormDialog, OpenForm }
import ./promise_card { PromiseCard }
import ./promise_view { StoryView }
import ./reply_form { ReplyForm }
import ./story
import ./topics
import ./topics { TopicIcon }
import ./wait_view { WaitView }
import ./words

table Say    | text: Literal? {
  promises   | `Promises`
  no_promise | `The project hasn't promised anything here yet.`
}

Say is translated

view ThreadScreen(id: Text) at "/threads/{id}" in Layout {
  live thread = await Server.threads.one(id)
  var open_form: OpenForm? = none

  <title>{words.thread_title(@thread.title)}</title>
  <header class="thread-heading">
    <TopicIcon topic={@thread.topic}/>
    <hgroup>
      <h1>{words.thread_title(@thread.title)}</h1>
      <p>
        <a href="/forum?lane={@thread.lane.id}">{@thread.lane.name}</a>
        " · {topics.name(@thread.topic)}"
      </p>
    </hgroup>
  </header>

  // On a phone, the promises come between the problem and the replies.
  <div class="thread">
    for post in @thread.posts[..1] { <PostView post={post} thread={@thread}/> }
    <aside class="stack" aria-label={say(:promises)}>
      if @thread.promises.is_empty() { <p class="empty">{say(:no_promise)}</p> }
      for card in @thread.promises {
        <PromiseCard card={card} today={@thread.today} on.open={@open_form = value}>
          if @thread.may_hide { <HideButton passage={story.what(card)}/> }
          <StoryView story={story.for_member(card)} may_hide={@thread.may_hide}/>
        </PromiseCard>
      }
      <WaitView wait={@thread.wait}/>
      <LaneChanges thread={@thread}/>
    </aside>
    <div class="stack">
      for post in @thread.posts[1..] { <PostView post={post} thread={@thread}/> }
      <ReplyForm thread={@thread}/>
    </div>
  </div>
  <FormDialog open_form={edit @open_form} cards={@thread.promises} today={@thread.today}/>
}
