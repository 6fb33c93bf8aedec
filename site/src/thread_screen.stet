// One thread, with its replies and the promises that were made in it.
import avatar { Avatar }
import icons { Icon }
import messages
import widgets/relative_time { RelativeTime }
import ../../src/cards { Card }
import ../../src/threads { Post }
import ./layout { Layout }
import ./promise_actions { PromiseActions }
import ./promise_view { PromiseView, Story }
import ./reply_form { ReplyForm }
import ./topics
import ./topics { TopicIcon }
import ./words

table Say                          | text: Literal? {
  promises                         | `Promises`
  no_promise                       | `The project hasn't promised anything here yet.`
  promising(what: Text, day: Text) | `Promised by {day}: {what}`
  disputing(what: Text)            | `Disputed: {what}`
}

Say is translated

view ThreadScreen(id: Text) at "/threads/{id}" in Layout {
  live thread = await Server.threads.one(id)

  <title>{@thread.title}</title>
  <header class="thread-heading">
    <TopicIcon topic={@thread.topic}/>
    <hgroup>
      <h1>{@thread.title}</h1>
      <p>
        <a href="/forum?lane={@thread.lane.id}">{@thread.lane.name}</a>
        " · {topics.name(@thread.topic)}"
      </p>
    </hgroup>
  </header>

  // On a phone, the promises come between the problem and the replies.
  <div class="thread">
    for post in @thread.posts[..1] { <PostView post={post} promises={@thread.promises}/> }
    <aside class="stack" aria-label={say(:promises)}>
      if @thread.promises.is_empty() { <p class="empty">{say(:no_promise)}</p> }
      for card in @thread.promises {
        <PromiseView record={card.record}>
          <Story record={card.record} liaison={card.liaison} authors={card.authors}/>
          <PromiseActions card={card} today={@thread.today}/>
        </PromiseView>
      }
    </aside>
    <div class="stack">
      for post in @thread.posts[1..] { <PostView post={post} promises={@thread.promises}/> }
      <ReplyForm thread={@thread}/>
    </div>
  </div>
}

view PostView(post: Post, promises: List<Card>) {
  <article class="post" class.from-staff={post.role is not :resident}>
    <Avatar name={post.author}/>
    <div>
      <header>
        <strong>{post.author}</strong>
        if post.role is not :resident { <span class="badge primary">{words.role(post.role)}</span> }
        <RelativeTime class="muted" at={post.at} is_past={true}/>
      </header>
      <p class="written">{post.text}</p>
      for card in promises { <Attachment post={post} card={card}/> }
    </div>
  </article>
}

// This draws nothing unless the post made or disputed that promise.
view Attachment(post: Post, card: Card) {
  record = card.record

  if post.about == :promising(card.id) {
    <p class="attachment">
      <Icon name={icons.calendar_check}/>
      {say(:promising(record.what, words.day(record.first_date)))}
    </p>
  } else if post.about == :disputing(card.id) {
    <p class="attachment danger">
      <Icon name={icons.triangle_alert}/>{say(:disputing(record.what))}
    </p>
  }
}
