// One thread, with its replies.
import avatar { Avatar }
import widgets/relative_time { RelativeTime }
import ../../src/threads { Post }
import ./layout { Layout }
import ./reply_form { ReplyForm }
import ./topics
import ./topics { TopicIcon }
import ./words

view ThreadScreen(id: Text) at "/threads/{id}" in Layout {
  live thread = await Server.threads.one(id)

  <title>{@thread.title}</title>
  <header class="thread-heading">
    <TopicIcon topic={@thread.topic}/>
    <hgroup>
      <h1>{@thread.title}</h1>
      <p>
        <a href="/forum?lane={@thread.lane.id}">{@thread.lane.name}</a>
        " · {topics.name(@thread.topic)}"
      </p>
    </hgroup>
  </header>
  <div class="conversation stack">
    for post in @thread.posts { <PostView post={post}/> }
    <ReplyForm thread={@thread}/>
  </div>
}

view PostView(post: Post) {
  <article class="post" class.from-staff={post.role is not :resident}>
    <Avatar name={post.author}/>
    <div>
      <header>
        <strong>{post.author}</strong>
        if post.role is not :resident { <span class="badge primary">{words.role(post.role)}</span> }
        <RelativeTime class="muted" at={post.at} is_past={true}/>
      </header>
      <p class="written">{post.text}</p>
    </div>
  </article>
}
