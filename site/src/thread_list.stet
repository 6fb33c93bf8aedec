// A list of threads, each of which is a link.
import messages
import widgets/relative_time { RelativeTime }
import ../../src/forum { ListedThread }
import ./topics { TopicIcon }

table Say             | text: Literal? {
  replies(count: Int) | `{count, plural, one {# reply} other {# replies}}`
  unanswered          | `Waiting for the project`
  answered            | `Answered`
}

Say is translated

pub view ThreadList(threads: List<ListedThread>, empty: Str) {
  if threads.is_empty() { <p class="empty">{empty}</p> }
  <ul class="list threads">
    for thread in threads { <ThreadRow thread={thread}/> }
  </ul>
}

view ThreadRow(thread: ListedThread) {
  <li>
    <TopicIcon topic={thread.topic}/>
    <div>
      <a href="/threads/{thread.id}">{thread.title}</a>
      <small>
        "{thread.lane.name} · {thread.author} · "
        <RelativeTime at={thread.started_at} is_past={true}/>
        if thread.replies > 0 { " · {say(:replies(thread.replies))}" }
      </small>
    </div>
    if thread.is_answered {
      <span class="badge">{say(:answered)}</span>
    } else {
      <span class="badge warning">{say(:unanswered)}</span>
    }
  </li>
}
