// A list of threads, each of which is a link.
import messages
import widgets/relative_time { RelativeTime }
import ../../src/forum { ListedThread, Status }
import ./topics { TopicIcon }
import ./words

table Say             | text: Literal? {
  replies(count: Int) | `{count, plural, one {# reply} other {# replies}}`
  no_reply            | `No reply from the project`
  closed              | `No date needed`
  removed             | `Removed`
  overdue             | `Overdue`
  being_checked       | `The lane is checking`
  promised            | `Promised`
  all_kept            | `Kept`
}

Say is translated

pub view ThreadList(threads: List<ListedThread>, empty: Str) {
  if threads.is_empty() { <p class="empty">{empty}</p> }
  <ul class="list threads">
    for thread in threads { <ThreadRow thread={thread}/> }
  </ul>
}

view ThreadRow(thread: ListedThread) {
  <li>
    <TopicIcon topic={thread.topic}/>
    <div>
      <a href="/threads/{thread.id}">{words.thread_title(thread.title)}</a>
      <small>
        "{thread.lane.name} · {thread.author} · "
        <RelativeTime at={thread.started_at} is_past={true}/>
        if thread.replies > 0 { " · {say(:replies(thread.replies))}" }
      </small>
      if thread.status is :waiting(_, false) {
        <small class="unanswered">{say(:no_reply)}</small>
      }
    </div>
    <StatusBadge status={thread.status}/>
  </li>
}

view StatusBadge(status: Status) {
  match status {
    :waiting(days, _) => <span class="badge waiting">{words.wait(days)}</span>
    :closed => <span class="badge">{say(:closed)}</span>
    :removed => <span class="badge">{say(:removed)}</span>
    :overdue => <span class="badge danger">{say(:overdue)}</span>
    :being_checked => <span class="badge primary">{say(:being_checked)}</span>
    :promised => <span class="badge primary">{say(:promised)}</span>
    :kept => <span class="badge success">{say(:all_kept)}</span>
  }
}
