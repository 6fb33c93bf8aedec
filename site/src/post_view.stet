// One post in a thread.
import avatar { Avatar }
import icons { Icon }
import messages
import widgets/dialog
import widgets/relative_time { RelativeTime }
import ../../src/cards { Card }
import ../../src/threads { Post, Thread }
import ./hidden_words { HiddenMark }
import ./photo_views { Photos }
import ./story
import ./words

table Say                          | text: Literal? {
  promising(what: Text, day: Text) | `Promised by {day}: {what}`
  disputing(what: Text)            | `Disputed: {what}`
  removed_by_author                | `Its author removed this post.`
  removed_by_organizer             | `An organizer removed this post.`
  remove(author: Text)             | `Remove this post by {author}`
  sure                             | `Remove this post?`
  what_stays                       | `Its words and photos are erased for good. Any promise or dispute that came with it still counts.`
  remove_it                        | `Remove it`
}

Say is translated

pub view PostView(post: Post, thread: Thread) {
  fn remove() {
    if await dialog.confirm(
      say(:sure),
      detail: say(:what_stays),
      accept: say(:remove_it),
      is_destructive: true,
    ) {
      await Server.threads.remove_post(thread.id, post.id)
    }
  }

  <article class="post" class.from-staff={post.role is not :resident}>
    <Avatar name={post.author}/>
    <div>
      <header>
        <strong>{post.author}</strong>
        if post.role is not :resident { <span class="badge primary">{words.role(post.role)}</span> }
        <RelativeTime class="muted" at={post.at} is_past={true}/>
        if post.may_remove {
          <button
            class="ghost icon small end"
            aria-label={say(:remove(post.author))}
            on.click={await remove()}
          >
            <Icon name={icons.trash_2}/>
          </button>
        }
      </header>
      match post.body {
        :written(text) => <p class="written">{text}</p>
        :removed_by_author => <em class="muted">{say(:removed_by_author)}</em>
        :removed_by_organizer => <em class="muted">{say(:removed_by_organizer)}</em>
      }
      for card in thread.promises { <Attachment post={post} card={card}/> }
      <Photos thread_id={thread.id} post={post}/>
    </div>
  </article>
}

// This draws nothing unless the post made or disputed that promise.
view Attachment(post: Post, card: Card) {
  what = story.what(card)

  if post.about == :promising(card.id) {
    <p class="attachment">
      <Icon name={icons.calendar_check}/>
      {say(:promising(what.text, words.day(card.record.first_date)))}
    </p>
    <HiddenMark passage={what}/>
  } else if post.about == :disputing(card.id) {
    <p class="attachment danger">
      <Icon name={icons.triangle_alert}/>{say(:disputing(what.text))}
    </p>
    <HiddenMark passage={what}/>
  }
}
