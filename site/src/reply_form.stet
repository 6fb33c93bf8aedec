// The form at the end of a thread.
import messages
import ../../src/threads { Thread }

table Say    | text: Literal? {
  your_reply | `Your reply`
  send       | `Send reply`
}

Say is translated

pub view ReplyForm(thread: Thread) {
  <form
    class="card"
    on.submit={
      await Server.threads.reply(thread.id, form)
      form.reset()
    }
  >
    <div><label>{say(:your_reply)} <textarea name="text" rows="3" required></textarea></label></div>
    <footer><button class="primary">{say(:send)}</button></footer>
  </form>
}
