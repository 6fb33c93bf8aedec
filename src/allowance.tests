import calls { ExportCall }
import tasks
import server/scenarios { TestClient, kill, start, wait }
import ./helpers { after_updates, march }
import ./neighborhood { visit }
import ./promises
import ./threads

with scenarios

const enough_for_today = "You've reached today's limit on messages. You can write again tomorrow."

// Sends up to 310 calls, and returns how many were saved before the allowance ran out.
fn count_accepted<T: Owned>(sender: TestClient, call: fn(Int) -> ExportCall<T>) -> Int {
  for sent in 0..310 {
    _ = sender.send(call(sent)) catch refusal {
      expect refusal.message == enough_for_today
      return sent
    }
  }

  310
}

test "a resident can't go on adding to a thread" {
  visit(here => {
    expect count_accepted(here.davi, _ => Server.threads.reply(here.trench, "Again")) == 300
  })
}

test "a liaison can't go on adding to the public board" {
  visit(here => {
    here.promise_friday()
    id = copy here.record().version.id
    moves = count_accepted(here.lia, revision => {
      Server.promises.move_date(after_updates(id, revision), march(10 + revision % 2), "Rain")
    })

    expect moves == 299  // The promise itself was one.
  })
}

test "a resident who has used up the day's allowance can still confirm and dispute" {
  visit(here => {
    here.promise_friday()
    here.report()
    _ = count_accepted(here.bia, _ => Server.threads.start(:leak, "A leak", "Again"))
    here.confirm(here.bia)
    here.bia.send(Server.promises.dispute(here.seen(), "It has sunk."))
    expect here.record().stage is :disputed
  })
}

test "the allowance is each person's own, outlasts a restart, and comes back at Brazil's midnight" {
  visit(here => {
    replying = Server.threads.reply(here.trench, "Again")
    _ = count_accepted(here.davi, _ => copy replying)
    here.bia.send(replying)
    kill()
    start([])
    wait(17h + 50m)
    expect count_accepted(here.davi, _ => copy replying) == 0
    wait(20m)
    expect count_accepted(here.davi, _ => copy replying) == 300
  })
}

test "replies that are sent at once share the allowance" {
  visit(here => {
    replying = Server.threads.reply(here.trench, "Again")
    for _ in 0..298 { here.davi.send(replying) }
    replies = tasks.map_index(5, _ => here.davi.post_call(replying))
    expect replies.map(reply => reply.status()).sorted() == [200, 200, 403, 403, 403]
  })
}
