import calls { ExportCall, Seen }
import server/scenarios { TestClient }
import ./neighborhood { visit }
import ./progress { march }
import ./promises
import ./records { Version }
import ./threads

with scenarios

const enough_for_today = "You've reached today's limit on messages. You can write again tomorrow."

// Sends up to 310 calls, and returns how many were saved before the allowance ran out.
fn count_accepted<T: Owned>(sender: TestClient, call: fn(Int) -> ExportCall<T>) -> Int {
  for sent in 0..310 {
    _ = sender.send(call(sent)) catch refusal {
      expect refusal.message == enough_for_today
      return sent
    }
  }

  310
}

test "a resident can't go on adding to a thread" {
  visit(here => {
    expect count_accepted(here.davi, _ => Server.threads.reply(here.trench, "Again")) == 300
  })
}

test "a liaison can't go on adding to the public board" {
  visit(here => {
    here.promise_friday()
    id = copy here.record().version.id
    moves = count_accepted(here.lia, revision => {
      Server.promises.move_date(Seen.of(Version { id, revision }), march(10 + revision % 2), "Rain")
    })

    expect moves == 299  // The promise itself was one.
  })
}
