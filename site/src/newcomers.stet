// The people who have asked an organizer to let them in to a lane.
import avatar { Avatar }
import calls
import messages
import widgets/toasts
import ../../src/residents { Newcomer }

table Say                            | text: Literal? {
  title                              | `Waiting to be let in`
  advice                             | `Check that each really lives there, has no other account and doesn't work for the project. Two residents are enough to call a promise kept.`
  nobody                             | `Nobody is waiting.`
  let_in                             | `Let in`
  let_name_in(name: Text)            | `Let {name} in`
  decline                            | `Decline`
  decline_name(name: Text)           | `Decline {name}`
  was_let_in(name: Text, lane: Text) | `{name} is now a resident of {lane}.`
}

Say is translated

pub view Newcomers() {
  live pending = Server.residents.newcomers()

  newcomers = @pending else return

  <section>
    <hgroup><h2>{say(:title)}</h2><p>{say(:advice)}</p></hgroup>
    if newcomers.is_empty() { <p class="empty">{say(:nobody)}</p> }
    <ul class="list newcomers">
      for newcomer in newcomers { <NewcomerRow newcomer={newcomer}/> }
    </ul>
  </section>
}

view NewcomerRow(newcomer: Newcomer) {
  live decision = calls.deciding_on(newcomer)

  <li tabindex="-1">
    <Avatar name={newcomer.name}/>
    <div>{newcomer.name}<small>"{newcomer.lane.name} · {newcomer.address}"</small></div>
    <button
      class="ghost"
      aria-label={say(:decline_name(newcomer.name))}
      on.click={await Server.residents.decline(@decision.seen)}
    >
      {say(:decline)}
    </button>
    <button
      aria-label={say(:let_name_in(newcomer.name))}
      on.click={
        await Server.residents.let_in(@decision.seen)
        toasts.show(say(:was_let_in(newcomer.name, newcomer.lane.name)), kind: :success)
      }
    >
      {say(:let_in)}
    </button>
  </li>
}
