// A thread's wait for a date, and what its lane has said about that.
import calls
import messages
import ../../src/closing
import ../../src/closing { Wait }
import ./promise_view { StoryLine }
import ./words

table Say                 | text: Literal? {
  closed                  | `No date needed`
  says(count: Int)        | `No date needed: {count} of 2`
  story                   | `What the lane has said`
  said_it(name: Text)     | `{name} said that it needs no date.`
  reopened_it(name: Text) | `{name} said that it's still a problem.`
  said_in(lane: Text)     | `That was in {lane}, so it doesn't count in this lane.`
  how_to_close            | `Was it only a question, or has it sorted itself out? Its author can close it alone if they're a resident of this thread's lane and have never been staff, unless it has been reopened. Otherwise it takes two residents. Your name will show here.`
  how_to_reopen           | `Reopening it puts it back on the public board. Your name will show here.`
  close_it                | `No date needed`
  reopen                  | `Still a problem`
}

Say is translated

pub view WaitView(wait: Wait) {
  live decision = calls.deciding_on(wait.round)

  if wait.standing is :waiting | :closed or not wait.votes.is_empty() {
    <div class="card stack wait">
      if wait.standing is :waiting {
        <div class="badges">
          <span class="badge waiting">{words.wait(wait.days)}</span>
          if wait.says > 0 { <span class="badge">{say(:says(wait.says))}</span> }
        </div>
      } else if wait.standing is :closed {
        <div class="badges"><span class="badge">{say(:closed)}</span></div>
      }
      if not wait.votes.is_empty() { <Votes wait={wait}/> }
      match wait.offered {
        some(:no_date_needed) => {
          <small class="muted">{say(:how_to_close)}</small>
          <button on.click={await Server.closing.no_date_needed(@decision.seen)}>
            {say(:close_it)}
          </button>
        }
        some(:still_a_problem) => {
          <small class="muted">{say(:how_to_reopen)}</small>
          <button on.click={await Server.closing.reopen(@decision.seen)}>{say(:reopen)}</button>
        }
        none => {}
      }
    </div>
  }
}

view Votes(wait: Wait) {
  <ol class="story" aria-label={say(:story)}>
    for i, vote in wait.votes key i {
      is_reopening = vote.choice is :still_a_problem

      <StoryLine day={vote.day} class.reopened={is_reopening}>
        <p>
          {say(if is_reopening { :reopened_it(vote.author) } else { :said_it(vote.author) })}
        </p>
        if vote.other_lane is some(lane) { <small class="muted">{say(:said_in(lane))}</small> }
      </StoryLine>
    }
  </ol>
}
