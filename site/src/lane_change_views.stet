// A thread's changes of lane, and the dialog in which an organizer makes one.
import calls
import icons { Icon }
import messages
import ../../src/lane_changes { Place }
import ../../src/lanes
import ../../src/threads { Thread }
import ./form_parts { Buttons, EntryDialog, LaneSelect }
import ./promise_view { StoryLine }

table Say            | text: Literal? {
  story              | `Changes of lane`
  changed_it(name: Text, old_lane: Text, new_lane: Text) | `{name} changed the lane from {old_lane} to {new_lane}.`
  change_lane        | `Change lane`
  now_in(lane: Text) | `This thread is in {lane}. The change will show in it, with your name.`
  promises_stay      | `Promises that have already been made stay with their lane, and only its residents can confirm them.`
  says_stay          | `“No date needed” only counts in the lane where it was said, so this may change whether the thread is waiting for a date.`
  new_lane           | `New lane`
  choose             | `Choose…`
  change_it          | `Change it`
}

Say is translated

pub view LaneChanges(thread: Thread) {
  var is_choosing = false

  if not thread.lane_changes.is_empty() {
    <div class="card lane-changes">
      <ol class="story" aria-label={say(:story)}>
        for i, change in thread.lane_changes key i {
          <StoryLine day={change.day}>
            <p>{say(:changed_it(change.organizer, change.old_lane, change.new_lane))}</p>
          </StoryLine>
        }
      </ol>
    </div>
  }
  if thread.may_change_lane {
    <button on.click={@is_choosing = true}><Icon name={icons.map}/>{say(:change_lane)}</button>
    if @is_choosing {
      <LaneDialog thread={thread} on.close={@is_choosing = false}/>
    }
  }
}

view LaneDialog(thread: Thread, on.close) {
  live decision = calls.deciding_on(Place { id: thread.id, lane_id: thread.lane.id })
  live all_lanes = Server.lanes.list()
  live other_lanes = (@all_lanes else []).filter(lane => lane.id != thread.lane.id)

  <EntryDialog aria-label={say(:change_lane)} on.close={on.close()}>
    <hgroup><h2>{say(:change_lane)}</h2><p>{say(:now_in(thread.lane.name))}</p></hgroup>
    <form
      on.submit={
        await Server.lane_changes.change(@decision.seen, form)
        on.close()
      }
    >
      <LaneSelect
        label={say(:new_lane)}
        blank={say(:choose)}
        lanes={@other_lanes}
        name="lane_id"
        required
      />
      if not thread.promises.is_empty() {
        <p class="alert warning">{say(:promises_stay)}</p>
      } else if thread.wait.standing is :waiting | :closed and not thread.wait.votes.is_empty() {
        <p class="alert warning">{say(:says_stay)}</p>
      }
      <Buttons submit={say(:change_it)} on.cancel={on.close()}/>
    </form>
  </EntryDialog>
}
