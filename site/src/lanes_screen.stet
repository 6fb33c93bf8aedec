// The list of lanes, where an organizer adds one.
import messages
import ../../src/account
import ../../src/lanes
import ./layout { Field, Layout }

table Say   | text: Literal? {
  title     | `Lanes`
  lane_name | `Name of the lane`
  add       | `Add lane`
}

Say is translated

view LanesScreen() at "/organize/lanes" in Layout {
  live all_lanes = await Server.lanes.list()
  live me = await Server.account.me()

  <h1>{say(:title)}</h1>
  <ul class="list">
    for lane in @all_lanes { <li>{lane.name}</li> }
  </ul>
  if @me?.role == :organizer {
    <form
      on.submit={
        _ = await Server.lanes.add(form)
        form.reset()
      }
    >
      <Field label={say(:lane_name)} name="name" required autocomplete="off"/>
      <button class="primary">{say(:add)}</button>
    </form>
  }
}
