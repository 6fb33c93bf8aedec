// The list of lanes, where an organizer adds one.
import messages
import ../../src/account
import ../../src/lanes
import ./layout { Field, Layout }

table Say   | text: Literal? {
  title     | `Lanes`
  lane_name | `Name of the lane`
  add       | `Add lane`
  sign_out  | `Sign out`
}

Say is translated

view LanesScreen() at "/" in Layout {
  live all_lanes = await Server.lanes.list()
  live is_organizer = await Server.account.is_organizer()

  <header>
    <h1>{say(:title)}</h1>
    <button on.click={Server.sign_out("/")}>{say(:sign_out)}</button>
  </header>
  <ul class="list">
    for lane in @all_lanes { <li>{lane.name}</li> }
  </ul>
  if @is_organizer {
    <form
      on.submit={
        _ = await Server.lanes.add(form)
        form.reset()
      }
    >
      <Field label={say(:lane_name)} name="name" required autocomplete="off"/>
      <button class="primary">{say(:add)}</button>
    </form>
  }
}
