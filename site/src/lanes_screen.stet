// Where an organizer adds lanes and corrects their names.
import editing { Draft }
import messages
import ../../src/lanes { Lane }
import ../../src/residents { Headcount }
import ./form_parts { Field }
import ./layout { Layout }

table Say                 | text: Literal? {
  title                   | `Lanes`
  subtitle                | `A lane can be renamed but never removed, so its promises stay on the board.`
  lane_name               | `Name of the lane`
  add                     | `Add lane`
  no_lanes                | `Add the first lane, so that its residents can ask to join.`
  residents(count: Int)   | `{count, plural, =0 {No residents} one {# resident} other {# residents}}`
  too_few                 | `Needs two to confirm a promise`
  rename                  | `Rename`
  rename_lane(lane: Text) | `Rename {lane}`
  new_name                | `New name`
  save                    | `Save`
  cancel                  | `Cancel`
}

Say is translated

view LanesScreen() at "/organize/lanes" in Layout {
  live headcounts = await Server.residents.headcounts()

  <title>{say(:title)}</title>
  <hgroup><h1>{say(:title)}</h1><p>{say(:subtitle)}</p></hgroup>
  <form
    class="row inline-form"
    on.submit={
      _ = await Server.lanes.add(form)
      form.reset()
    }
  >
    <Field label={say(:lane_name)} name="name" required autocomplete="off"/>
    <button class="primary">{say(:add)}</button>
  </form>
  if @headcounts.is_empty() { <p class="empty">{say(:no_lanes)}</p> }
  <ul class="list">
    for headcount in @headcounts key headcount.lane.id { <LaneRow headcount={headcount}/> }
  </ul>
}

view LaneRow(headcount: Headcount) {
  var is_renaming = false

  lane = headcount.lane

  <li tabindex="-1">
    if @is_renaming {
      <NameEditor lane={lane} on.close={@is_renaming = false}/>
    } else {
      <div>
        <a href="/lanes/{lane.id}">{lane.name}</a>
        <small>
          {say(:residents(headcount.residents))}
          if headcount.residents < 2 { " · " <span class="warning">{say(:too_few)}</span> }
        </small>
      </div>
      <button
        class="ghost"
        aria-label={say(:rename_lane(lane.name))}
        on.click={@is_renaming = true}
      >
        {say(:rename)}
      </button>
    }
  </li>
}

view NameEditor(lane: Lane, on.close) {
  var draft = Draft.of(lane.name)

  <form
    class="row inline-form"
    edits={edit @draft}
    key={lane.id}
    on.submit={
      await Server.lanes.rename(lane.id, form)
      on.close()
    }
  >
    <Field label={say(:new_name)} value={edit @draft} required autofocus/>
    <button class="primary">{say(:save)}</button>
    <button type="button" on.click={on.close()}>{say(:cancel)}</button>
  </form>
}
