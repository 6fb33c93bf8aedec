// Asking to be let in to a lane, as a newcomer does, or a resident who has moved.
import messages
import ../../src/lanes
import ../../src/residents { MyRequest }
import ./form_parts { Field, LaneSelect }

table Say                            | text: Literal? {
  pending(lane: Text, address: Text) | `You asked to join {lane}, at “{address}”. An organizer will check that you live there.`
  declined                           | `The organizers couldn't confirm that you live there. Talk to the residents' association, or ask again with more detail.`
  no_lanes                           | `No lanes have been added yet. Come back soon.`
  your_lane                          | `Your lane`
  choose                             | `Choose…`
  your_house                         | `Which house is yours?`
  house_hint                         | `A number or a landmark. Only the organizers see it, and it's erased once they decide.`
  ask                                | `Ask to join`
  ask_again                          | `Change my request`
}

Say is translated

pub view LaneRequest(request: MyRequest) {
  live all_lanes = Server.lanes.list()

  match request {
    :waiting(lane, address) => <p class="alert" role="status">
      {say(:pending(lane.name, address))}
    </p>
    :declined => <p class="alert warning" role="status">{say(:declined)}</p>
    :not_asked => {}
  }

  choices = @all_lanes else return

  if choices.is_empty() {
    <p class="empty">{say(:no_lanes)}</p>
  } else {
    <form
      on.submit={
        await Server.residents.ask(form)
        form.reset()
      }
    >
      <LaneSelect
        label={say(:your_lane)}
        blank={say(:choose)}
        lanes={choices}
        name="lane_id"
        required
      />
      <Field
        label={say(:your_house)}
        hint={say(:house_hint)}
        name="address"
        required
        data-never-store=""
      />
      <footer>
        <button class="primary">
          {say(if request is :waiting(_, _) { :ask_again } else { :ask })}
        </button>
      </footer>
    </form>
  }
}
