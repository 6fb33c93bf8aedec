// The dialogs in which an organizer invites someone, or changes their role, lane or account.
import editing { Draft }
import messages
import widgets/dialog
import widgets/toasts
import ../../src/lanes { Lane }
import ../../src/people { Person }
import ../../src/residents
import ../../src/roles { Role }
import ./form_parts { Buttons, EntryDialog, Field, LaneSelect }
import ./words

table Say                      | text: Literal? {
  invite_title                 | `Invite someone`
  their_name                   | `Their name`
  their_email                  | `Their email`
  their_role                   | `Their role`
  their_lane                   | `Their lane`
  no_lane                      | `No lane yet`
  invite                       | `Invite`
  was_invited                  | `The invitation is on its way.`
  close                        | `Close`
  staff_warning                | `Anyone who becomes a liaison or an organizer can never confirm a promise again. An organizer can demote or disable any other, including you.`
  sure(name: Text, role: Text) | `Change the role of {name} to “{role}”?`
  change_role                  | `Change the role`
  save_lane                    | `Save the lane`
  disable                      | `Disable the account`
  enable                       | `Enable the account`
  withdraw                     | `Withdraw the invitation`
}

Say is translated

pub view InviteDialog(lanes: List<Lane>, on.close) {
  var role = Role.resident

  <EntryDialog aria-label={say(:invite_title)} on.close={on.close()}>
    <h2>{say(:invite_title)}</h2>
    <form
      on.submit={
        await Server.people.invite(form)
        toasts.show(say(:was_invited), kind: :success)
        on.close()
      }
    >
      <Field label={say(:their_name)} name="name" required autocomplete="off"/>
      <Field label={say(:their_email)} name="email" type="email" required autocomplete="off"/>
      <label>
        {say(:their_role)}
        <select name="role" value={edit @role}>
          for choice in Role.all key choice {
            <option value={choice.name}>{words.role(choice)}</option>
          }
        </select>
      </label>
      <fieldset name="lane_id" class="contents">
        if @role is :resident {
          <LaneSelect label={say(:their_lane)} blank={say(:no_lane)} lanes={lanes} name="lane_id"/>
        } else {
          <p class="alert warning">{say(:staff_warning)}</p>
        }
      </fieldset>
      <Buttons submit={say(:invite)} on.cancel={on.close()}/>
    </form>
  </EntryDialog>
}

pub view PersonDialog(person: Person, lanes: List<Lane>, on.close) {
  fn give(role: Role) {
    question = say(:sure(person.name, words.role(role)))
    if await dialog.confirm(question, detail: say(:staff_warning), accept: say(:change_role)) {
      await Server.people.set_role(person.id, role)
    }
  }

  <EntryDialog aria-label={person.name} on.close={on.close()}>
    <hgroup>
      <h2>{person.name}</h2>
      <p>"{person.email} · {words.role_and_lane(person.role, person.lane?.name)}"</p>
    </hgroup>
    <div class="segmented roles" role="group" aria-label={say(:their_role)}>
      for role in Role.all key role {
        <button
          aria-pressed={role == person.role}
          on.click={if role != person.role { await give(role) }}
        >
          {words.role(role)}
        </button>
      }
    </div>
    if person.role is :resident { <LaneEditor person={person} lanes={lanes}/> }
    <footer>
      if person.is_invited {
        <button class="danger" on.click={await Server.people.withdraw(person.id)}>
          {say(:withdraw)}
        </button>
      } else {
        <button
          class.danger={not person.is_disabled}
          on.click={await Server.people.set_disabled(person.id, not person.is_disabled)}
        >
          {say(if person.is_disabled { :enable } else { :disable })}
        </button>
      }
      <button on.click={on.close()}>{say(:close)}</button>
    </footer>
  </EntryDialog>
}

view LaneEditor(person: Person, lanes: List<Lane>) {
  var draft = Draft.of(Text(person.lane?.id else ""))

  <form
    class="row inline-form"
    edits={edit @draft}
    key={person.id}
    on.submit={await Server.residents.place(person.id, form)}
  >
    <LaneSelect label={say(:their_lane)} blank={say(:no_lane)} lanes={lanes} value={edit @draft}/>
    <button>{say(:save_lane)}</button>
  </form>
}
