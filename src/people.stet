// What organizers do to other people's accounts. They can also demote or disable each other. Nobody
// can change their own, so an organizer is always left.
//
// Nothing here sets a password or an address, since whoever can do that can sign in as a resident,
// and confirm in their name. People choose their own passwords, by a link that's mailed to them.
import server/backend { After, Staff, Tx }
import server/members
import server/password_reset
import ./access
import ./account
import ./account { UserName }
import ./account_mail
import ./lanes { Lane }
import ./residents
import ./roles
import ./roles { Role }
import ./state { database, State }
import ./visible { check_visible }

// If the role went to whoever joined first, a stranger could take over a new server. If no
// organizer can sign in, a new ADMIN_EMAIL adds another, who can then disable the old ones.
pub fn add_first_organizer() {
  members.add_admin_from_env_with(
    "ADMIN_EMAIL",
    "ADMIN_PASSWORD",
    database,
    Role.organizer.rank(),
    (draft, organizer) => {
      draft.state.names.insert(organizer.id, "Associação de Moradores")
    },
  )
}

pub data Person {
  key id: Text,
  name: Text,
  email: Text,
  role: Role,
  lane: Lane?,
  is_invited: Bool,
  is_disabled: Bool,
  may_change: Bool,
}

export query list(staff: Staff) -> List<Person> {
  access.check_organizer(staff)
  db = database.state()
  database.members().list().items.map(member => Person {
    id: member.id,
    name: account.name_of(db, member.id),
    email: member.name,
    role: roles.with_rank(member.role),
    lane: residents.lane_of(db, member.id),
    is_invited: member.invited,
    is_disabled: member.disabled,
    may_change: access.may_manage(staff, member.id),
  })
}

// Adds someone, and mails them a link. Until they've used it, inviting them again sends a new one,
// and replaces their name, role and lane. Checking the mail settings needs a port, which a
// transaction can't use. So this returns `After`, and Invitation's `save` is the transaction.
export mutation invite(
  _: Staff,
  name: UserName,
  email: Text,
  role: Role,
  lane_id: Text? = none,
) -> After<Invitation, ()> {
  account_mail.check_can_send()
  After(Invitation { name, email, role, lane_id })
}

data Invitation { name: UserName, email: Text, role: Role, lane_id: Text? }

Invitation is backend.Change {
  fn save(self, staff: Staff, edit db: State, edit tx: Tx) {
    // The rules would hold if they were left in any lane, such as an earlier invitation's.
    claim if succeeds {
      every password_reset.invite returned invitee {
        db.residents.row(invitee.id)?.lane_id == @lane_id
      }
    }

    access.check_organizer(staff)
    check_visible(@name, "name")
    member = password_reset.invite(edit tx, @email, members.as_staff(staff), database)
    give_role(staff, edit db, edit tx, member.id, @role)
    db.names.put(member.id, @name)
    match @lane_id {
      some(lane_id) => residents.settle(edit db, tx, member.id, lane_id)
      none => residents.forget_home(edit db, member.id)
    }
  }
}

// Removes someone who hasn't accepted, which ends their link and frees their address.
export mutation withdraw(staff: Staff, edit db: State, edit tx: Tx, id: Text) {
  access.check_organizer(staff)
  members.withdraw_invitation(edit tx, id, members.as_staff(staff), database)
  db.names.remove(id)
  residents.forget_home(edit db, id)
}

export mutation set_role(staff: Staff, edit db: State, edit tx: Tx, id: Text, role: Role) {
  access.check_organizer(staff)
  give_role(staff, edit db, edit tx, id, role)
}

fn give_role(staff: Staff, edit db: State, edit tx: Tx, id: Str, role: Role) {
  members.set_role(edit tx, id, role.rank(), members.as_staff(staff), database)
  if role is not :resident { residents.forget_home(edit db, id) }
}

// For someone who has left. They're signed out and can't sign in, and their rows stay.
export mutation set_disabled(
  staff: Staff,
  edit _db: State,
  edit tx: Tx,
  id: Text,
  is_disabled: Bool,
) {
  access.check_organizer(staff)
  if is_disabled {
    members.disable(edit tx, id, members.as_staff(staff), database)
  } else {
    members.enable(edit tx, id, members.as_staff(staff), database)
  }
}
