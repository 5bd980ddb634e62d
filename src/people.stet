// What producers and floor managers do to other people's accounts. Each can change those of a lower
// rank, and producers can also demote or disable each other. Nobody can change their own, so a
// producer is always left.
//
// Nothing here sets a password or an address, since whoever can do that can sign in as anyone, and
// read what's private to them. People choose their own passwords, by a link that's mailed to them.
import fields
import server/backend { After, Staff, Tx, User }
import server/members
import server/password_reset
import ../share/roles { Role }
import ../share/stage_jobs { Stagehand }
import ./account { UserName }
import ./account_mail
import ./state { database, State }

// If the role went to whoever joined first, a stranger could take over a new server. If no producer
// can sign in, a new ADMIN_EMAIL adds another, who can then disable the old ones.
pub fn add_first_producer() {
  members.add_admin_from_env_with(
    "ADMIN_EMAIL",
    "ADMIN_PASSWORD",
    database,
    Role.producer.rank(),
    (draft, producer) => { draft.state.names.insert(producer.id, "Producer") },
  )
}

pub data Person {
  key id: Text,
  name: Text,
  email: Text,
  role: Role,
  is_invited: Bool,
  is_disabled: Bool,
  may_change: Bool,
}

pub Person is fields.Fields

export query list(staff: Staff) -> List<Person> {
  database.members().list().items.map(member => Person {
    id: member.id,
    name: account.name_of(database.state(), member.id),
    email: member.name,
    role: roles.with_rank(member.role),
    is_invited: member.invited,
    is_disabled: member.disabled,
    may_change: member.role < staff.role
      or (member.role == staff.role
        and staff.role >= Role.producer.rank()
        and member.id != staff.id),
  })
}

// Those who can be given a job now.
export query stagehands(user: User) -> List<Stagehand> {
  _ = state.viewer(user)
  database.members()
    .list().items
    .filter(state.can_take_jobs)
    .map(member => Stagehand { id: member.id, name: account.name_of(database.state(), member.id) })
    .sorted_by(stagehand => stagehand.name[..])
}

// Adds a member, and mails them a link. Until they've used it, inviting them again sends a new one.
// Checking the mail settings needs a port, which a transaction can't use. So this returns `After`,
// and Invitation's `save` is the transaction.
export mutation invite(_: Staff, name: UserName, email: Text, role: Role) -> After<Invitation, ()> {
  account_mail.check_can_send()
  After(Invitation { name, email, role })
}

data Invitation { name: UserName, email: Text, role: Role }

Invitation is backend.Change {
  fn save(self, staff: Staff, edit db: State, edit tx: Tx) {
    _ = state.permit(tx, state.duty_to_give(@role))
    member = password_reset.invite(edit tx, @email, members.as_staff(staff), database)
    members.set_role(edit tx, member.id, @role.rank(), members.as_staff(staff), database)
    db.names.put(member.id, @name)
    db.open_invitation(tx, member.id)
  }
}

// Removes someone who hasn't accepted, which ends their link and frees their address.
export mutation withdraw(staff: Staff, edit db: State, edit tx: Tx, id: Text) {
  members.withdraw_invitation(edit tx, id, members.as_staff(staff), database)
  db.names.remove(id)
  db.remove_invitation(id)
}

export mutation set_role(staff: Staff, edit db: State, edit tx: Tx, id: Text, role: Role) {
  _ = state.permit(tx, state.duty_to_give(role))
  is_demotion = tx.members.get(id) is some(member) and role.rank() < member.role
  members.set_role(edit tx, id, role.rank(), members.as_staff(staff), database)
  if is_demotion { disable_invitees(edit db, edit tx, id) }
}

// For someone who has left. They're signed out and can't sign in, and their rows stay.
export mutation set_disabled(
  staff: Staff,
  edit db: State,
  edit tx: Tx,
  id: Text,
  is_disabled: Bool,
) {
  if is_disabled {
    members.disable(edit tx, id, members.as_staff(staff), database)
    disable_invitees(edit db, edit tx, id)
  } else {
    members.enable(edit tx, id, members.as_staff(staff), database)
  }
}

// Otherwise someone who has been removed could come back by an invitation to a second address. It's
// enough that the caller may change the sender, even if an invitee would outrank them.
fn disable_invitees(edit db: State, edit tx: Tx, sender_id: Str) {
  for id in db.end_invitations_from(sender_id) {
    members.disable(edit tx, id, members.allowed_by_app(), database)
  }
}
