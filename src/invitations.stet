// Who sent each invitation that hasn't been accepted.
part of state

pub fn State.open_invitation(edit self, tx: Tx, invitee_id: Str) {
  @invitations.put(invitee_id, SavedInvitation { sender_id: tx.user_id })
}

pub fn State.remove_invitation(edit self, invitee_id: Str) { @invitations.remove(invitee_id) }

// Returns the ids of those whom they had invited.
pub fn State.end_invitations_from(edit self, sender_id: Str) -> List<Text> {
  invitee_ids =
    @invitations.all().to_list().filter(it => it.1.sender_id == sender_id).map(it => it.0)
  for id in invitee_ids {
    @invitations.put(id, SavedInvitation { sender_id, has_ended: true })
  }

  invitee_ids
}

// Disabling an invitee ends their link, but not one that's mailed after they're enabled again.
pub fn State.accept_invitation(edit self, invitee_id: Str) {
  if @invitations.get(invitee_id)?.has_ended == true {
    fail error.bad_request("This link has been used or has expired.")
  }

  @invitations.remove(invitee_id)
}
