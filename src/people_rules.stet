// What rules.stet asks of names and invitations. In a row's change, `was` is none if the row is
// new, and `now` is none if it has been removed.
part of state

fn names_are_set_by_owners_or_managers(before: State, after: State, tx: Tx) -> Bool {
  after.names.all_changes(before.names, (member_id, _, _) => member_id == tx.user_id)
    or is_manager(tx.role)
}

fn new_names_are_free(before: State, after: State) -> Bool {
  after.names.all_changes(before.names, (member_id, was, now) => {
    name = now else return true
    was == name or after.is_free_name(member_id, name)
  })
}

fn invitations_are_signed(before: State, after: State, tx: Tx) -> Bool {
  after.inviters.all_new_values(
    before.inviters,
    sender_id => sender_id,
    sender_id => sender_id == tx.user_id,
  )
}

fn inviters_are_active_managers(after: State, tx: Tx) -> Bool {
  after.inviters.all().values().all(sender_id => is_active_manager(tx.members, sender_id))
}

fn inviters_are_remembered(before: State, after: State, tx: Tx) -> Bool {
  after.inviters.all_changes(before.inviters, (invitee_id, _, now) => {
    now is not none or tx.members.get(invitee_id)?.invited != true
  })
}
