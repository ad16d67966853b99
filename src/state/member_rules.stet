// The rule about members. Unlike the others, it's checked on every change but isn't proved.
part of state

// Nobody outranks a harbor master, so only a change of their own can remove one.
fn the_coast_keeps_a_harbor_master(edit tx: Tx) {
  is_still_here = tx.members.get(tx.user_id)?.role == tx.role
  holds = not is_harbor_master(tx.role) or is_still_here or count_harbor_masters(tx.members) > 0
  tx.guard_rule("the coast keeps a harbor master", holds)
}
