// The rules on who sent each invitation.
part of state

fn invitation_rules(before: State, after: State, edit tx: saved_state.Tx) {
  State { inviters, .. } = after

  are_inviters_real = inviters.all_new_values(before.inviters, it => it, id => id == tx.user_id)
  kept_inviters = tx.keeps_rule("an invitation records who sent it", are_inviters_real)
  proved require kept_inviters

  // This reads every row, since it's a change to the sender's account that would break it.
  are_inviters_heads = inviters.all().to_list().all(((id, sender_id)) => {
    tx.members.get(id)?.invited != true
      or (tx.members.get(sender_id) is some(sender)
        and sender.role >= Role.head.rank()
        and not sender.disabled)
  })

  tx.guard_rule("an unused invitation's sender is still a head", are_inviters_heads)
}
