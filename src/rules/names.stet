// The rules on people's names.
part of state

fn name_rules(before: State, after: State, edit tx: saved_state.Tx) {
  State { names, former_names, .. } = after

  only_own_name = names.all_changes(before.names, (member_id, _, _) => member_id == tx.user_id)
  kept_own_name =
    tx.keeps_rule("only the head can set someone else's name", only_own_name or is_by_head(tx))
  proved require kept_own_name

  // A name is on all of its owner's history, so changing it changes who seems to have written
  // that.
  are_names_kept = names.all_changes(before.names, (id, old_name, new_name) => {
    has_joined = tx.members.get(id) is some(member) and not member.invited
    old_name is none or not has_joined or (id == tx.user_id and new_name is not none)
  })

  tx.guard_rule("once someone has joined, only they can change their name", are_names_kept)

  // This isn't an invariant, since a register that already has two alike should still start.
  are_names_apart = names.all_changes(before.names, (id, _, new_name) => {
    name = new_name else return true
    names.all().to_list().all(((other_id, other)) => other_id == id or not read_alike(other, name))
  })

  kept_names =
    tx.keeps_rule("nobody is given a name that reads like a colleague's", are_names_apart)
  proved require kept_names

  are_names_remembered = names.all_changes(before.names, (id, old_name, new_name) => {
    (some(was), some(now)) = (old_name, new_name) else return true
    was == now or tx.members.get(id)?.invited == true or former_names.has((id, was))
  })

  kept_remembered =
    tx.keeps_rule("a name that's given up after joining is remembered", are_names_remembered)
  proved require kept_remembered

  are_former_names_real = former_names.all_changes(before.former_names, ((id, name), _, row) => {
    row is not none
      and before.names.get(id) is some(was)
      and was == name
      and tx.members.get(id)?.invited != true
  })

  kept_former = tx.keeps_rule(
    "a former name is one that they had after joining, and is never forgotten",
    are_former_names_real,
  )
  proved require kept_former

  are_former_names_apart = names.all_changes(before.names, (id, _, new_name) => {
    name = new_name else return true
    former_names.all()
      .keys()
      .all(((other_id, other)) => other_id == id or not read_alike(other, name))
  })

  kept_former_apart = tx.keeps_rule(
    "nobody is given a name that reads like one that a colleague has had",
    are_former_names_apart,
  )
  proved require kept_former_apart

  are_names_legible = names.all_changes(before.names, (_, _, new_name) => {
    new_name is not some(name) or is_legible(name)
  })

  kept_legible = tx.keeps_rule("nobody is given a name with unseen characters", are_names_legible)
  proved require kept_legible
}
