// The rules on whose a class is, and whether it's in the register.
part of state

fn class_rules(before: State, after: State, edit tx: saved_state.Tx) {
  State { classes, .. } = after

  only_own_classes = classes.all_old_rows(before.classes, it => it.teacher_id == tx.user_id)
    and classes.all_new_values(before.classes, it => it.teacher_id, id => id == tx.user_id)
  kept_classes = tx.keeps_rule(
    "only the head can change a colleague's class, or hand one over",
    only_own_classes or is_by_head(tx),
  )
  proved require kept_classes

  are_classes_kept = classes.all_changes(before.classes, (_, _, new_row) => new_row is not none)
  kept_every_class = tx.keeps_rule("a class is never removed", are_classes_kept)
  proved require kept_every_class

  are_hand_overs_logged = classes.all_changes(before.classes, (id, old_row, new_row) => {
    (some(was), some(now)) = (old_row, new_row) else return true
    was.teacher_id == now.teacher_id or after.has_logged(before, id, :handed_over(now.teacher_id))
  })

  kept_hand_overs = tx.keeps_rule("a hand-over goes in the class's logbook", are_hand_overs_logged)
  proved require kept_hand_overs

  are_archivings_logged = classes.all_changes(before.classes, (id, old_row, new_row) => {
    (some(was), some(now)) = (old_row, new_row) else return true
    was.is_archived == now.is_archived
      or after.has_logged(before, id, Event.of_archiving(now.is_archived))
  })

  kept_archivings = tx.keeps_rule(
    "leaving the register or returning to it goes in the class's logbook",
    are_archivings_logged,
  )
  proved require kept_archivings
}
