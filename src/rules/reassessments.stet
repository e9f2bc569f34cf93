// The rules on reassessing a revision, and on the classes that it lets off.
part of state

fn reassessment_rules(before: State, after: State, edit tx: saved_state.Tx) {
  State { revisions, reassessments, .. } = after

  are_reassessments_kept = reassessments.all_changes(
    before.reassessments,
    (_, old_row, new_row) => {
      entries = new_row else return false
      entries.size > 0 and entries[..entries.size - 1] == (old_row else [])
    },
  )

  kept_reassessments = tx.keeps_rule(
    "reassessments are added one at a time, and never changed or removed",
    are_reassessments_kept,
  )
  proved require kept_reassessments

  are_reassessments_real = after.all_reassessed(before, (lesson, number, entry) => {
    entry.made == Stamp(tx)
      and entry.was == before.wrong_since(lesson, number)
      and entry.now != entry.was
      and (entry.now is not some(since) or 1 <= since < number)
  })

  kept_real_change = tx.keeps_rule(
    "a reassessment is signed, and records a change to a possible assessment",
    are_reassessments_real,
  )
  proved require kept_real_change

  only_own_narrowing = after.all_reassessed(before, (lesson, number, entry) => {
    not narrows(entry.was, entry.now)
      or revisions.get((lesson, number))?.saved.user_id == tx.user_id
  })

  kept_narrowing = tx.keeps_rule(
    "only its author or the head can narrow a correction or withdraw it",
    only_own_narrowing or is_by_head(tx),
  )
  proved require kept_narrowing

  are_let_offs_logged = after.all_reassessed(before, (lesson, number, _) => {
    after.has_logged_let_offs(before, lesson, number)
  })

  kept_let_offs =
    tx.keeps_rule("being let off a correction goes in the class's logbook", are_let_offs_logged)
  proved require kept_let_offs
}

fn reassessment_invariants(before: State, after: State, edit checks: saved_state.Checks) {
  State { revisions, reassessments, .. } = after

  are_reassessed_real = reassessments.all_changes(before.reassessments, (key, _, _) => {
    key.1 != 1 and revisions.has(key)
  })

  kept_reassessed =
    checks.keeps_rule("only a revision after the first is reassessed", are_reassessed_real)
  proved require kept_reassessed
}

// Whether `holds` is true of the newest entry of each revision that's been reassessed since
// `before`.
fn State.all_reassessed(self, before: State, holds: fn(Int, Int, Reassessment) -> Bool) -> Bool {
  @reassessments.all_changes(before.reassessments, ((lesson, number), _, new_row) => {
    entries = new_row else return true
    entries.last() is not some(entry) or holds(lesson, number, entry)
  })
}

fn is_let_off(class_id: Str, lesson: Int, number: Int, before: State, after: State) -> Bool {
  claim result == after.lets_off(before, class_id, lesson, number)

  before.would_owe(class_id, lesson, number, before.wrong_since(lesson, number))
    and not before.would_owe(class_id, lesson, number, after.wrong_since(lesson, number))
}

fn State.has_logged_let_offs(self, before: State, lesson: Int, number: Int) -> Bool {
  claim result == @logs_let_offs(before, lesson, number)

  @classes.keys_in(:all).all(id => {
    not is_let_off(id, lesson, number, before, self)
      or @has_new_entry(before, id, :let_off(lesson, number))
  })
}

// Answers as `has_logged` does, but by reading the class's whole logbook, which a proof can follow
// through a loop.
fn State.has_new_entry(self, before: State, class_id: Str, event: Event) -> Bool {
  claim result == @has_gained(before, class_id, event)

  @logbook.keys_in(:under(class_id))
    .any(key => not before.logbook.has(key) and @logbook.get(key)?.event == event)
}
