// The rules on marking a class taught or caught up.
part of state

fn mark_rules(before: State, after: State, edit tx: saved_state.Tx) {
  State { revisions, classes, teachings, .. } = after

  only_own_marks = teachings.all_changes(before.teachings, ((class_id, _), _, _) => {
    class = classes.get(class_id) else return true  // The invariants refuse a mark with no class.
    before.classes.get(class_id)?.teacher_id == tx.user_id
      or is_sample_teacher(class.teacher_id, before, after, tx)
  })

  kept_marks = tx.keeps_rule("only a class's own teacher can mark it", only_own_marks)
  proved require kept_marks

  are_pins_fixed = teachings.all_changes(before.teachings, ((_, lesson), old_row, new_row) => {
    teaching = new_row else return true
    match old_row {
      none => revisions.has((lesson, teaching.revision))
        and is_genuine(teaching.marked, before, after, tx)
      some(earlier) => has_same_pin(earlier, teaching)
    }
  })

  kept_pins =
    tx.keeps_rule("a mark is signed, pins a real revision and never moves", are_pins_fixed)
  proved require kept_pins

  are_catch_ups_real = teachings.all_changes(before.teachings, ((_, lesson), old_row, new_row) => {
    teaching = new_row else return true
    teaching.catch_ups.all((number, stamp) => {
      is_old = old_row is some(earlier) and earlier.catch_ups.get(number) == stamp
      since = after.wrong_since(lesson, number)
      is_old
        or (after.would_cover(lesson, number, since, teaching.learned())
          and is_genuine(stamp, before, after, tx))
    })
  })

  kept_catch_ups = tx.keeps_rule(
    "a catch-up is signed, and is for a correction that covers the class",
    are_catch_ups_real,
  )
  proved require kept_catch_ups

  is_one_at_a_time = teachings.all_changes(before.teachings, (key, old_row, new_row) => {
    all_gained(old_row, new_row, number => {
      all_gained(old_row, new_row, other => other == number)
        and teachings.all_changes(before.teachings, (other_key, _, _) => other_key == key)
    })
  })

  kept_one_at_a_time = tx.keeps_rule(
    "going over one correction never clears another",
    is_one_at_a_time or may_load_sample(before, tx),
  )
  proved require kept_one_at_a_time
}

fn mark_invariants(before: State, after: State, edit checks: saved_state.Checks) {
  State { revisions, classes, teachings, .. } = after

  are_marks_real = teachings.all_changes(
    before.teachings,
    ((class_id, lesson), old_row, new_row) => {
      teaching = new_row else return true
      old_row?.revision == teaching.revision
        or (classes.has(class_id) and revisions.has((lesson, teaching.revision)))
    },
  )

  kept_real = checks.keeps_rule("a mark's class and revision exist", are_marks_real)
  proved require kept_real
}

fn has_same_pin(a: Teaching, b: Teaching) -> Bool {
  a.revision == b.revision and a.taught_on == b.taught_on and a.marked == b.marked
}

// Whether `holds` is true of each correction that `now` has gone over and `was` hadn't.
fn all_gained(was: Teaching?, now: Teaching?, holds: fn(Int) -> Bool) -> Bool {
  teaching = now else return true
  teaching.catch_ups.all((number, _) => has_gone_over(was, number) or holds(number))
}

fn has_gone_over(mark: Teaching?, number: Int) -> Bool {
  mark is some(teaching) and teaching.catch_ups.has(number)
}
