// The rules that run after every change, whichever mutation made it. If one is broken, nothing is
// saved. Each `proved require` has `stet prove` show that no mutation can break that rule.
part of state

pub State is saved_state.Stored {
  keeps_members = true
  keeps_jobs = true
  staff_role = Role.head.rank()  // The lowest rank for an export that takes `Staff`.

  fn rules(before: State, after: State, edit tx: saved_state.Tx) {
    // A new table won't compile until it's listed here.
    State { names, revisions, classes, teachings, logbook } = after
    is_head = tx.role >= Role.head.rank()

    only_own_name = names.all_changes(before.names, (member_id, _, _) => member_id == tx.user_id)
    tx.guard_rule("only the head can set someone else's name", only_own_name or is_head)

    // This isn't an invariant, since a register that already has two alike should still start.
    are_names_apart = names.all_changes(before.names, (id, _, new_name) => {
      name = new_name else return true
      names.all()
        .to_list()
        .all(((other_id, other)) => other_id == id or not read_alike(other, name))
    })

    kept_names =
      tx.keeps_rule("nobody is given a name that reads like a colleague's", are_names_apart)
    proved require kept_names

    is_past_fixed = revisions.all_old_rows(before.revisions, _ => false)
    kept_past = tx.keeps_rule("a past revision is never changed or removed", is_past_fixed)
    proved require kept_past

    is_signed =
      revisions.all_new_values(before.revisions, it => it.saved, it => is_genuine(it, before, tx))
    kept_signed = tx.keeps_rule("a revision records who saved it and when", is_signed)
    proved require kept_signed

    has_no_gaps = revisions.all_changes(before.revisions, ((lesson, number), _, _) => {
      number == 1 or revisions.has((lesson, number - 1))
    })

    kept_no_gaps = tx.keeps_rule("revisions are numbered from 1 with no gaps", has_no_gaps)
    proved require kept_no_gaps

    is_faithful = revisions.all_changes(before.revisions, ((lesson, _), _, added) => {
      source = added?.restored_from else return true
      revisions.get((lesson, source))?.plan == added?.plan
    })

    kept_faithful = tx.keeps_rule("a restored revision has exactly the old wording", is_faithful)
    proved require kept_faithful

    only_own_classes = classes.all_old_rows(before.classes, it => it.teacher_id == tx.user_id)
      and classes.all_new_values(before.classes, it => it.teacher_id, id => id == tx.user_id)
    kept_classes = tx.keeps_rule(
      "only the head can change a colleague's class, or hand one over",
      only_own_classes or is_head,
    )
    proved require kept_classes

    only_own_marks = teachings.all_changes(before.teachings, ((class_id, _), _, _) => {
      before.classes.get(class_id)?.teacher_id == tx.user_id
    })

    kept_marks = tx.keeps_rule(
      "only a class's own teacher can mark it",
      only_own_marks or may_load_sample(before, tx),
    )
    proved require kept_marks

    are_pins_fixed = teachings.all_changes(before.teachings, ((_, lesson), old_row, new_row) => {
      teaching = new_row else return true
      match old_row {
        none =>
          revisions.has((lesson, teaching.revision)) and is_genuine(teaching.marked, before, tx)
        some(earlier) => has_same_pin(earlier, teaching)
      }
    })

    kept_pins =
      tx.keeps_rule("a mark is signed, pins a real revision and never moves", are_pins_fixed)
    proved require kept_pins

    are_catch_ups_real = teachings.all_changes(
      before.teachings,
      ((_, lesson), old_row, new_row) => {
        teaching = new_row else return true
        teaching.catch_ups.all((number, stamp) => {
          is_old = old_row is some(earlier) and earlier.catch_ups.get(number) == stamp
          is_old or (after.has_missed(lesson, teaching, number) and is_genuine(stamp, before, tx))
        })
      },
    )

    kept_catch_ups =
      tx.keeps_rule("a catch-up is signed, and is for a later correction", are_catch_ups_real)
    proved require kept_catch_ups

    is_logged = teachings.all_changes(before.teachings, ((class_id, _), _, _) => {
      logbook.count_under(class_id) > before.logbook.count_under(class_id)
    })

    kept_logged = tx.keeps_rule("each change to a mark goes in the class's logbook", is_logged)
    proved require kept_logged

    is_log_sound = logbook.all_old_rows(before.logbook, _ => false)
      and logbook.all_new_values(before.logbook, it => it.made, it => is_genuine(it, before, tx))
    kept_log = tx.keeps_rule("a logbook's entries are signed, and never change", is_log_sound)
    proved require kept_log
  }
}

fn has_same_pin(a: Teaching, b: Teaching) -> Bool {
  a.revision == b.revision and a.taught_on == b.taught_on and a.marked == b.marked
}

// A stamp has to be the caller's own, and for this moment. Only the sample brings a history with
// it, and that can't name anyone who already had an account.
fn is_genuine(stamp: Stamp, before: State, tx: saved_state.Tx) -> Bool {
  stamp == Stamp(tx) or (may_load_sample(before, tx) and not before.names.has(stamp.user_id))
}

fn may_load_sample(before: State, tx: saved_state.Tx) -> Bool {
  tx.role >= Role.head.rank() and before.is_blank()
}
