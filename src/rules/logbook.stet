// The rules that keep each class's logbook whole and true.
part of state

fn logbook_rules(before: State, after: State, edit tx: saved_state.Tx) {
  State { teachings, logbook, .. } = after

  is_logged = teachings.all_changes(before.teachings, ((class_id, _), _, _) => {
    logbook.count_under(class_id) > before.logbook.count_under(class_id)
  })

  kept_logged = tx.keeps_rule("each change to a mark goes in the class's logbook", is_logged)
  proved require kept_logged

  is_log_sound = logbook.all_old_rows(before.logbook, _ => false)
    and logbook.all_new_values(
      before.logbook,
      it => it.made,
      it => is_genuine(it, before, after, tx),
    )
  kept_log = tx.keeps_rule("a logbook's entries are signed, and never change", is_log_sound)
  proved require kept_log

  is_log_whole = teachings.all_changes(before.teachings, ((class_id, lesson), old_row, new_row) => {
    all_events(lesson, old_row, new_row, event => after.has_logged(before, class_id, event))
  })

  kept_whole = tx.keeps_rule(
    "the logbook names each mark and catch-up that's made or taken back",
    is_log_whole,
  )
  proved require kept_whole

  is_log_true = logbook.all_changes(before.logbook, ((class_id, _), _, added) => {
    entry = added else return true
    has_happened(entry.event, class_id, before, after)
  })

  kept_true = tx.keeps_rule("the logbook records only what happened", is_log_true)
  proved require kept_true
}

// Whether `holds` is true of each thing that happened to a mark between `was` and `now`.
fn all_events(lesson: Int, was: Teaching?, now: Teaching?, holds: fn(Event) -> Bool) -> Bool {
  mark = now else return was is not some(gone) or holds(:mark_taken_back(lesson, gone.revision))
  (was is not none or holds(:taught(lesson, mark.revision, mark.taught_on)))
    and all_gained(was, now, number => holds(:went_over(lesson, number)))
    and all_gained(now, was, number => holds(:catch_up_taken_back(lesson, number)))
}

// Whether the class's logbook has gained an entry for `event` since `before`.
fn State.has_logged(self, before: State, class_id: Str, event: Event) -> Bool {
  not @logbook.all_changes(
    before.logbook,
    ((id, _), _, added) => id != class_id or added?.event != event,
  )
}

fn has_happened(event: Event, class_id: Str, before: State, after: State) -> Bool {
  match event {
    :taught(lesson, revision, day) => {
      (was, now) = marks_across(before, after, class_id, lesson)
      was is none and now?.revision == revision and now?.taught_on == day
    }
    :mark_taken_back(lesson, revision) => {
      (was, now) = marks_across(before, after, class_id, lesson)
      was?.revision == revision and now is none
    }
    :went_over(lesson, number) => {
      (was, now) = marks_across(before, after, class_id, lesson)
      not has_gone_over(was, number) and has_gone_over(now, number)
    }
    :catch_up_taken_back(lesson, number) => {
      (was, now) = marks_across(before, after, class_id, lesson)
      has_gone_over(was, number) and not has_gone_over(now, number)
    }
    :let_off(lesson, number) => is_let_off(class_id, lesson, number, before, after)
    :handed_over(teacher_id) => before.classes.get(class_id) is some(was)
      and was.teacher_id != teacher_id
      and after.classes.get(class_id)?.teacher_id == teacher_id
    :archived => before.classes.get(class_id)?.is_archived == false
      and after.classes.get(class_id)?.is_archived == true
    :returned_to_register => before.classes.get(class_id)?.is_archived == true
      and after.classes.get(class_id)?.is_archived == false
  }
}

fn marks_across(before: State, after: State, class_id: Str, lesson: Int) -> (Teaching?, Teaching?) {
  (before.teachings.get((class_id, lesson)), after.teachings.get((class_id, lesson)))
}
