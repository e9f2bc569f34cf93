// The rules that run after every change, whichever mutation made it. If one is broken, nothing is
// saved. Each `proved require` has `stet prove` show that no mutation can break that rule.
part of state

pub State is saved_state.Stored {
  keeps_members = true
  keeps_jobs = true
  staff_role = Role.head.rank()  // The lowest rank for an export that takes `Staff`.

  fn rules(before: State, after: State, edit tx: saved_state.Tx) {
    // A new table won't compile until it's listed here.
    State { names, former_names, inviters, revisions, reassessments, classes, teachings, logbook } =
      after
    is_head = tx.role >= Role.head.rank()

    only_own_name = names.all_changes(before.names, (member_id, _, _) => member_id == tx.user_id)
    kept_own_name =
      tx.keeps_rule("only the head can set someone else's name", only_own_name or is_head)
    proved require kept_own_name

    // A name is on all of its owner's history, so changing it changes who seems to have written
    // that.
    are_names_kept = names.all_changes(before.names, (id, old_name, new_name) => {
      has_joined = tx.members.get(id) is some(member) and not member.invited
      old_name is none or not has_joined or (id == tx.user_id and new_name is not none)
    })

    tx.guard_rule("once someone has joined, only they can change their name", are_names_kept)

    // This isn't an invariant, since a register that already has two alike should still start.
    are_names_apart = names.all_changes(before.names, (id, _, new_name) => {
      name = new_name else return true
      names.all()
        .to_list()
        .all(((other_id, other)) => other_id == id or not read_alike(other, name))
    })

    kept_names =
      tx.keeps_rule("nobody is given a name that reads like a colleague's", are_names_apart)
    proved require kept_names

    are_names_remembered = names.all_changes(before.names, (id, old_name, new_name) => {
      (some(was), some(now)) = (old_name, new_name) else return true
      was == now or tx.members.get(id)?.invited == true or former_names.has((id, was))
    })

    kept_remembered =
      tx.keeps_rule("a name that's given up after joining is remembered", are_names_remembered)
    proved require kept_remembered

    are_former_names_real = former_names.all_changes(before.former_names, ((id, name), _, row) => {
      row is not none
        and before.names.get(id) is some(was)
        and was == name
        and tx.members.get(id)?.invited != true
    })

    kept_former = tx.keeps_rule(
      "a former name is one that they had after joining, and is never forgotten",
      are_former_names_real,
    )
    proved require kept_former

    are_former_names_apart = names.all_changes(before.names, (id, _, new_name) => {
      name = new_name else return true
      former_names.all()
        .keys()
        .all(((other_id, other)) => other_id == id or not read_alike(other, name))
    })

    kept_former_apart = tx.keeps_rule(
      "nobody is given a name that reads like one that a colleague has had",
      are_former_names_apart,
    )
    proved require kept_former_apart

    are_names_legible = names.all_changes(before.names, (_, _, new_name) => {
      new_name is not some(name) or is_legible(name)
    })

    kept_legible = tx.keeps_rule("nobody is given a name with unseen characters", are_names_legible)
    proved require kept_legible

    are_inviters_real = inviters.all_new_values(before.inviters, it => it, id => id == tx.user_id)
    kept_inviters = tx.keeps_rule("an invitation records who sent it", are_inviters_real)
    proved require kept_inviters

    // This reads every row, since it's a change to the sender's account that would break it.
    are_inviters_heads = inviters.all().to_list().all(((id, sender_id)) => {
      tx.members.get(id)?.invited != true
        or (tx.members.get(sender_id) is some(sender)
          and sender.role >= Role.head.rank()
          and not sender.disabled)
    })

    tx.guard_rule("an unused invitation's sender is still a head", are_inviters_heads)

    is_past_fixed = revisions.all_old_rows(before.revisions, _ => false)
    kept_past = tx.keeps_rule("a past revision is never changed or removed", is_past_fixed)
    proved require kept_past

    is_signed = revisions.all_new_values(
      before.revisions,
      it => it.saved,
      it => is_genuine(it, before, after, tx),
    )
    kept_signed = tx.keeps_rule("a revision records who saved it and when", is_signed)
    proved require kept_signed

    is_faithful = revisions.all_changes(before.revisions, ((lesson, _), _, added) => {
      source = added?.restored_from else return true
      revisions.get((lesson, source))?.plan == added?.plan
    })

    kept_faithful = tx.keeps_rule("a restored revision has exactly the old wording", is_faithful)
    proved require kept_faithful

    is_since_earlier = revisions.all_changes(before.revisions, ((_, number), _, added) => {
      // The invariants refuse a first revision that's a correction.
      added?.issued_wrong_since() is not some(since) or number == 1 or 1 <= since < number
    })

    kept_since = tx.keeps_rule("a correction is wrong since an earlier revision", is_since_earlier)
    proved require kept_since

    are_reassessments_kept = reassessments.all_changes(
      before.reassessments,
      (_, old_row, new_row) => {
        entries = new_row else return false
        entries.size > 0 and entries[..entries.size - 1] == (old_row else [])
      },
    )

    kept_reassessments = tx.keeps_rule(
      "reassessments are added one at a time, and never changed or removed",
      are_reassessments_kept,
    )
    proved require kept_reassessments

    are_reassessments_real = after.all_reassessed(before, (lesson, number, entry) => {
      entry.made == Stamp(tx)
        and entry.was == before.wrong_since(lesson, number)
        and entry.now != entry.was
        and (entry.now is not some(since) or 1 <= since < number)
    })

    kept_real_change = tx.keeps_rule(
      "a reassessment is signed, and records a change to a possible assessment",
      are_reassessments_real,
    )
    proved require kept_real_change

    only_own_narrowing = after.all_reassessed(before, (lesson, number, entry) => {
      not narrows(entry.was, entry.now)
        or revisions.get((lesson, number))?.saved.user_id == tx.user_id
    })

    kept_narrowing = tx.keeps_rule(
      "only its author or the head can narrow a correction or withdraw it",
      only_own_narrowing or is_head,
    )
    proved require kept_narrowing

    are_let_offs_logged = after.all_reassessed(before, (lesson, number, _) => {
      after.has_logged_let_offs(before, lesson, number)
    })

    kept_let_offs =
      tx.keeps_rule("being let off a correction goes in the class's logbook", are_let_offs_logged)
    proved require kept_let_offs

    only_own_classes = classes.all_old_rows(before.classes, it => it.teacher_id == tx.user_id)
      and classes.all_new_values(before.classes, it => it.teacher_id, id => id == tx.user_id)
    kept_classes = tx.keeps_rule(
      "only the head can change a colleague's class, or hand one over",
      only_own_classes or is_head,
    )
    proved require kept_classes

    are_classes_kept = classes.all_changes(before.classes, (_, _, new_row) => new_row is not none)
    kept_every_class = tx.keeps_rule("a class is never removed", are_classes_kept)
    proved require kept_every_class

    are_hand_overs_logged = classes.all_changes(before.classes, (id, old_row, new_row) => {
      (some(was), some(now)) = (old_row, new_row) else return true
      was.teacher_id == now.teacher_id or after.has_logged(before, id, :handed_over(now.teacher_id))
    })

    kept_hand_overs =
      tx.keeps_rule("a hand-over goes in the class's logbook", are_hand_overs_logged)
    proved require kept_hand_overs

    are_archivings_logged = classes.all_changes(before.classes, (id, old_row, new_row) => {
      (some(was), some(now)) = (old_row, new_row) else return true
      was.is_archived == now.is_archived
        or after.has_logged(before, id, Event.of_archiving(now.is_archived))
    })

    kept_archivings = tx.keeps_rule(
      "leaving the register or returning to it goes in the class's logbook",
      are_archivings_logged,
    )
    proved require kept_archivings

    only_own_marks = teachings.all_changes(before.teachings, ((class_id, _), _, _) => {
      class = classes.get(class_id) else return true  // The invariants refuse a mark with no class.
      before.classes.get(class_id)?.teacher_id == tx.user_id
        or is_sample_teacher(class.teacher_id, before, after, tx)
    })

    kept_marks = tx.keeps_rule("only a class's own teacher can mark it", only_own_marks)
    proved require kept_marks

    are_pins_fixed = teachings.all_changes(before.teachings, ((_, lesson), old_row, new_row) => {
      teaching = new_row else return true
      match old_row {
        none => revisions.has((lesson, teaching.revision))
          and is_genuine(teaching.marked, before, after, tx)
        some(earlier) => has_same_pin(earlier, teaching)
      }
    })

    kept_pins =
      tx.keeps_rule("a mark is signed, pins a real revision and never moves", are_pins_fixed)
    proved require kept_pins

    are_catch_ups_real = teachings.all_changes(
      before.teachings,
      ((_, lesson), old_row, new_row) => {
        teaching = new_row else return true
        teaching.catch_ups.all((number, stamp) => {
          is_old = old_row is some(earlier) and earlier.catch_ups.get(number) == stamp
          since = after.wrong_since(lesson, number)
          is_old
            or (after.would_cover(lesson, number, since, teaching.learned())
              and is_genuine(stamp, before, after, tx))
        })
      },
    )

    kept_catch_ups = tx.keeps_rule(
      "a catch-up is signed, and is for a correction that covers the class",
      are_catch_ups_real,
    )
    proved require kept_catch_ups

    is_one_at_a_time = teachings.all_changes(before.teachings, (key, old_row, new_row) => {
      all_gained(old_row, new_row, number => {
        all_gained(old_row, new_row, other => other == number)
          and teachings.all_changes(before.teachings, (other_key, _, _) => other_key == key)
      })
    })

    kept_one_at_a_time = tx.keeps_rule(
      "going over one correction never clears another",
      is_one_at_a_time or may_load_sample(before, tx),
    )
    proved require kept_one_at_a_time

    is_logged = teachings.all_changes(before.teachings, ((class_id, _), _, _) => {
      logbook.count_under(class_id) > before.logbook.count_under(class_id)
    })

    kept_logged = tx.keeps_rule("each change to a mark goes in the class's logbook", is_logged)
    proved require kept_logged

    is_log_sound = logbook.all_old_rows(before.logbook, _ => false)
      and logbook.all_new_values(
        before.logbook,
        it => it.made,
        it => is_genuine(it, before, after, tx),
      )
    kept_log = tx.keeps_rule("a logbook's entries are signed, and never change", is_log_sound)
    proved require kept_log

    is_log_whole = teachings.all_changes(
      before.teachings,
      ((class_id, lesson), old_row, new_row) => {
        all_events(lesson, old_row, new_row, event => after.has_logged(before, class_id, event))
      },
    )

    kept_whole = tx.keeps_rule(
      "the logbook names each mark and catch-up that's made or taken back",
      is_log_whole,
    )
    proved require kept_whole

    is_log_true = logbook.all_changes(before.logbook, ((class_id, _), _, added) => {
      entry = added else return true
      has_happened(entry.event, class_id, before, after)
    })

    kept_true = tx.keeps_rule("the logbook records only what happened", is_log_true)
    proved require kept_true

    // A class only stops owing a correction if its mark is taken back, it goes over it, a catch-up
    // that the correction covers is taken back, or it's let off by a reassessment. The rules above
    // put each of those in its logbook.
    if not tx.skips_proof {
      proved require after.ends_debts_openly(before)
    }
  }

  // These are also tested on all the rows when a new build starts.
  fn invariants(before: State, after: State, edit checks: saved_state.Checks) {
    State { revisions, reassessments, classes, teachings, .. } = after

    has_no_gaps = revisions.all_changes(before.revisions, ((lesson, number), _, _) => {
      number == 1 or revisions.has((lesson, number - 1))
    })

    kept_no_gaps = checks.keeps_rule("revisions are numbered from 1 with no gaps", has_no_gaps)
    proved require kept_no_gaps

    are_firsts_plain = revisions.all_changes(before.revisions, ((_, number), _, added) => {
      number != 1 or added?.is_correction != true
    })

    kept_firsts = checks.keeps_rule("a first revision is never a correction", are_firsts_plain)
    proved require kept_firsts

    are_reassessed_real = reassessments.all_changes(before.reassessments, (key, _, _) => {
      key.1 != 1 and revisions.has(key)
    })

    kept_reassessed =
      checks.keeps_rule("only a revision after the first is reassessed", are_reassessed_real)
    proved require kept_reassessed

    are_marks_real = teachings.all_changes(
      before.teachings,
      ((class_id, lesson), old_row, new_row) => {
        teaching = new_row else return true
        old_row?.revision == teaching.revision
          or (classes.has(class_id) and revisions.has((lesson, teaching.revision)))
      },
    )

    kept_real = checks.keeps_rule("a mark's class and revision exist", are_marks_real)
    proved require kept_real

    proved require if before.is_valid() and checks.have_passed() { after.is_valid() }
  }
}

// Whether each correction that a class has stopped owing since `before` ended in a way that's
// logged.
pub spec fn State.ends_debts_openly(self, before: State) -> Bool {
  every id: Text, lesson: Int, number: Int {
    if before.is_valid() and before.owes(id, lesson, number) and not @owes(id, lesson, number) {
      @teachings.row((id, lesson)) is none
        or has_gone_over(@teachings.row((id, lesson)), number)
        or any undone: Int {
          before.covers(lesson, number, undone)
            and has_gone_over(before.teachings.row((id, lesson)), undone)
            and not has_gone_over(@teachings.row((id, lesson)), undone)
        }
        or (not identical(
          @reassessments.row((lesson, number)),
          before.reassessments.row((lesson, number)),
        ) and @lets_off(before, id, lesson, number))
    }
  }
}

// Whether `holds` is true of the newest entry of each revision that's been reassessed since
// `before`.
fn State.all_reassessed(self, before: State, holds: fn(Int, Int, Reassessment) -> Bool) -> Bool {
  @reassessments.all_changes(before.reassessments, ((lesson, number), _, new_row) => {
    entries = new_row else return true
    entries.last() is not some(entry) or holds(lesson, number, entry)
  })
}

fn is_let_off(class_id: Str, lesson: Int, number: Int, before: State, after: State) -> Bool {
  claim result == after.lets_off(before, class_id, lesson, number)

  before.would_owe(class_id, lesson, number, before.wrong_since(lesson, number))
    and not before.would_owe(class_id, lesson, number, after.wrong_since(lesson, number))
}

fn State.has_logged_let_offs(self, before: State, lesson: Int, number: Int) -> Bool {
  claim result == @logs_let_offs(before, lesson, number)

  @classes.keys_in(:all).all(id => {
    not is_let_off(id, lesson, number, before, self)
      or @has_new_entry(before, id, :let_off(lesson, number))
  })
}

// Whether `holds` is true of each correction that `now` has gone over and `was` hadn't.
fn all_gained(was: Teaching?, now: Teaching?, holds: fn(Int) -> Bool) -> Bool {
  teaching = now else return true
  teaching.catch_ups.all((number, _) => has_gone_over(was, number) or holds(number))
}

// Whether `holds` is true of each thing that happened to a mark between `was` and `now`.
fn all_events(lesson: Int, was: Teaching?, now: Teaching?, holds: fn(Event) -> Bool) -> Bool {
  mark = now else return was is not some(gone) or holds(:mark_taken_back(lesson, gone.revision))
  (was is not none or holds(:taught(lesson, mark.revision, mark.taught_on)))
    and all_gained(was, now, number => holds(:went_over(lesson, number)))
    and all_gained(now, was, number => holds(:catch_up_taken_back(lesson, number)))
}

// Whether the class's logbook has gained an entry for `event` since `before`.
fn State.has_logged(self, before: State, class_id: Str, event: Event) -> Bool {
  not @logbook.all_changes(
    before.logbook,
    ((id, _), _, added) => id != class_id or added?.event != event,
  )
}

// The same, by reading the class's whole logbook. A proof can follow this through a loop.
fn State.has_new_entry(self, before: State, class_id: Str, event: Event) -> Bool {
  claim result == @has_gained(before, class_id, event)

  @logbook.keys_in(:under(class_id))
    .any(key => not before.logbook.has(key) and @logbook.get(key)?.event == event)
}

fn has_happened(event: Event, class_id: Str, before: State, after: State) -> Bool {
  match event {
    :taught(lesson, revision, day) => {
      (was, now) = marks_across(before, after, class_id, lesson)
      was is none and now?.revision == revision and now?.taught_on == day
    }
    :mark_taken_back(lesson, revision) => {
      (was, now) = marks_across(before, after, class_id, lesson)
      was?.revision == revision and now is none
    }
    :went_over(lesson, number) => {
      (was, now) = marks_across(before, after, class_id, lesson)
      not has_gone_over(was, number) and has_gone_over(now, number)
    }
    :catch_up_taken_back(lesson, number) => {
      (was, now) = marks_across(before, after, class_id, lesson)
      has_gone_over(was, number) and not has_gone_over(now, number)
    }
    :let_off(lesson, number) => is_let_off(class_id, lesson, number, before, after)
    :handed_over(teacher_id) => before.classes.get(class_id) is some(was)
      and was.teacher_id != teacher_id
      and after.classes.get(class_id)?.teacher_id == teacher_id
    :archived => before.classes.get(class_id)?.is_archived == false
      and after.classes.get(class_id)?.is_archived == true
    :returned_to_register => before.classes.get(class_id)?.is_archived == true
      and after.classes.get(class_id)?.is_archived == false
  }
}

fn marks_across(before: State, after: State, class_id: Str, lesson: Int) -> (Teaching?, Teaching?) {
  (before.teachings.get((class_id, lesson)), after.teachings.get((class_id, lesson)))
}

fn has_gone_over(mark: Teaching?, number: Int) -> Bool {
  mark is some(teaching) and teaching.catch_ups.has(number)
}

fn has_same_pin(a: Teaching, b: Teaching) -> Bool {
  a.revision == b.revision and a.taught_on == b.taught_on and a.marked == b.marked
}

// A stamp has to be the caller's own, and for this moment. Only the sample brings a history with
// it, and that can only name the accounts that it creates.
fn is_genuine(stamp: Stamp, before: State, after: State, tx: saved_state.Tx) -> Bool {
  stamp == Stamp { user_id: tx.user_id, at: tx.now }
    or is_sample_teacher(stamp.user_id, before, after, tx)
}

fn is_sample_teacher(user_id: Str, before: State, after: State, tx: saved_state.Tx) -> Bool {
  may_load_sample(before, tx) and after.names.has(user_id) and not before.names.has(user_id)
}

fn may_load_sample(before: State, tx: saved_state.Tx) -> Bool {
  tx.role >= Role.head.rank() and before.is_blank()
}
