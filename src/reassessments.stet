// Second thoughts about whether a revision was a correction, and since when the plan was wrong.
import calls { Seen }
import server/backend { Tx, User }
import ../share/history { EditKind, chosen_assessment, narrows }
import ./access
import ./revisions { Note }
import ./state { Reassessment, Stamp, State }

const outdated =
  "Nothing was saved, because this revision has been reassessed since you opened the form."

// `seen` is how many reassessments of it the teacher was shown, so that a form is out of date even
// if the assessment has been changed and then changed back.
export mutation reassess(
  user: User,
  edit db: State,
  edit tx: Tx,
  lesson: Int,
  number: Int,
  seen: Seen<Int>,
  reason: Note,
  kind: EditKind,
  wrong_since: Int = 1,
) {
  // Anyone can flag an improvement, or move "wrong since" earlier. Only the author or the head can
  // move it later, or withdraw the flag.
  claim if (old db).is_valid() {
    succeeds
      == (number > 1
        and (old db).revisions.row((lesson, number)) is some(revision)
        and seen.value == (old db).reassessments_of(lesson, number).size
        and (kind is :improvement or 1 <= wrong_since < number)
        and match ((old db).assessment(lesson, number), kind) {
          (none, :improvement) => false
          (none, :correction) => true
          (some(since), :correction) if wrong_since <= since => wrong_since < since
          else => revision.saved.user_id == user.id or access.is_head(user)
        })
  }

  // It records what the teacher chose, and that's then how the revision stands.
  claim if succeeds {
    now = chosen_assessment(kind, wrong_since)
    db.reassessments.differs_only_at((old db).reassessments, (lesson, number))
      and db.assessment(lesson, number) == now
      and db.reassessments_of(lesson, number).last()
        == Reassessment { was: (old db).assessment(lesson, number), now, reason, made: Stamp(tx) }
  }

  // Nobody but the author or the head can let a class off, and then only off this correction.
  claim every id: Text, other_lesson: Int, other: Int {
    if succeeds
        and (old db).owes(id, other_lesson, other)
        and not db.owes(id, other_lesson, other) {
      (other_lesson, other) == (lesson, number)
        and (db.revisions.row((lesson, number))?.saved.user_id == user.id or access.is_head(user))
    }
  }

  // Each class that's let off gets a logbook line.
  claim if succeeds and kind is :improvement {
    has_let_off(old db, db, lesson, [number], Stamp(tx))
  }

  claim if succeeds { db.logs_let_offs(old db, lesson, number) }

  // No edit becomes outdated, no pin moves and no catch-up is lost.
  claim identical(db.revisions, (old db).revisions) and identical(db.teachings, (old db).teachings)

  revision = access.revision(db, user, lesson, number)
  if number == 1 {
    fail calls.invalid("A first revision has no earlier wording to correct.")
  }

  var entries = db.reassessments_of(lesson, number)
  seen.check_unchanged(entries.size, message: outdated)

  was = db.wrong_since(lesson, number)
  now = chosen_assessment(kind, wrong_since)
  revisions.check_wrong_since(now, number)
  if now == was {
    fail calls.invalid("That's how it's already assessed, so there's nothing to save.")
  }

  if narrows(was, now) and not access.may_narrow(user, revision) {
    fail calls.forbidden(
      "Only this revision's author or the head of department can move \"wrong since\" later, or withdraw the flag."
    )
  }

  let_off = db.classes.keys_in(:all).filter(id => {
    db.would_owe(id, lesson, number, was) and not db.would_owe(id, lesson, number, now)
  })

  prove every id: Text {
    if db.classes.row(id) is not none
        and db.owes(id, lesson, number)
        and db.teachings.row((id, lesson)) is some(mark)
        and not db.reaches(lesson, number, now, mark) {
      let_off.has(id)
    }
  }

  entries.push(Reassessment { was, now, reason, made: Stamp(tx) })
  db.reassessments.put((lesson, number), entries)
  db.log_for_each(edit tx, let_off, :let_off(lesson, number))
}

const lesson_outdated = "Nothing was saved, because a revision of this lesson has been reassessed since you opened the form."

// Restores a revision, and withdraws the corrections that the form warned of. `seen_reassessments`
// is how many the teacher was shown, in all of the lesson's history.
export mutation restore_and_withdraw(
  user: User,
  edit db: State,
  edit tx: Tx,
  lesson: Int,
  source: Int,
  seen: Seen<Int>,
  seen_reassessments: Int,
  warned_of: List<Int>,
  note: Note,
  kind: EditKind,
  wrong_since: Int = 1,
) {
  // If the restore or any one withdrawal is refused, the whole call is.
  claim if (old db).is_valid() {
    succeeds
      == (revisions.can_restore(old db, lesson, source, seen.value, kind, wrong_since)
        and seen_reassessments == count_in_lesson(old db, lesson)
        and can_withdraw(old db, user, lesson, source, warned_of))
  }

  // It adds the one revision that an unticked restore would.
  claim if succeeds {
    db.revisions.differs_only_at((old db).revisions, (lesson, seen.value + 1))
      and (old db).revisions.row((lesson, source)) is some(wanted)
      and db.revisions.row((lesson, seen.value + 1)) == state.Revision {
        plan: wanted.plan,
        note,
        is_correction: kind is :correction,
        wrong_since: if kind is :correction { wrong_since } else { 1 },
        restored_from: source,
        saved: Stamp(tx),
      }
  }

  // It withdraws just those that were named, with the usual lines. Pins and catch-ups stay.
  claim if succeeds {
    has_withdrawn(old db, db, lesson, warned_of, note, Stamp(tx))
  }

  claim if succeeds {
    every number in warned_of { db.assessment(lesson, number) is none }
  }

  claim if succeeds { has_let_off(old db, db, lesson, warned_of, Stamp(tx)) }
  claim identical(db.teachings, (old db).teachings)

  // The proofs of the store's rules need these two.
  claim if succeeds {
    every number in warned_of { db.logs_let_offs(old db, lesson, number) }
  }

  claim if succeeds { db.ends_debts_openly(old db) }

  // A class is let off just the corrections that were named, and only by their author or the head.
  claim every id: Text, other_lesson: Int, number: Int {
    if succeeds and (old db).owes(id, other_lesson, number) {
      if other_lesson == lesson and warned_of.has(number) {
        not db.owes(id, lesson, number)
          and ((old db).revisions.row((lesson, number))?.saved.user_id == user.id
            or access.is_head(user))
      } else {
        db.owes(id, other_lesson, number)
      }
    }
  }

  if seen_reassessments != count_in_lesson(db, lesson) {
    fail calls.invalid(lesson_outdated).with_code("changed_elsewhere")  // as a Seen's refusal has
  }

  withdraw_each(user, edit db, edit tx, lesson, source, warned_of, note)
  revisions.restore(user, edit db, edit tx, lesson, source, seen, note, kind, wrong_since)
}

fn withdraw_each(
  user: User,
  edit db: State,
  edit tx: Tx,
  lesson: Int,
  source: Int,
  numbers: [Int],
  reason: Note,
) {
  claim if (old db).is_valid() {
    succeeds == can_withdraw(old db, user, lesson, source, numbers)
  }

  claim if succeeds { can_withdraw(old db, user, lesson, source, numbers) }
  claim if succeeds {
    has_withdrawn(old db, db, lesson, numbers, reason, Stamp(tx))
  }

  claim if succeeds { has_let_off(old db, db, lesson, numbers, Stamp(tx)) }
  claim every id: Text, other_lesson: Int, number: Int {
    if succeeds {
      db.owes(id, other_lesson, number)
        == ((old db).owes(id, other_lesson, number)
          and not (other_lesson == lesson and numbers.has(number)))
    }
  }

  for done, number in numbers {
    invariant can_withdraw(old db, user, lesson, source, numbers[..done])
    invariant has_withdrawn(old db, db, lesson, numbers[..done], reason, Stamp(tx))
    invariant has_let_off(old db, db, lesson, numbers[..done], Stamp(tx))

    if not db.would_cover(lesson, number, db.wrong_since(lesson, number), [source]) {
      fail calls.invalid("Revision {number} isn't a correction of this wording.")
    }

    if not access.may_narrow(user, access.revision(db, user, lesson, number)) {
      fail calls.forbidden(
        "Nothing was saved, because only its author or the head of department can withdraw the correction in revision {number}."
      )
    }

    prove every id: Text {
      db.owes(id, lesson, number) == (old db).owes(id, lesson, number)
    }

    count: Int = db.reassessments_of(lesson, number).size
    reassess(user, edit db, edit tx, lesson, number, Seen.of(count), reason, :improvement)
  }
}

// Whether each is named once, covers `source`, and is the user's own unless they're the head.
spec fn can_withdraw(db: State, user: User, lesson: Int, source: Int, numbers: [Int]) -> Bool {
  every i, number in numbers {
    db.covers(lesson, number, source)
      and (db.revisions.row((lesson, number))?.saved.user_id == user.id or access.is_head(user))
      and every j in 0..i { numbers[j] != number }
  }
}

// Whether each has gained one reassessment, which withdraws it, and no other revision has gained
// any.
spec fn has_withdrawn(
  before: State,
  after: State,
  lesson: Int,
  numbers: [Int],
  reason: Note,
  made: Stamp,
) -> Bool {
  every key: (Int, Int) {
    if key.0 == lesson and numbers.has(key.1) {
      after.reassessments.row(key) is some(entries)
        and entries.size > 0
        and entries[..entries.size - 1] == (before.reassessments.row(key) else [])
        and entries[entries.size - 1]
          == Reassessment { was: before.assessment(lesson, key.1), now: none, reason, made }
    } else {
      identical(after.reassessments.row(key), before.reassessments.row(key))
    }
  }
}

// Whether the logbooks have gained lines for the classes that owed these, and are otherwise
// unchanged.
spec fn has_let_off(before: State, after: State, lesson: Int, numbers: [Int], made: Stamp) -> Bool {
  has_each = every id: Text, number: Int {
    if numbers.has(number)
        and before.classes.row(id) is not none
        and before.owes(id, lesson, number) {
      after.has_gained(before, id, :let_off(lesson, number))
    }
  }

  has_each and every key: (Text, Text) {
    identical(after.logbook.row(key), before.logbook.row(key))
      or (before.logbook.row(key) is none
        and after.logbook.row(key) is some(entry)
        and entry.made == made
        and entry.event is :let_off(in_lesson, number)
        and in_lesson == lesson
        and numbers.has(number)
        and before.owes(key.0, lesson, number))
  }
}

// Reassessments are never removed, so this changes whenever any of the lesson's revisions gets one.
fn count_in_lesson(db: State, lesson: Int) -> Int {
  db.reassessments.all().under(lesson).values().sum(entries => entries.size)
}
