// Bringing back an old revision's wording, and withdrawing the corrections that cover it. A call's
// address comes from its file, so the page reaches these two through revisions.stet and
// reassessments.stet. Those exports are proved to do the same, which is why these list all that an
// export may fail with.
import calls { Seen }
import error
import server/backend { Tx, User }
import ../share/history { Assessment, EditKind, chosen_assessment }
import ./access
import ./reassessments { has_let_off }
import ./revisions { is_newest }
import ./state { Note, Reassessment, Revision, Stamp, State }

// Restores a revision, and withdraws nothing. `seen` is the number of the newest revision that the
// teacher was shown.
pub fn restore(
  user: User,
  edit db: State,
  edit tx: Tx,
  lesson: Int,
  source: Int,
  seen: Seen<Int>,
  note: Note,
  kind: EditKind,
  wrong_since: Int,
) fails calls.CallError | error.Error {
  spec chosen = chosen_assessment(kind, wrong_since)

  claim if (old db).is_valid() {
    succeeds == can_restore(old db, lesson, source, seen.value, chosen)
  }

  claim if succeeds {
    has_restored(old db, db, lesson, source, seen.value, note, chosen, Stamp(tx))
  }

  // It withdraws no correction, and leaves every mark and logbook alone.
  claim identical(db, State { ..old db, revisions: db.revisions })
  claim every id: Text, other_lesson: Int, number: Int {
    if (old db).owes(id, other_lesson, number) { db.owes(id, other_lesson, number) }
  }

  latest = db.latest_number(lesson)
  prove if db.is_valid() and latest >= 1 { db.revisions.row((lesson, latest)) is not none }
  prove if db.is_valid() and is_newest(db, lesson, seen.value) { seen.value == latest }

  plan = access.revision(db, user, lesson, source).plan
  assessment = chosen_assessment(kind, wrong_since)
  revision = Revision { ..Revision(plan, note, assessment, Stamp(tx)), restored_from: source }
  seen.check_unchanged(latest, message: revisions.outdated)
  revisions.append(edit db, lesson, seen.value, revision)
  prove every other_lesson: Int, correction: Int, pin: Int {
    if (old db).covers(other_lesson, correction, pin) { db.covers(other_lesson, correction, pin) }
  }
}

spec fn can_restore(
  db: State,
  lesson: Int,
  source: Int,
  seen: Int,
  assessment: Assessment,
) -> Bool {
  is_newest(db, lesson, seen)
    and db.revisions.row((lesson, seen)) is some(newest)
    and db.revisions.row((lesson, source)) is some(wanted)
    and not newest.plan.reads_like(wanted.plan)
    and (assessment is not some(since) or 1 <= since <= seen)
}

// Whether the only new revision follows `seen`, and has the wording of `source`.
spec fn has_restored(
  before: State,
  after: State,
  lesson: Int,
  source: Int,
  seen: Int,
  note: Note,
  assessment: Assessment,
  saved: Stamp,
) -> Bool {
  after.revisions.differs_only_at(before.revisions, (lesson, seen + 1))
    and before.revisions.row((lesson, source)) is some(wanted)
    and after.revisions.row((lesson, seen + 1)) == Revision {
      plan: wanted.plan,
      note,
      is_correction: assessment is not none,
      wrong_since: assessment else 1,
      restored_from: source,
      saved,
    }
}

const lesson_outdated = "Nothing was saved, because a revision of this lesson has been reassessed since you opened the form."

// Restores a revision, and withdraws the corrections that the form warned of. `seen_reassessments`
// is how many the teacher was shown, in all of the lesson's history.
pub fn restore_and_withdraw(
  user: User,
  edit db: State,
  edit tx: Tx,
  lesson: Int,
  source: Int,
  seen: Seen<Int>,
  seen_reassessments: Int,
  warned_of: List<Int>,
  note: Note,
  kind: EditKind,
  wrong_since: Int,
) fails calls.CallError | error.Error {
  spec chosen = chosen_assessment(kind, wrong_since)

  // If the restore or any one withdrawal is refused, the whole call is.
  claim if (old db).is_valid() {
    succeeds
      == (can_restore(old db, lesson, source, seen.value, chosen)
        and seen_reassessments == count_in_lesson(old db, lesson)
        and can_withdraw(old db, user, lesson, source, warned_of))
  }

  // It adds the one revision that an unticked restore would.
  claim if succeeds {
    has_restored(old db, db, lesson, source, seen.value, note, chosen, Stamp(tx))
  }

  // It withdraws just those that were named, with the usual lines. Pins and catch-ups stay.
  claim if succeeds {
    has_withdrawn(old db, db, lesson, warned_of, note, Stamp(tx))
  }

  claim if succeeds {
    every number in warned_of { db.assessment(lesson, number) is none }
  }

  claim if succeeds { has_let_off(old db, db, lesson, warned_of, Stamp(tx)) }
  claim identical(db.teachings, (old db).teachings)

  // The proofs of the store's rules need these two.
  claim if succeeds {
    every number in warned_of { db.logs_let_offs(old db, lesson, number) }
  }

  claim if succeeds { db.ends_debts_openly(old db) }

  // A class is let off just the corrections that were named, and only by their author or the head.
  claim every id: Text, other_lesson: Int, number: Int {
    if succeeds and (old db).owes(id, other_lesson, number) {
      if other_lesson == lesson and warned_of.has(number) {
        not db.owes(id, lesson, number)
          and ((old db).revisions.row((lesson, number))?.saved.user_id == user.id
            or access.is_head(user))
      } else {
        db.owes(id, other_lesson, number)
      }
    }
  }

  if seen_reassessments != count_in_lesson(db, lesson) {
    fail calls.invalid(lesson_outdated).with_code("changed_elsewhere")  // as a Seen's refusal has
  }

  withdraw_each(user, edit db, edit tx, lesson, source, warned_of, note)
  restore(user, edit db, edit tx, lesson, source, seen, note, kind, wrong_since)
}

fn withdraw_each(
  user: User,
  edit db: State,
  edit tx: Tx,
  lesson: Int,
  source: Int,
  numbers: [Int],
  reason: Note,
) {
  claim if (old db).is_valid() {
    succeeds == can_withdraw(old db, user, lesson, source, numbers)
  }

  claim if succeeds { can_withdraw(old db, user, lesson, source, numbers) }
  claim if succeeds {
    has_withdrawn(old db, db, lesson, numbers, reason, Stamp(tx))
  }

  claim if succeeds { has_let_off(old db, db, lesson, numbers, Stamp(tx)) }
  claim every id: Text, other_lesson: Int, number: Int {
    if succeeds {
      db.owes(id, other_lesson, number)
        == ((old db).owes(id, other_lesson, number)
          and not (other_lesson == lesson and numbers.has(number)))
    }
  }

  for done, number in numbers {
    invariant can_withdraw(old db, user, lesson, source, numbers[..done])
    invariant has_withdrawn(old db, db, lesson, numbers[..done], reason, Stamp(tx))
    invariant has_let_off(old db, db, lesson, numbers[..done], Stamp(tx))

    if not db.would_cover(lesson, number, db.wrong_since(lesson, number), [source]) {
      fail calls.invalid("Revision {number} isn't a correction of this wording.")
    }

    if not access.may_narrow(user, access.revision(db, user, lesson, number)) {
      fail calls.forbidden(
        "Nothing was saved, because only its author or the head of department can withdraw the correction in revision {number}."
      )
    }

    prove every id: Text {
      db.owes(id, lesson, number) == (old db).owes(id, lesson, number)
    }

    count: Int = db.reassessments_of(lesson, number).size
    reassessments.reassess(
      user,
      edit db,
      edit tx,
      lesson,
      number,
      Seen.of(count),
      reason,
      :improvement,
    )
  }
}

// Whether each is named once, covers `source`, and is the user's own unless they're the head.
spec fn can_withdraw(db: State, user: User, lesson: Int, source: Int, numbers: [Int]) -> Bool {
  every i, number in numbers {
    db.covers(lesson, number, source)
      and (db.revisions.row((lesson, number))?.saved.user_id == user.id or access.is_head(user))
      and every j in 0..i { numbers[j] != number }
  }
}

// Whether each has gained one reassessment, which withdraws it, and no other revision has gained
// any.
spec fn has_withdrawn(
  before: State,
  after: State,
  lesson: Int,
  numbers: [Int],
  reason: Note,
  made: Stamp,
) -> Bool {
  every key: (Int, Int) {
    if key.0 == lesson and numbers.has(key.1) {
      after.reassessments.row(key) is some(entries)
        and entries.size > 0
        and entries[..entries.size - 1] == (before.reassessments.row(key) else [])
        and entries[entries.size - 1]
          == Reassessment { was: before.assessment(lesson, key.1), now: none, reason, made }
    } else {
      identical(after.reassessments.row(key), before.reassessments.row(key))
    }
  }
}

// Reassessments are never removed, so this changes whenever any of the lesson's revisions gets one.
fn count_in_lesson(db: State, lesson: Int) -> Int {
  db.reassessments.all().under(lesson).values().sum(entries => entries.size)
}
