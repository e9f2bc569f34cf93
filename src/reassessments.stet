// Second thoughts about whether a revision was a correction, and since when the plan was wrong.
import calls { Seen }
import server/backend { Tx, User }
import ../share/history { EditKind, chosen_assessment, narrows }
import ./access
import ./restoring
import ./revisions { Note }
import ./state { Reassessment, Stamp, State }

const outdated =
  "Nothing was saved, because this revision has been reassessed since you opened the form."

// `seen` is how many reassessments of it the teacher was shown, so that a form is out of date even
// if the assessment has been changed and then changed back.
export mutation reassess(
  user: User,
  edit db: State,
  edit tx: Tx,
  lesson: Int,
  number: Int,
  seen: Seen<Int>,
  reason: Note,
  kind: EditKind,
  wrong_since: Int = 1,
) {
  // Anyone can flag an improvement, or move "wrong since" earlier. Only the author or the head can
  // move it later, or withdraw the flag.
  claim if (old db).is_valid() {
    succeeds
      == (number > 1
        and (old db).revisions.row((lesson, number)) is some(revision)
        and seen.value == (old db).reassessments_of(lesson, number).size
        and (kind is :improvement or 1 <= wrong_since < number)
        and match ((old db).assessment(lesson, number), kind) {
          (none, :improvement) => false
          (none, :correction) => true
          (some(since), :correction) if wrong_since <= since => wrong_since < since
          else => revision.saved.user_id == user.id or access.is_head(user)
        })
  }

  // It records what the teacher chose, and that's then how the revision stands.
  claim if succeeds {
    now = chosen_assessment(kind, wrong_since)
    db.reassessments.differs_only_at((old db).reassessments, (lesson, number))
      and db.assessment(lesson, number) == now
      and db.reassessments_of(lesson, number).last()
        == Reassessment { was: (old db).assessment(lesson, number), now, reason, made: Stamp(tx) }
  }

  // Nobody but the author or the head can let a class off, and then only off this correction.
  claim every id: Text, other_lesson: Int, other: Int {
    if succeeds
        and (old db).owes(id, other_lesson, other)
        and not db.owes(id, other_lesson, other) {
      (other_lesson, other) == (lesson, number)
        and (db.revisions.row((lesson, number))?.saved.user_id == user.id or access.is_head(user))
    }
  }

  // Each class that's let off gets a logbook line.
  claim if succeeds and kind is :improvement {
    has_let_off(old db, db, lesson, [number], Stamp(tx))
  }

  claim if succeeds { db.logs_let_offs(old db, lesson, number) }

  // No edit becomes outdated, no pin moves and no catch-up is lost.
  claim identical(db.revisions, (old db).revisions) and identical(db.teachings, (old db).teachings)

  revision = access.revision(db, user, lesson, number)
  if number == 1 {
    fail calls.invalid("A first revision has no earlier wording to correct.")
  }

  var entries = db.reassessments_of(lesson, number)
  seen.check_unchanged(entries.size, message: outdated)

  was = db.wrong_since(lesson, number)
  now = chosen_assessment(kind, wrong_since)
  revisions.check_wrong_since(now, number)
  if now == was {
    fail calls.invalid("That's how it's already assessed, so there's nothing to save.")
  }

  if narrows(was, now) and not access.may_narrow(user, revision) {
    fail calls.forbidden(
      "Only this revision's author or the head of department can move \"wrong since\" later, or withdraw the flag."
    )
  }

  let_off = db.classes.keys_in(:all).filter(id => {
    db.would_owe(id, lesson, number, was) and not db.would_owe(id, lesson, number, now)
  })

  prove every id: Text {
    if db.classes.row(id) is not none
        and db.owes(id, lesson, number)
        and db.teachings.row((id, lesson)) is some(mark)
        and not db.reaches(lesson, number, now, mark) {
      let_off.has(id)
    }
  }

  entries.push(Reassessment { was, now, reason, made: Stamp(tx) })
  db.reassessments.put((lesson, number), entries)
  db.log_for_each(edit tx, let_off, :let_off(lesson, number))
}

// Whether the logbooks have gained lines for the classes that owed these, and are otherwise
// unchanged.
pub spec fn has_let_off(
  before: State,
  after: State,
  lesson: Int,
  numbers: [Int],
  made: Stamp,
) -> Bool {
  has_each = every id: Text, number: Int {
    if numbers.has(number)
        and before.classes.row(id) is not none
        and before.owes(id, lesson, number) {
      after.has_gained(before, id, :let_off(lesson, number))
    }
  }

  has_each and every key: (Text, Text) {
    identical(after.logbook.row(key), before.logbook.row(key))
      or (before.logbook.row(key) is none
        and after.logbook.row(key) is some(entry)
        and entry.made == made
        and entry.event is :let_off(in_lesson, number)
        and in_lesson == lesson
        and numbers.has(number)
        and before.owes(key.0, lesson, number))
  }
}

// This is only here to keep the call's address, which open pages use. See restoring.stet.
export mutation restore_and_withdraw(
  user: User,
  edit db: State,
  edit tx: Tx,
  lesson: Int,
  source: Int,
  seen: Seen<Int>,
  seen_reassessments: Int,
  warned_of: List<Int>,
  note: Note,
  kind: EditKind,
  wrong_since: Int = 1,
) {
  claim same as restoring.restore_and_withdraw

  restoring.restore_and_withdraw(
    user,
    edit db,
    edit tx,
    lesson,
    source,
    seen,
    seen_reassessments,
    warned_of,
    note,
    kind,
    wrong_since,
  )
}
