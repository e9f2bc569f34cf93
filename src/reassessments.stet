// Second thoughts about whether a revision was a correction, and since when the plan was wrong.
import calls { Seen }
import server/backend { Tx, User }
import ../share/history { narrows }
import ./access
import ./revisions { EditKind, Note }
import ./state { Reassessment, Stamp, State }

const outdated =
  "Nothing was saved, because this revision has been reassessed since you opened the form."

// `seen` is how many reassessments of it the teacher was shown, so that a form is out of date even
// if the assessment has been changed and then changed back.
export mutation reassess(
  user: User,
  edit db: State,
  edit tx: Tx,
  lesson: Int,
  number: Int,
  seen: Seen<Int>,
  reason: Note,
  kind: EditKind,
  wrong_since: Int = 1,
) {
  // Anyone can flag an improvement, or move "wrong since" earlier. Only the author or the head can
  // move it later, or withdraw the flag.
  claim if (old db).is_valid() {
    succeeds
      == (number > 1
        and (old db).revisions.row((lesson, number)) is some(revision)
        and seen.value == (old db).reassessments_of(lesson, number).size
        and (kind is :improvement or 1 <= wrong_since < number)
        and match ((old db).assessment(lesson, number), kind) {
          (none, :improvement) => false
          (none, :correction) => true
          (some(since), :correction) if wrong_since <= since => wrong_since < since
          else => revision.saved.user_id == user.id or access.is_head(user)
        })
  }

  // It records what the teacher chose, and that's then how the revision stands.
  claim if succeeds {
    now: Int? = if kind is :correction { wrong_since } else { none }
    db.reassessments.differs_only_at((old db).reassessments, (lesson, number))
      and db.assessment(lesson, number) == now
      and db.reassessments_of(lesson, number).last()
        == Reassessment { was: (old db).assessment(lesson, number), now, reason, made: Stamp(tx) }
  }

  // Nobody but the author or the head can let a class off, and then only off this correction.
  claim every id: Text, other_lesson: Int, other: Int {
    if succeeds
        and (old db).owes(id, other_lesson, other)
        and not db.owes(id, other_lesson, other) {
      (other_lesson, other) == (lesson, number)
        and (db.revisions.row((lesson, number))?.saved.user_id == user.id or access.is_head(user))
    }
  }

  // No edit becomes outdated, no pin moves and no catch-up is lost.
  claim identical(db.revisions, (old db).revisions) and identical(db.teachings, (old db).teachings)

  revision = access.revision(db, user, lesson, number)
  if number == 1 {
    fail calls.invalid("A first revision has no earlier wording to correct.")
  }

  var entries = db.reassessments_of(lesson, number)
  seen.check_unchanged(entries.size, message: outdated)

  was = db.wrong_since(lesson, number)
  now: Int? = if kind == :correction { wrong_since } else { none }
  revisions.check_wrong_since(now, number)
  if now == was {
    fail calls.invalid("That's how it's already assessed, so there's nothing to save.")
  }

  if narrows(was, now) and not access.may_narrow(user, revision) {
    fail calls.forbidden(
      "Only this revision's author or the head of department can move \"wrong since\" later, or withdraw the flag."
    )
  }

  let_off = db.classes.keys_in(:all).filter(id => {
    db.would_owe(id, lesson, number, was) and not db.would_owe(id, lesson, number, now)
  })

  entries.push(Reassessment { was, now, reason, made: Stamp(tx) })
  db.reassessments.put((lesson, number), entries)
  db.log_for_each(edit tx, let_off, :let_off(lesson, number))
}

const lesson_outdated = "Nothing was saved, because a revision of this lesson has been reassessed since you opened the form."

// Restores a revision, and withdraws the corrections that the form warned of. `seen_reassessments`
// is how many the teacher was shown, in all of the lesson's history.
export mutation restore_and_withdraw(
  user: User,
  edit db: State,
  edit tx: Tx,
  lesson: Int,
  source: Int,
  seen: Seen<Int>,
  seen_reassessments: Int,
  warned_of: List<Int>,
  note: Note,
  kind: EditKind,
  wrong_since: Int = 1,
) {
  if seen_reassessments != count_in_lesson(db, lesson) {
    fail calls.invalid(lesson_outdated).with_code("changed_elsewhere")  // as a Seen's refusal has
  }

  for number in warned_of {
    if not db.would_cover(lesson, number, db.wrong_since(lesson, number), [source]) {
      fail calls.invalid("Revision {number} isn't a correction of this wording.")
    }

    if not access.may_narrow(user, access.revision(db, user, lesson, number)) {
      fail calls.forbidden(
        "Nothing was saved, because only its author or the head of department can withdraw the correction in revision {number}."
      )
    }

    entries = db.reassessments_of(lesson, number)
    reassess(user, edit db, edit tx, lesson, number, Seen.of(Int(entries.size)), note, :improvement)
  }

  revisions.restore(user, edit db, edit tx, lesson, source, seen, note, kind, wrong_since)
}

// Reassessments are never removed, so this changes whenever any of the lesson's revisions gets one.
fn count_in_lesson(db: State, lesson: Int) -> Int {
  db.reassessments.all().under(lesson).values().sum(entries => entries.size)
}
