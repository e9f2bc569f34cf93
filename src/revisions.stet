// Revising a lesson's plan.
import calls { Edit, Seen }
import server/backend { Tx, User }
import ../share/history { Assessment, EditKind, chosen_assessment }
import ../share/plans { Plan }
import ./access
import ./restoring
import ./state { Revision, Stamp, State }

pub type Note = state.Note

// What the editor works on. With the revision's number in it, a copy is out of date even if the
// wording has been changed and then changed back. The note starts as none, and is here so that the
// page keeps and discards it with the rest of the typing.
pub data WorkingCopy { revision: Int, plan: Plan, note: Note? = none }

pub const outdated = "Nothing was saved, because this lesson has been revised since you opened it."

export mutation revise(
  user: User,
  edit db: State,
  edit tx: Tx,
  lesson: Int,
  change: Edit<WorkingCopy>,
  kind: EditKind,
  wrong_since: Int = 1,
) -> WorkingCopy {
  // An edit is accepted exactly when it was made from the newest revision, changes its wording and
  // adds a note, and if it's a correction, is wrong since an earlier revision. `over` only returns
  // if it's given the copy that the teacher began from.
  claim every was: WorkingCopy {
    if (old db).is_valid() and change.over(was) returns typed {
      succeeds
        == (is_newest(old db, lesson, was.revision)
          and (old db).revisions.row((lesson, was.revision))?.plan == was.plan
          and typed.revision == was.revision
          and was.note is none
          and typed.note is not none
          and not was.plan.reads_like(typed.plan)
          and (kind is :improvement or 1 <= wrong_since <= was.revision))
    }
  }

  // It saves what the teacher sent, and no other revision.
  claim every was: WorkingCopy {
    if succeeds and change.over(was) returns typed {
      result.revision == typed.revision + 1
        and result.plan == typed.plan
        and typed.note is some(note)
        and db.revisions.row((lesson, result.revision)) == Revision {
          plan: typed.plan,
          note,
          is_correction: kind is :correction,
          wrong_since: if kind is :correction { wrong_since } else { 1 },
          saved: Stamp(tx),
        }
    }
  }

  claim if succeeds {
    db.revisions.differs_only_at((old db).revisions, (lesson, result.revision))
  }

  claim identical(db.teachings, (old db).teachings)

  latest = access.latest_revision(db, user, lesson)
  current = WorkingCopy { revision: db.latest_number(lesson), plan: latest.plan }
  WorkingCopy { revision: based_on, plan, note: typed_note } =
    change.over(current, message: outdated)
  note = typed_note else fail calls.invalid("Say what changed and why.", field: "note")
  assessment = chosen_assessment(kind, wrong_since)
  append(edit db, lesson, based_on, Revision(plan, note, assessment, Stamp(tx)))
  WorkingCopy { revision: based_on + 1, plan }
}

const outdated_typing = "Nothing was saved, because this lesson has been revised since you began. Read the change at the top of the page, and then try again."

// Refuses typing from an earlier visit, which `revise` can't tell is outdated. It saves nothing,
// but is a mutation so that the page drops the rest of a double press.
export mutation check_began_from(_user: User, edit db: State, lesson: Int, revision: Int) {
  claim if db.is_valid() and db.revisions.row((lesson, 1)) is not none {
    succeeds == is_newest(db, lesson, revision)
  }

  claim identical(db, old db)

  latest = db.latest_number(lesson)
  prove if db.is_valid() and latest >= 1 { db.revisions.row((lesson, latest)) is not none }
  if revision != latest { fail calls.invalid(outdated_typing).with_code("outdated") }
}

// Refuses to have the revision `number` be wrong since anything but an earlier one.
pub fn check_wrong_since(assessment: Assessment, number: Int) {
  if assessment is some(since) and not (1 <= since < number) {
    fail calls.invalid(
      "Choose an earlier revision that the plan was wrong since.",
      field: "wrong_since",
    )
  }
}

pub spec fn is_newest(db: State, lesson: Int, number: Int) -> Bool {
  db.revisions.row((lesson, number)) is not none
    and every later: Int { later <= number or db.revisions.row((lesson, later)) is none }
}

// Saves the revision that follows `based_on`, which is the one that its author was looking at.
pub fn append(edit db: State, lesson: Int, based_on: Int, revision: Revision) {
  // An edit is saved exactly when it was made from the newest revision and changes its wording.
  // A correction also has to be wrong since an earlier revision.
  claim succeeds
    == ((old db).revisions.row((lesson, based_on)) is some(base)
      and based_on < Int.max_value()
      and (old db).revisions.row((lesson, based_on + 1)) is none
      and not base.plan.reads_like(revision.plan)
      and (not revision.is_correction or 1 <= revision.wrong_since <= based_on))
  claim if succeeds { db.revisions.row((lesson, based_on + 1)) == revision }

  claim if succeeds and (old db).is_valid() {
    db.assessment(lesson, based_on + 1) == revision.issued_wrong_since()
  }

  // No new revision lets a class off a correction that it has still to go over.
  claim every correction: Int, pin: Int {
    if (old db).covers(lesson, correction, pin) { db.covers(lesson, correction, pin) }
  }

  previous = db.revisions.get((lesson, based_on)) else fail calls.invalid(outdated)
  number = based_on.checked_add(1) else fail calls.invalid(outdated)
  if db.revisions.has((lesson, number)) { fail calls.invalid(outdated) }
  if previous.plan.reads_like(revision.plan) {
    fail calls.invalid("That's how the plan already reads, so there's nothing to save.")
  }

  check_wrong_since(revision.issued_wrong_since(), number)
  db.revisions.insert((lesson, number), revision)
}

// This is only here to keep the call's address, which open pages use. See restoring.stet.
export mutation restore(
  user: User,
  edit db: State,
  edit tx: Tx,
  lesson: Int,
  source: Int,
  seen: Seen<Int>,
  note: Note,
  kind: EditKind,
  wrong_since: Int = 1,
) {
  claim same as restoring.restore

  restoring.restore(user, edit db, edit tx, lesson, source, seen, note, kind, wrong_since)
}
