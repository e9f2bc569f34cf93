// Which classes were taught before each correction, and catching them up.
import calls
import server/backend { Tx, User }
import ../share/history { Revision }
import ../share/plans { Plan }
import ./access
import ./classes { Class }
import ./lessons
import ./marks { Mark }
import ./state { Stamp, State, Teaching }

// A class that was taught before a correction.
pub data Affected { class: Class, mark: Mark, is_outstanding: Bool }

// `title` and `latest` are from the lesson's newest revision, and `before` is the wording that was
// corrected.
pub data Correction {
  lesson: Int,
  title: Text,
  latest: Int,
  revision: Revision,
  before: Plan,
  classes: List<Affected>,
}

// Gives the newest first.
export query list(user: User, db: State) -> List<Correction> {
  every_class = classes.all(db, user)
  var found = List<Correction>()
  for row in db.revisions.all() {
    (lesson, number) = row.key()
    if row.value().is_correction { found.push(describe(db, user, lesson, number, every_class)) }
  }

  found.sorted_by(correction => correction.revision.saved.at).reversed()
}

fn describe(db: State, user: User, lesson: Int, number: Int, every_class: [Class]) -> Correction {
  Correction {
    lesson,
    title: access.latest_revision(db, user, lesson).plan.title,
    latest: db.latest_number(lesson),
    revision: lessons.revision(db, user, lesson, number),
    before: access.revision(db, user, lesson, number - 1).plan,
    classes: every_class.filter_map(class => affected(db, user, class, lesson, number)),
  }
}

fn affected(db: State, user: User, class: Class, lesson: Int, correction: Int) -> Affected? {
  mark = try marks.find(db, user, class.id, lesson)
  if mark.revision >= correction { return none }
  Affected { class, mark, is_outstanding: mark.outstanding.has(correction) }
}

// This names one correction, so a screen that's out of date can't clear a newer one unread.
export mutation go_over(
  user: User,
  edit db: State,
  edit tx: Tx,
  class_id: Text,
  lesson: Int,
  correction: Int,
) {
  // A class's own teacher can always go over a correction that it owes, or say so again.
  claim succeeds
    == ((old db).classes.row(class_id)?.teacher_id == user.id
      and (old db).teachings.row((class_id, lesson)) is some(mark)
      and ((old db).owes(class_id, lesson, correction) or mark.catch_ups.has(correction)))

  // That clears this correction for this class, and no other for any class.
  claim if succeeds {
    every id: Text, other_lesson: Int, number: Int {
      db.owes(id, other_lesson, number)
        == ((old db).owes(id, other_lesson, number)
          and (id, other_lesson, number) != (class_id, lesson, correction))
    }
  }

  var teaching = own_teaching(db, user, class_id, lesson)
  if teaching.catch_ups.has(correction) { return }
  if not db.outstanding(lesson, teaching).has(correction) {
    fail calls.invalid("That isn't a correction that this class has missed.")
  }

  teaching.catch_ups[correction] = Stamp(tx)
  db.teachings.put((class_id, lesson), teaching)
  db.log(edit tx, class_id, :went_over(lesson, correction))
}

// For a catch-up that was recorded by mistake. The logbook keeps it.
export mutation take_back(
  user: User,
  edit db: State,
  edit tx: Tx,
  class_id: Text,
  lesson: Int,
  correction: Int,
) {
  claim succeeds
    == ((old db).classes.row(class_id)?.teacher_id == user.id
      and (old db).teachings.row((class_id, lesson)) is not none)

  // That correction is owed again, and nothing else changes what any class owes.
  claim if succeeds {
    every id: Text, other_lesson: Int, number: Int {
      db.owes(id, other_lesson, number)
        == if (id, other_lesson, number) == (class_id, lesson, correction) {
          (old db).was_taught_before(id, lesson, correction)
        } else {
          (old db).owes(id, other_lesson, number)
        }
    }
  }

  var teaching = own_teaching(db, user, class_id, lesson)
  if teaching.catch_ups.swap_remove(correction) is none { return }
  db.teachings.put((class_id, lesson), teaching)
  db.log(edit tx, class_id, :catch_up_taken_back(lesson, correction))
}

fn own_teaching(db: State, user: User, class_id: Str, lesson: Int) -> Teaching {
  access.teaching(db, user, class_id, lesson, :mark)
    else fail calls.invalid("This class isn't marked as having had lesson {lesson}.")
}
