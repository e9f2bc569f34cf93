// Which classes each correction covers, and catching them up.
import calls
import time
import server/backend { Tx, User }
import ../share/history { Assessment, Revision }
import ../share/plans { Plan }
import ./access
import ./account
import ./classes { Class }
import ./lessons
import ./progress { ClassRecord }
import ./state { Stamp, State, Teaching }

// A class that a correction covers. `revision` is the one that it received. If the correction
// doesn't cover that, `went_over` is the earliest catch-up that it does. This isn't a whole Mark,
// since that would repeat every other correction under each.
pub data Affected {
  class: Class,
  revision: Int,
  taught_on: time.Date,
  went_over: Int?,
  is_outstanding: Bool,
}

// `title` and `latest` are from the lesson's newest revision, and `before` is the wording that was
// corrected.
pub data Correction {
  lesson: Int,
  title: Text,
  latest: Int,
  revision: Revision,
  before: Plan,
  classes: List<Affected>,
}

// Gives first the one that became a correction most recently.
export query list(user: User, db: State) -> List<Correction> {
  claim if db.is_valid() { succeeds }

  // Every correction is listed, and nothing else is.
  claim if succeeds {
    every key: (Int, Int) {
      if db.assessment(key.0, key.1) is not none {
        any it in result { (it.lesson, it.revision.number) == key }
      }
    }
  }

  claim if succeeds {
    every it in result {
      db.assessment(it.lesson, it.revision.number) is not none
        and it.revision.wrong_since == db.assessment(it.lesson, it.revision.number)
        and has_right_classes(db, user, it)
    }
  }

  // Finding what covers a mark compares plans, so it's done once, and not for each correction.
  records = classes.all(db, user).map(class => progress.record(db, user, class))
  keys = db.revisions.keys_in(:all).filter(key => db.wrong_since(key.0, key.1) is not none)
  prove every record in records { progress.is_faithful(db, user, record) }
  prove every id: Text {
    if db.classes.row(id) is not none {
      any record in records { record.class.id == id }
    }
  }

  found = keys.map(((lesson, number)) => describe(db, user, lesson, number, records))
  prove every key: (Int, Int) {
    if db.assessment(key.0, key.1) is not none { keys.has(key) }
  }

  found.sorted_by(it => it.revision.flagging()?.made.at else it.revision.saved.at).reversed()
}

// Whether it has just the classes that it covers, and says which of them still owe it.
spec fn has_right_classes(db: State, user: User, shown: Correction) -> Bool {
  (lesson, number) = (shown.lesson, shown.revision.number)
  has_each = every id: Text {
    if db.classes.row(id) is not none and db.covers_class(id, lesson, number) {
      any it in shown.classes { it.class.id == id }
    }
  }

  has_each and every it in shown.classes {
    classes.is_faithful(db, user, it.class)
      and db.covers_class(it.class.id, lesson, number)
      and it.is_outstanding == db.owes(it.class.id, lesson, number)
      and has_real_pin(db, lesson, number, it)
  }
}

// Whether it has the class's pin, and names a catch-up just if the correction doesn't cover that.
spec fn has_real_pin(db: State, lesson: Int, correction: Int, shown: Affected) -> Bool {
  db.teachings.row((shown.class.id, lesson)) is some(mark)
    and shown.revision == mark.revision
    and shown.taught_on == mark.taught_on
    and (shown.went_over is none) == db.covers(lesson, correction, mark.revision)
    and db.is_source(lesson, correction, mark, shown.went_over else mark.revision)
}

fn describe(db: State, user: User, lesson: Int, number: Int, records: [ClassRecord]) -> Correction {
  proved require every record in records { progress.is_faithful(db, user, record) }
  proved require every id: Text {
    if db.classes.row(id) is not none {
      any record in records { record.class.id == id }
    }
  }

  proved require db.assessment(lesson, number) is not none
  claim if db.is_valid() { succeeds }
  claim if succeeds {
    result.lesson == lesson
      and result.revision.number == number
      and result.revision.wrong_since == db.assessment(lesson, number)
      and has_right_classes(db, user, result)
  }

  Correction {
    lesson,
    title: access.latest_revision(db, user, lesson).plan.title,
    latest: db.latest_number(lesson),
    revision: lessons.revision(db, user, lesson, number),
    before: access.revision(db, user, lesson, number - 1).plan,
    classes: records.filter_map(record => affected(record, lesson, number)),
  }
}

fn affected(record: ClassRecord, lesson: Int, correction: Int) -> Affected? {
  claim every db: State, user: User {
    if progress.is_faithful(db, user, record) {
      (result is not none) == db.covers_class(record.class.id, lesson, correction)
        and if result is some(found) {
          found.class == record.class
            and found.is_outstanding == db.owes(record.class.id, lesson, correction)
            and has_real_pin(db, lesson, correction, found)
        }
    }
  }

  mark = try record.marks.first_where(it => it.lesson == lesson)
  (_, source) = try mark.sources.first_where(((number, _)) => number == correction)
  Affected {
    class: record.class,
    revision: mark.revision,
    taught_on: mark.taught_on,
    went_over: if source == mark.revision { none } else { source },
    is_outstanding: mark.outstanding.has(correction),
  }
}

// The classes, archived or not, that would owe the revision `number` if it were wrong since
// `wrong_since`. It may be one that hasn't been issued yet.
export query would_owe(
  user: User,
  db: State,
  lesson: Int,
  number: Int,
  wrong_since: Assessment,
) -> List<Class> {
  claim succeeds and every class in result {
    classes.is_faithful(db, user, class) and db.would_owe(class.id, lesson, number, wrong_since)
  }

  claim succeeds and every id: Text {
    if db.classes.row(id) is not none and db.would_owe(id, lesson, number, wrong_since) {
      any class in result { class.id == id }
    }
  }

  classes.all(db, user).filter(class => db.would_owe(class.id, lesson, number, wrong_since))
}

// This names one correction, so a screen that's out of date can't clear a newer one unread.
export mutation go_over(
  user: User,
  edit db: State,
  edit tx: Tx,
  class_id: Text,
  lesson: Int,
  correction: Int,
) {
  // A class's own teacher can always go over a correction that it owes, or say so again.
  claim succeeds
    == ((old db).classes.row(class_id)?.teacher_id == user.id
      and (old db).teachings.row((class_id, lesson)) is some(mark)
      and ((old db).owes(class_id, lesson, correction) or mark.catch_ups.has(correction)))

  // That clears this correction for this class, and no other for any class. The class has now
  // learned its wording, so it owes any correction of that which it hasn't gone over.
  claim if succeeds {
    every id: Text, other_lesson: Int, number: Int {
      db.owes(id, other_lesson, number)
        == if (id, other_lesson) != (class_id, lesson) {
          (old db).owes(id, other_lesson, number)
        } else {
          number != correction
            and ((old db).owes(id, lesson, number)
              or ((old db).covers(lesson, number, correction)
                and (old db).teachings.row((id, lesson))?.catch_ups.has(number) == false))
        }
    }
  }

  // The proof of the store's rule on catch-ups needs this.
  claim if succeeds and (old db).owes(class_id, lesson, correction) {
    db.covers_class(class_id, lesson, correction)
  }

  var teaching = own_teaching(db, user, class_id, lesson)
  if teaching.catch_ups.has(correction) { return }
  if not db.would_owe(class_id, lesson, correction, db.wrong_since(lesson, correction)) {
    fail calls.invalid(why_not_owed(db, class_id, lesson, correction, teaching.learned()))
  }

  teaching.catch_ups[correction] = Stamp(tx)
  db.teachings.put((class_id, lesson), teaching)
  db.log(edit tx, class_id, :went_over(lesson, correction))
}

const not_needed = "Nothing was recorded, because this class doesn't need to go over it."

// It doesn't cover the class now. Unless it rested on a catch-up that was taken back, the last
// reassessment that found it covering is what ended that.
fn why_not_owed(db: State, class_id: Str, lesson: Int, correction: Int, learned: [Int]) -> Text {
  since = db.wrong_since(lesson, correction)
  for line in db.logbook.all().under(class_id).values().reversed() {
    if line.event == :let_off(lesson, correction) { break }
    :catch_up_taken_back(in_lesson, revision) = line.event else continue
    if in_lesson == lesson and db.would_cover(lesson, correction, since, [revision]) {
      name = account.name_of(db, line.made.user_id)
      return "{not_needed} {name} has taken back its catch-up on revision {revision}."
    }
  }

  entries = db.reassessments_of(lesson, correction)
  ending = entries.last_where(it => db.would_cover(lesson, correction, it.was, learned))
    else return "That isn't a correction that this class has missed."
  "{not_needed} {account.name_of(db, ending.made.user_id)} has reassessed it: {ending.reason}"
}

// For a catch-up that was recorded by mistake. The logbook keeps it.
export mutation take_back(
  user: User,
  edit db: State,
  edit tx: Tx,
  class_id: Text,
  lesson: Int,
  correction: Int,
) {
  claim succeeds
    == ((old db).classes.row(class_id)?.teacher_id == user.id
      and (old db).teachings.row((class_id, lesson)) is not none)

  // That correction is owed again if it still covers the class, and whatever rested on that
  // catch-up alone ends. Nothing else changes what any class owes.
  claim if succeeds {
    every id: Text, other_lesson: Int, number: Int {
      db.owes(id, other_lesson, number)
        == if (id, other_lesson) != (class_id, lesson) {
          (old db).owes(id, other_lesson, number)
        } else {
          (old db).teachings.row((id, lesson)) is some(mark)
            and (number == correction or not mark.catch_ups.has(number))
            and any kept: Int {
              (kept == mark.revision or (kept != correction and mark.catch_ups.has(kept)))
                and (old db).covers(lesson, number, kept)
            }
        }
    }
  }

  var teaching = own_teaching(db, user, class_id, lesson)
  if teaching.catch_ups.swap_remove(correction) is none { return }
  db.teachings.put((class_id, lesson), teaching)
  db.log(edit tx, class_id, :catch_up_taken_back(lesson, correction))
}

fn own_teaching(db: State, user: User, class_id: Str, lesson: Int) -> Teaching {
  access.teaching(db, user, class_id, lesson, :mark)
    else fail calls.invalid("This class isn't marked as having had lesson {lesson}.")
}
