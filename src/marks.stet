// Marking a class taught, which pins it to the revision that it received.
import calls { Seen }
import time
import server/backend { Tx, User }
import ../share/history { Signature }
import ./access
import ./account
import ./state { Stamp, State, Teaching }

// `outstanding` and `caught_up` are the numbers of the later corrections that haven't been gone
// over, and of those that have.
pub data Mark {
  key lesson: Int,
  revision: Int,
  taught_on: time.Date,
  marked: Signature,
  outstanding: List<Int>,
  caught_up: List<Int>,
}

// Returns none if the class hasn't had the lesson.
pub fn find(db: State, user: User, class_id: Str, lesson: Int) -> Mark? {
  teaching = try access.teaching(db, user, class_id, lesson, :read)
  Mark {
    lesson,
    revision: teaching.revision,
    taught_on: teaching.taught_on,
    marked: account.signature(db, teaching.marked),
    outstanding: db.outstanding(lesson, teaching),
    caught_up: teaching.catch_ups.keys(),
  }
}

// The teacher names the revision. Taking the newest would hide a correction that was saved between
// the lesson and this call.
export mutation mark_taught(
  user: User,
  edit db: State,
  edit tx: Tx,
  class_id: Text,
  lesson: Int,
  revision: Int,
  taught_on: time.Date,
) {
  if access.teaching(db, user, class_id, lesson, :mark) is some(earlier) {
    fail calls.invalid("This class is already marked as taught from revision {earlier.revision}.")
  }

  issued = access.revision(db, user, lesson, revision).saved.at
  check_day(taught_on, revision, issued, tx.now)
  db.teachings.insert((class_id, lesson), Teaching { revision, taught_on, marked: Stamp(tx) })
  db.log(edit tx, class_id, :taught(lesson, revision, taught_on))
}

// The server doesn't know the school's time zone, so it refuses only a day that's wrong in them
// all.
fn check_day(day: time.Date, revision: Int, issued: Moment, now: Moment) {
  if day > time.date(now + 14h) {
    fail calls.invalid("That day hasn't come yet. Mark the lesson once you've taught it.")
  }

  // A plan may have been in use on paper before its first revision was typed in.
  if revision > 1 and day < time.date(issued - 12h) {
    fail calls.invalid("That revision hadn't been written on that day.")
  }
}

// For a mark that was made by mistake. The logbook keeps it.
export mutation take_back(
  user: User,
  edit db: State,
  edit tx: Tx,
  class_id: Text,
  seen: Seen<Mark>,
) {
  lesson = seen.value.lesson
  teaching = access.teaching(db, user, class_id, lesson, :mark) else return
  seen.check_unchanged(find(db, user, class_id, lesson) else panic("it has just been found"))
  db.teachings.remove((class_id, lesson))
  db.log(edit tx, class_id, :mark_taken_back(lesson, teaching.revision))
}
