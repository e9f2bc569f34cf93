// Marking a class taught, which pins it to the revision that it received.
import calls { Seen }
import time
import server/backend { Tx, User }
import ../share/history { Signature }
import ./access
import ./account
import ./state { Stamp, State, Teaching }

// `outstanding` and `caught_up` are the numbers of the corrections that cover the class and
// haven't been gone over, and of those that have. `sources` has each of either kind, with the
// revision by which it covers the class: the pin, or else the earliest catch-up that it covers.
pub data Mark {
  key lesson: Int,
  revision: Int,
  taught_on: time.Date,
  marked: Signature,
  outstanding: List<Int>,
  caught_up: List<Int>,
  sources: List<(Int, Int)> = [],
}

// Whether `shown` has the class's real pin, and just the corrections that it owes and has gone
// over.
pub spec fn is_faithful(db: State, class_id: Str, lesson: Int, shown: Mark?) -> Bool {
  saved = db.teachings.row((class_id, lesson)) else return shown is none
  shown is some(mark)
    and mark.lesson == lesson
    and mark.revision == saved.revision
    and mark.taught_on == saved.taught_on
    and every number: Int {
      mark.outstanding.has(number) == db.owes(class_id, lesson, number)
        and mark.caught_up.has(number)
          == (db.covers_class(class_id, lesson, number) and saved.catch_ups.has(number))
        and (mark.outstanding.has(number) or mark.caught_up.has(number))
          == any (correction, _) in mark.sources { correction == number }
    }
    and every (number, source) in mark.sources { db.is_source(lesson, number, saved, source) }
}

// Returns none if the class hasn't had the lesson.
pub fn find(db: State, user: User, class_id: Str, lesson: Int) -> Mark? {
  claim succeeds == (db.classes.row(class_id) is not none)
  claim if succeeds { is_faithful(db, class_id, lesson, result) }

  teaching = try access.teaching(db, user, class_id, lesson, :read)
  covers = db.covering(lesson, teaching)
  corrections = covers.map(it => it.correction)
  Mark {
    lesson,
    revision: teaching.revision,
    taught_on: teaching.taught_on,
    marked: account.signature(db, teaching.marked),
    outstanding: corrections.filter(number => not teaching.catch_ups.has(number)),
    caught_up: corrections.filter(number => teaching.catch_ups.has(number)),
    sources: covers.map(it => (it.correction, it.source)),
  }
}

// The teacher names the revision. Taking the newest would hide a correction that was saved between
// the lesson and this call.
export mutation mark_taught(
  user: User,
  edit db: State,
  edit tx: Tx,
  class_id: Text,
  lesson: Int,
  revision: Int,
  taught_on: time.Date,
) {
  claim if (old db).is_valid() {
    succeeds
      == ((old db).classes.row(class_id)?.teacher_id == user.id
        and (old db).teachings.row((class_id, lesson)) is none
        and (old db).revisions.row((lesson, revision)) is some(named)
        and check_day(taught_on, revision, named.saved.at, tx.now) succeeds)
  }

  // The pin is the revision that was named, and no correction starts out as gone over.
  claim if succeeds {
    db.teachings.differs_only_at((old db).teachings, (class_id, lesson))
      and db.teachings.row((class_id, lesson)) is some(mark)
      and mark.revision == revision
      and mark.taught_on == taught_on
      and mark.catch_ups.size == 0
  }

  if access.teaching(db, user, class_id, lesson, :mark) is some(earlier) {
    fail calls.invalid("This class is already marked as taught from revision {earlier.revision}.")
  }

  issued = access.revision(db, user, lesson, revision).saved.at
  check_day(taught_on, revision, issued, tx.now)
  db.teachings.insert((class_id, lesson), Teaching { revision, taught_on, marked: Stamp(tx) })
  db.log(edit tx, class_id, :taught(lesson, revision, taught_on))
}

// The server doesn't know the school's time zone, so it refuses only a day that's wrong in them
// all.
fn check_day(day: time.Date, revision: Int, issued: Moment, now: Moment) {
  // Time zones run from 12 hours behind UTC to 14 ahead.
  claim succeeds
    == (day <= time.date(now + 14h) and (revision <= 1 or day >= time.date(issued - 12h)))

  // So wherever the school is, a lesson that has really been taught can be marked.
  claim every taught: Moment, zone: Duration {
    if issued <= taught <= now and -12h <= zone <= 14h and day == time.date(taught + zone) {
      succeeds
    }
  }

  if day > time.date(now + 14h) {
    fail calls.invalid("That day hasn't come yet. Mark the lesson once you've taught it.")
  }

  // A plan may have been in use on paper before its first revision was typed in.
  if revision > 1 and day < time.date(issued - 12h) {
    fail calls.invalid("That revision hadn't been written on that day.")
  }
}

// For a mark that was made by mistake. The logbook keeps it.
export mutation take_back(
  user: User,
  edit db: State,
  edit tx: Tx,
  class_id: Text,
  seen: Seen<Mark>,
) {
  // It's refused only for a colleague's class, or if the mark isn't the one that was shown.
  claim succeeds
    == ((old db).classes.row(class_id)?.teacher_id == user.id
      and find(old db, user, class_id, seen.value.lesson) returns shown
      and (shown is none or shown == seen.value))
  claim if succeeds {
    every key: (Text, Int) {
      if key == (class_id, seen.value.lesson) {
        db.teachings.row(key) is none
      } else {
        identical(db.teachings.row(key), (old db).teachings.row(key))
      }
    }
  }

  lesson = seen.value.lesson
  teaching = access.teaching(db, user, class_id, lesson, :mark) else return
  seen.check_unchanged(find(db, user, class_id, lesson) else panic("it has just been found"))
  db.teachings.remove((class_id, lesson))
  db.log(edit tx, class_id, :mark_taken_back(lesson, teaching.revision))
}
