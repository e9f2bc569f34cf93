// What the server saves. Rows are held in memory, and each change is synced to a log on disk before
// the reply is sent. rules.stet has the rules that every change must pass, and coverage.stet works
// out what the classes owe.
part coverage
part rules
part rules/names, rules/invitations, rules/revisions, rules/reassessments
part rules/classes, rules/marks, rules/logbook
part valid

import time
import server/members
import server/saved_state
import server/store
import ../share/history { Assessment, is_any_wrong, narrows }
import ../share/plans { Plan }
import ./names { is_legible, read_alike }
import ./roles { Role }

// A form shows the message that follows each `where`.
pub type UserName = Text
  where not it.is_blank() and it.char_count() <= 100, "Enter a name of up to 100 characters."

pub type ClassName = Text
  where not it.is_blank() and it.char_count() <= 24, "Enter a name of up to 24 characters."

pub type Note = Text
  where not it.is_blank() and it.char_count() <= 500,
    "Say what changed and why, in up to 500 characters."

// Who did something, by their account's id, and when.
pub data Stamp { user_id: Text, at: Moment }

pub fn Stamp.new(tx: saved_state.Tx) -> Stamp { Stamp { user_id: tx.user_id, at: tx.now } }

// A revision holds the whole plan, so the wording before an edit is that of the revision before.
// `is_correction` and `wrong_since` are how its Assessment was saved when it was issued, so ask
// State.wrong_since how it stands now. `wrong_since` is 1 for an improvement, and for a correction
// from before it was asked.
pub data Revision {
  plan: Plan,
  note: Note,
  is_correction: Bool,
  wrong_since: Int = 1,
  restored_from: Int? = none,
  saved: Stamp,
}

pub fn Revision.new(
  take plan: Plan,
  take note: Note,
  assessment: Assessment,
  take saved: Stamp,
) -> Revision {
  match assessment {
    none => Revision { plan, note, is_correction: false, saved }
    some(wrong_since) => Revision { plan, note, is_correction: true, wrong_since, saved }
  }
}

pub fn Revision.first(plan: Plan, saved: Stamp) -> Revision {
  Revision(plan, "First issue.", none, saved)
}

pub fn Revision.issued_wrong_since(self) -> Assessment {
  if @is_correction { @wrong_since } else { none }
}

// Second thoughts about a revision. `was` and `now` are its Assessment before and after.
pub data Reassessment { was: Int?, now: Int?, reason: Note, made: Stamp }

pub data Class { name: ClassName, teacher_id: Text, is_archived: Bool = false }

// A class has had a lesson. `revision` is the pin, which is the one that it received. `catch_ups`
// has the corrections that have been gone over, by their revisions' numbers. The class has learned
// their wording, even if they no longer cover it.
pub data Teaching {
  revision: Int,
  taught_on: time.Date,
  marked: Stamp,
  catch_ups: Map<Int, Stamp> = Map(),
}

pub type Event =
  | taught(lesson: Int, revision: Int, day: time.Date)
  | mark_taken_back(lesson: Int, revision: Int)
  | went_over(lesson: Int, correction: Int)
  | catch_up_taken_back(lesson: Int, correction: Int)
  | handed_over(teacher: Text)  // It's saved with their id, and sent to the page with their name.
  | archived
  | returned_to_register
  | let_off(lesson: Int, correction: Int)

pub fn Event.of_archiving(is_archived: Bool) -> Event {
  if is_archived { :archived } else { :returned_to_register }
}

pub data LogEntry { event: Event, made: Stamp }

// Every teacher may read all of these rows, so none is private.
pub type State {
  // By user id. Show these to others, and not email addresses.
  pub names: store.Table<Text, UserName> = store.Table(),

  // The keys are a user's id and a name that they've given up since joining, which stays theirs.
  pub former_names: store.Table<(Text, Text), ()> = store.Table(),

  // Who last sent each account its invitation, by user id. It wasn't recorded for the oldest.
  pub inviters: store.Table<Text, Text> = store.Table(),

  // By the lesson's number and then the revision's. A lesson is nothing but its revisions.
  pub revisions: store.Table<(Int, Int), Revision> = store.Table(),

  // By the same key as the revision. The oldest comes first.
  pub reassessments: store.Table<(Int, Int), List<Reassessment>> = store.Table(),
  pub classes: store.Table<Text, Class> = store.Table(),  // by id

  // By the class's id and then the lesson's number.
  pub teachings: store.Table<(Text, Int), Teaching> = store.Table(),

  // By the class's id and then the entry's, which puts each class's entries in order of time.
  pub logbook: store.Table<(Text, Text), LogEntry> = store.Table(),
}

pub State is store.Tables

pub const database = saved_state.Database<State>.new()

// Users sign in with an email address that they've shown is theirs. Their session is in a cookie.
pub const store_options: saved_state.Options = saved_state.Options {
  members: members.Options {
    token_transport: :cookie,
    names: :confirmed_emails,
    top_role: Role.head.rank(),  // So that a head who leaves can be disabled by another.
  },
}

pub fn State.is_blank(self) -> Bool { @revisions.size() == 0 and @classes.size() == 0 }

pub fn State.lesson_numbers(self) -> List<Int> {
  claim every lesson: Int {
    result.has(lesson) == (@revisions.row((lesson, 1)) is not none)
  }

  @revisions.all().keys().filter(key => key.1 == 1).map(key => key.0)
}

// Revisions are numbered from 1 with no gaps, so the newest one's number is their count.
pub fn State.latest_number(self, lesson: Int) -> Size {
  claim if @is_valid() {
    every number: Int {
      (@revisions.row((lesson, number)) is not none) == (1 <= number <= result)
    }
  }

  keys = @revisions.keys_in(:under(lesson))
  prove every number: Int {
    (@revisions.row((lesson, number)) is not none) == keys.has((lesson, number))
  }

  proof if @is_valid() {
    counts_from_one(keys, lesson)
    prove every number in 1..=keys.size { keys[number - 1] == (lesson, number) }
  }

  keys.size
}

pub fn State.reassessments_of(self, lesson: Int, number: Int) -> List<Reassessment> {
  @reassessments.get((lesson, number)) else []
}

// Returns how the revision stands now, after any reassessments.
pub fn State.wrong_since(self, lesson: Int, number: Int) -> Assessment {
  claim result == @assessment(lesson, number)

  issued = try @revisions.read((lesson, number), it => it.issued_wrong_since())
  @reassessments.read((lesson, number), entries => {
    if entries.last() is some(latest) { latest.now } else { issued }
  }) else issued
}

pub fn State.log(edit self, edit tx: saved_state.Tx, class_id: Str, take event: Event) {
  @logbook.insert((class_id, tx.new_id()), LogEntry { event, made: Stamp(tx) })
}

pub fn State.log_for_each(edit self, edit tx: saved_state.Tx, class_ids: [Text], event: Event) {
  claim every class_id in class_ids { @has_gained(old self, class_id, event) }
  claim every key: (Text, Text) {
    identical(@logbook.row(key), (old self).logbook.row(key))
      or ((old self).logbook.row(key) is none
        and class_ids.has(key.0)
        and @logbook.row(key) == LogEntry { event, made: Stamp(tx) })
  }

  spec var entry_ids: List<Text> = []
  for done, class_id in class_ids {
    invariant entry_ids.size == done and every i in 0..done {
      (old self).logbook.row((class_ids[i], entry_ids[i])) is none
        and @logbook.row((class_ids[i], entry_ids[i]))?.event == event
    }

    entry_id = tx.new_id()
    spec entry_ids = entry_ids + [entry_id]
    @logbook.insert((class_id, entry_id), LogEntry { event, made: Stamp(tx) })
  }
}
