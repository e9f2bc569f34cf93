// The manual's lessons.
import server/backend { Tx, User }
import ../share/history { Lesson, Reassessment, Revision, Signature }
import ../share/plans { Plan }
import ./access
import ./account
import ./state { Stamp, State }

// A line of the manual's contents, which describes a lesson's newest revision.
pub data Listing { key number: Int, title: Text, aim: Text, revision: Int, revised: Signature }

export query contents(user: User, db: State) -> List<Listing> {
  db.lesson_numbers().map(number => listing(db, user, number))
}

fn listing(db: State, user: User, number: Int) -> Listing {
  latest = access.latest_revision(db, user, number)
  Listing {
    number,
    title: latest.plan.title,
    aim: latest.plan.aim,
    revision: db.latest_number(number),
    revised: account.signature(db, latest.saved),
  }
}

export query get(user: User, db: State, number: Int) -> Lesson {
  claim if db.is_valid() { succeeds == (db.revisions.row((number, 1)) is not none) }

  // The history has every revision, in order, just as it was saved.
  claim if succeeds and db.is_valid() {
    every later: Int {
      later <= result.revisions.size or db.revisions.row((number, later)) is none
    }
  }

  claim if succeeds {
    every i, shown in result.revisions { shown.number == i + 1 and is_faithful(db, number, shown) }
  }

  var revisions: List<Revision> = [revision(db, user, number, 1)]
  for later in 2..=db.latest_number(number) { revisions.push(revision(db, user, number, later)) }
  Lesson { number, revisions }
}

spec fn is_faithful(db: State, lesson: Int, shown: Revision) -> Bool {
  db.revisions.row((lesson, shown.number)) is some(row)
    and shown.plan == row.plan
    and shown.note == row.note
    and shown.wrong_since == db.assessment(lesson, shown.number)
    and shown.restored_from == row.restored_from
    and shown.saved.at == row.saved.at
    and shown.saved.name == (db.names.row(row.saved.user_id) else "")
    and shown.reassessments.size == db.reassessments_of(lesson, shown.number).size
    and every i, saved in db.reassessments_of(lesson, shown.number) {
      shown.reassessments[i] == Reassessment {
        was: saved.was,
        now: saved.now,
        reason: saved.reason,
        made: Signature { name: db.names.row(saved.made.user_id) else "", at: saved.made.at },
      }
    }
}

pub fn revision(db: State, user: User, lesson: Int, number: Int) -> Revision {
  claim if db.is_valid() { succeeds == (db.revisions.row((lesson, number)) is not none) }
  claim if succeeds { result.number == number and is_faithful(db, lesson, result) }

  row = access.revision(db, user, lesson, number)
  Revision {
    number,
    plan: row.plan,
    note: row.note,
    wrong_since: db.wrong_since(lesson, number),
    restored_from: row.restored_from,
    saved: account.signature(db, row.saved),
    reassessments: db.reassessments_of(lesson, number).map(it => Reassessment {
      was: it.was,
      now: it.now,
      reason: it.reason,
      made: account.signature(db, it.made),
    }),
    may_narrow: access.may_narrow(user, row),
  }
}

// Returns the new lesson's number.
export mutation add(_user: User, edit db: State, edit tx: Tx, plan: Plan) -> Int {
  claim succeeds and db.revisions.row((result, 1))?.plan == plan

  number = db.lesson_numbers().size + 1
  db.revisions.insert((number, 1), state.Revision.first(plan, Stamp(tx)))
  number
}
