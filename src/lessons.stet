// The manual's lessons.
import server/backend { Tx, User }
import ../share/history { Lesson, Revision, Signature }
import ../share/plans { Plan }
import ./access
import ./account
import ./state { Stamp, State }

// A line of the manual's contents, which describes a lesson's newest revision.
pub data Listing { key number: Int, title: Text, aim: Text, revision: Int, revised: Signature }

export query contents(user: User, db: State) -> List<Listing> {
  db.lesson_numbers().map(number => listing(db, user, number))
}

fn listing(db: State, user: User, number: Int) -> Listing {
  latest = access.latest_revision(db, user, number)
  Listing {
    number,
    title: latest.plan.title,
    aim: latest.plan.aim,
    revision: db.latest_number(number),
    revised: account.signature(db, latest.saved),
  }
}

export query get(user: User, db: State, number: Int) -> Lesson {
  var revisions: List<Revision> = [revision(db, user, number, 1)]
  for later in 2..=db.latest_number(number) { revisions.push(revision(db, user, number, later)) }
  Lesson { number, revisions }
}

pub fn revision(db: State, user: User, lesson: Int, number: Int) -> Revision {
  row = access.revision(db, user, lesson, number)
  Revision {
    number,
    plan: row.plan,
    note: row.note,
    is_correction: row.is_correction,
    restored_from: row.restored_from,
    saved: account.signature(db, row.saved),
  }
}

// Returns the new lesson's number.
export mutation add(_user: User, edit db: State, edit tx: Tx, plan: Plan) -> Int {
  claim succeeds and db.revisions.row((result, 1))?.plan == plan

  number = db.lesson_numbers().size + 1
  db.revisions.insert((number, 1), state.Revision.first(plan, Stamp(tx)))
  number
}
