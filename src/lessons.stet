// The manual's lessons.
import server/backend { Tx, User }
import ../share/plans { Plan }
import ./access
import ./account { Signature }
import ./state { Revision, Stamp, State }

// A line of the manual's contents, which describes a lesson's newest revision.
pub data Listing { key number: Int, title: Text, aim: Text, revision: Int, revised: Signature }

export query contents(user: User, db: State) -> List<Listing> {
  db.lesson_numbers().map(number => listing(db, user, number))
}

fn listing(db: State, user: User, number: Int) -> Listing {
  latest = access.latest_revision(db, user, number)
  Listing {
    number,
    title: latest.plan.title,
    aim: latest.plan.aim,
    revision: db.latest_number(number),
    revised: account.signature(db, latest.saved),
  }
}

// Returns the new lesson's number.
export mutation add(_user: User, edit db: State, edit tx: Tx, plan: Plan) -> Int {
  number = db.lesson_numbers().size + 1
  first = Revision { plan, note: "First issue.", is_correction: false, saved: Stamp(tx) }
  db.revisions.insert((number, 1), first)
  number
}
