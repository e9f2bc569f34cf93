// Who may do what. Queries and mutations get their rows from these functions, and don't test the
// user themselves. Every teacher may read everything, so for that it's enough to have a `User`.
import calls
import server/backend { User }
import ./roles
import ./state { Revision, State }

pub fn is_head(user: User) -> Bool { roles.with_rank(user.role) == :head }

pub fn revision(db: State, _user: User, lesson: Int, number: Int) -> Revision {
  if not db.revisions.has((lesson, 1)) { fail calls.not_found("There's no lesson {lesson}.") }
  db.revisions.get((lesson, number))
    else fail calls.not_found("Lesson {lesson} has no revision {number}.")
}

pub fn latest_revision(db: State, user: User, lesson: Int) -> Revision {
  revision(db, user, lesson, db.latest_number(lesson))
}
