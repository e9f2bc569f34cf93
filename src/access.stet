// Who may do what. Queries and mutations get their rows from these functions, and don't test the
// user themselves. Every teacher may read everything, so for that it's enough to have a `User`.
import calls
import server/backend { User }
import ./roles
import ./state { Class, Revision, State, Teaching }

pub fn is_head(user: User) -> Bool { roles.with_rank(user.role) == :head }

pub fn revision(db: State, _user: User, lesson: Int, number: Int) -> Revision {
  claim if db.is_valid() { succeeds == (db.revisions.row((lesson, number)) is not none) }

  proof db.has_first_revision(lesson, number)
  if not db.revisions.has((lesson, 1)) { fail calls.not_found("There's no lesson {lesson}.") }
  db.revisions.get((lesson, number))
    else fail calls.not_found("Lesson {lesson} has no revision {number}.")
}

pub fn latest_revision(db: State, user: User, lesson: Int) -> Revision {
  revision(db, user, lesson, db.latest_number(lesson))
}

// Anyone may widen a correction. Only these may move its "wrong since" later, or withdraw the flag.
pub fn may_narrow(user: User, correction: Revision) -> Bool {
  correction.saved.user_id == user.id or is_head(user)
}

// `:mark` covers marking a class taught or caught up and taking either back, and `:manage` covers
// renaming and archiving it.
pub type ClassAction = read | mark | manage

// Returns the class if `user` may do `action` to it. Otherwise the page shows why they may not.
pub fn class(db: State, user: User, id: Str, action: ClassAction) -> Class {
  saved = db.classes.get(id) else fail calls.not_found("There's no such class.")
  if class_refusal(user, saved, action) is some(reason) { fail calls.forbidden(reason) }
  saved
}

// The same for a class's mark, which is none if it hasn't had the lesson.
pub fn teaching(
  db: State,
  user: User,
  class_id: Str,
  lesson: Int,
  action: ClassAction,
) -> Teaching? {
  _ = class(db, user, class_id, action)
  db.teachings.get((class_id, lesson))
}

// Returns why `user` may not do `action` to this class, or none if they may. Queries ask this too,
// so the page offers only what the server would allow.
pub fn class_refusal(user: User, saved: Class, action: ClassAction) -> Str? {
  claim if action is :mark { (result is none) == (saved.teacher_id == user.id) }

  class_rules(action, is_own: saved.teacher_id == user.id, by_head: is_head(user))
}

// The first row that matches wins.
table class_rules(action: ClassAction, is_own: Bool, by_head: Bool) -> Str? {
  :read            | _    | _    => none
  :mark or :manage | true | _    => none
  :manage          | _    | true => none
  :mark            | _    | _    => "Only this class's own teacher can mark it taught or caught up."
  :manage          | _    | _    => "Only this class's teacher or the head of department can change it."
}
