// The classes, and who teaches each.
import calls { Edit, Seen }
import extra/text_order
import server/backend { Staff, Tx, User }
import ../share/history { Signature }
import ./access
import ./account
import ./state { State }

pub type ClassName = state.ClassName

// `is_mine` says whether the user teaches it, and so whether they may mark it.
pub data Class {
  key id: Text,
  name: ClassName,
  teacher_id: Text,
  teacher: Text,
  is_archived: Bool,
  is_mine: Bool,
  may_manage: Bool,
}

// The page decides by these fields whether to tell the user of a class's corrections.
pub spec fn is_faithful(db: State, user: User, shown: Class) -> Bool {
  db.classes.row(shown.id) is some(saved)
    and shown.name == saved.name
    and shown.is_archived == saved.is_archived
    and shown.is_mine == (saved.teacher_id == user.id)
}

pub fn find(db: State, user: User, id: Str) -> Class {
  claim succeeds == (db.classes.row(id) is not none)
  claim if succeeds { result.id == id and is_faithful(db, user, result) }

  saved = access.class(db, user, id, :read)
  Class {
    id,
    name: saved.name,
    teacher_id: saved.teacher_id,
    teacher: account.name_of(db, saved.teacher_id),
    is_archived: saved.is_archived,
    is_mine: access.class_refusal(user, saved, :mark) is none,
    may_manage: access.class_refusal(user, saved, :manage) is none,
  }
}

// Returns every class, archived or not, in order of name.
pub fn all(db: State, user: User) -> List<Class> {
  claim succeeds and every class in result { is_faithful(db, user, class) }
  claim succeeds and every id: Text {
    if db.classes.row(id) is not none {
      any class in result { class.id == id }
    }
  }

  var classes = db.classes.all().keys().map(id => find(db, user, id))
  text_order.sort_by(edit classes, class => class.name)
  classes
}

pub fn current(db: State, user: User) -> List<Class> {
  claim succeeds
    and every class in result { is_faithful(db, user, class) and not class.is_archived }
  claim succeeds and every id: Text {
    if db.classes.row(id)?.is_archived == false {
      any class in result { class.id == id }
    }
  }

  all(db, user).filter(class => not class.is_archived)
}

export query list(user: User, db: State) -> List<Class> { all(db, user) }

pub type Event = state.Event
pub data LogEntry { key id: Text, event: Event, made: Signature }

// Gives the newest entry first.
export query logbook(user: User, db: State, id: Text) -> List<LogEntry> {
  _ = access.class(db, user, id, :read)
  db.logbook.all().under(id).reversed().map(row => {
    state.LogEntry { event, made } = row.value()
    LogEntry { id: row.key().1, event: with_names(db, event), made: account.signature(db, made) }
  })
}

fn with_names(db: State, event: Event) -> Event {
  if event is :handed_over(id) { :handed_over(account.name_of(db, id)) } else { event }
}

// Adds a class that the user teaches, and returns its id.
export mutation add(user: User, edit db: State, edit tx: Tx, name: ClassName) -> Text {
  id = tx.new_id()
  db.classes.insert(id, state.Class { name, teacher_id: user.id })
  id
}

// Whether every class has the marks that it had, and is in the register or out of it as it was.
spec fn hides_nothing(before: State, after: State) -> Bool {
  identical(after.teachings, before.teachings) and every id: Text {
    after.classes.row(id)?.is_archived == before.classes.row(id)?.is_archived
  }
}

export mutation rename(user: User, edit db: State, id: Text, change: Edit<ClassName>) -> ClassName {
  claim hides_nothing(old db, db)

  class = access.class(db, user, id, :manage)
  name = change.over(class.name)
  db.classes.put(id, state.Class { ..class, name })
  name
}

export mutation set_archived(user: User, edit db: State, edit tx: Tx, id: Text, is_archived: Bool) {
  // What a class owes never stops it from being archived, and it goes on owing it.
  claim succeeds
    == ((old db).classes.row(id) is some(saved)
      and (saved.teacher_id == user.id or access.is_head(user)))
  claim if succeeds { db.classes.row(id)?.is_archived == is_archived }
  claim identical(db.teachings, (old db).teachings)

  class = access.class(db, user, id, :manage)
  if class.is_archived == is_archived { return }
  db.classes.put(id, state.Class { ..class, is_archived })
  db.log(edit tx, id, state.Event.of_archiving(is_archived))
}

// `seen` is the id of the teacher that the class had on the head's screen.
export mutation hand_over(
  head: Staff,
  edit db: State,
  edit tx: Tx,
  id: Text,
  seen: Seen<Text>,
  teacher_id: Text,
) {
  claim hides_nothing(old db, db)
  claim if succeeds { db.classes.row(id)?.teacher_id == teacher_id }

  class = access.class(db, User.of_staff(head), id, :manage)
  seen.check_unchanged(
    class.teacher_id,
    message: "This class has just been handed to someone else.",
  )
  can_sign_in =
    tx.members.get(teacher_id) is some(member) and not member.invited and not member.disabled
  if not can_sign_in { fail calls.invalid("Choose a teacher who can sign in.") }
  if teacher_id == class.teacher_id { fail calls.invalid("They already teach this class.") }
  db.classes.put(id, state.Class { ..class, teacher_id })
  db.log(edit tx, id, :handed_over(teacher_id))
}
