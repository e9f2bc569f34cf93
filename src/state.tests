// These tests break each rule in rules.stet on purpose. The mutations never do, so nothing else
// would notice if a rule were weakened or removed.
import ./lessons { plan_of }

fn stamp(user_id: Str) -> Stamp { Stamp { user_id, at: Moment.epoch() } }

fn revision_by(user_id: Str, step: Str = "Saw.") -> Revision {
  Revision { plan: plan_of([step]), note: "Why.", is_correction: false, saved: stamp(user_id) }
}

fn entry_by(user_id: Str) -> LogEntry {
  LogEntry { event: :handed_over("ann"), made: stamp(user_id) }
}

fn teaching_by(user_id: Str, revision: Int) -> Teaching {
  Teaching { revision, taught_on: time.date(Moment.epoch()), marked: stamp(user_id) }
}

// Lesson 1 has three revisions, and the second is a correction. Ann has taught the first to 7A, and
// nothing to 7B.
fn starting_state() -> State {
  var db = State {}
  db.names.put("ann", "Ann Ash")
  db.names.put("bo", "Bo Birch")
  db.revisions.put((1, 1), revision_by("ann", "First."))
  db.revisions.put((1, 2), Revision { ..revision_by("bo", "Second."), is_correction: true })
  db.revisions.put((1, 3), revision_by("bo", "Third."))
  db.classes.put("7a", Class { name: "7A", teacher_id: "ann" })
  db.classes.put("7b", Class { name: "7B", teacher_id: "ann" })
  db.teachings.put(("7a", 1), teaching_by("ann", 1))
  db.logbook.put(("7a", "1"), entry_by("ann"))
  db
}

// Returns the name of the rule that stops `user_id` from making this edit, or "" if none does.
fn broken_by(
  user_id: Str,
  role: Role = :teacher,
  before: State = starting_state(),
  make_edit: fn(edit State),
) -> Text {
  var after = copy before, tx = saved_state.fake_tx(user_id, Moment.epoch(), role.rank())
  make_edit(edit after)
  saved_state.run_rules(before, after, edit tx)
  if tx.broken_rule is some(rule) { "{rule.text()}" } else { "" }
}

test "only the head can set someone else's name" {
  expect broken_by("ann", db => db.names.put("ann", "Ann")) == ""
  expect broken_by("bo", db => db.names.put("ann", "Ann")).contains("someone else's name")
  expect broken_by("bo", :head, db => db.names.put("ann", "Ann")) == ""
}

test "nobody is given a name that reads like a colleague's" {
  rule = "nobody is given a name that reads like a colleague's"
  expect broken_by("bo", db => db.names.put("bo", "BO BIRCH")) == ""
  expect broken_by("bo", db => db.names.put("bo", "ann  ash")) == rule
  expect broken_by("bo", :head, db => db.names.put("new", "Ann Ash")) == rule
}

test "two people who already share a name can go on working, and either can change it" {
  var before = starting_state()
  before.names.put("bo", "Ann Ash")
  expect broken_by("bo", :teacher, before, db => db.revisions.put((1, 4), revision_by("bo"))) == ""
  expect broken_by("bo", :teacher, before, db => db.names.put("bo", "Bo")) == ""
}

test "a past revision is never changed or removed, even by its author or the head" {
  role = each(Role.teacher, Role.head)
  rule = "a past revision is never changed or removed"
  expect broken_by("bo", role, db => db.revisions.put((1, 3), revision_by("bo"))) == rule
  expect broken_by("bo", role, db => db.revisions.remove((1, 3))) == rule
}

test "a revision records who saved it and when" {
  rule = "a revision records who saved it and when"
  misdated = Revision {
    ..revision_by("bo"),
    saved: Stamp { user_id: "bo", at: Moment.epoch() + 1h },
  }

  expect broken_by("bo", db => db.revisions.put((1, 4), revision_by("bo"))) == ""
  expect broken_by("bo", db => db.revisions.put((1, 4), revision_by("ann"))) == rule
  expect broken_by("bo", db => db.revisions.put((1, 4), misdated)) == rule
}

test "revisions are numbered from 1 with no gaps" {
  key = each((1, 5), (1, 0), (2, 2))
  expect broken_by("bo", db => db.revisions.put(key, revision_by("bo"))).contains("no gaps")
}

test "a restored revision has exactly the old wording" {
  restored = Revision { ..revision_by("bo", "First."), restored_from: 1 }
  expect broken_by("bo", db => db.revisions.put((1, 4), restored)) == ""
  mislabeled = Revision { ..restored, restored_from: each(2, 9) }
  expect broken_by("bo", db => db.revisions.put((1, 4), mislabeled)).contains("the old wording")
}

test "only the head can change a colleague's class, or hand one over" {
  (renamed, handed) =
    (Class { name: "7Z", teacher_id: "ann" }, Class { name: "7A", teacher_id: "bo" })
  expect broken_by("ann", db => db.classes.put("7a", renamed)) == ""
  expect broken_by("bo", db => db.classes.put("7a", renamed)).contains("a colleague's class")
  expect broken_by(each("ann", "bo"), db => db.classes.put("7a", handed)).contains("hand one over")
  expect broken_by("bo", :head, db => db.classes.put("7a", handed)) == ""
}

test "a logbook's entries are signed, and never change" {
  rule = "a logbook's entries are signed, and never change"
  expect broken_by("ann", db => db.logbook.put(("7a", "2"), entry_by("ann"))) == ""
  expect broken_by("bo", db => db.logbook.put(("7a", "2"), entry_by("ann"))) == rule
  expect broken_by("ann", :head, db => db.logbook.remove(("7a", "1"))) == rule
}

// Sets or removes a class's mark for lesson 1, with an entry in its logbook.
fn broken_by_mark(user_id: Str, class_id: Str, teaching: Teaching?, role: Role = :teacher) -> Text {
  broken_by(user_id, role, db => {
    db.teachings.remove((class_id, 1))
    if teaching is some(row) { db.teachings.put((class_id, 1), row) }
    db.logbook.put((class_id, "2"), entry_by(user_id))
  })
}

test "only a class's own teacher can mark it" {
  (rule, role) = ("only a class's own teacher can mark it", each(Role.teacher, Role.head))
  expect broken_by_mark("ann", "7b", teaching_by("ann", 2)) == ""
  expect broken_by_mark("ann", "7a", none) == ""
  expect broken_by_mark("bo", "7b", teaching_by("bo", 2), role) == rule
  expect broken_by_mark("bo", "7a", none, role) == rule
}

test "a mark is signed, pins a real revision and never moves" {
  rule = "a mark is signed, pins a real revision and never moves"
  expect broken_by_mark("ann", "7b", teaching_by("bo", 1)) == rule
  expect broken_by_mark("ann", "7b", teaching_by("ann", 4)) == rule
  expect broken_by_mark("ann", "7a", teaching_by("ann", 3)) == rule
}

test "each change to a mark goes in the class's logbook" {
  expect broken_by("ann", db => db.teachings.remove(("7a", 1))).contains("class's logbook")
}

fn caught_up(correction: Int, user_id: Str) -> Teaching {
  var teaching = teaching_by("ann", 1)
  teaching.catch_ups[correction] = stamp(user_id)
  teaching
}

test "a catch-up is signed, and is for a later correction" {
  rule = "a catch-up is signed, and is for a later correction"
  expect broken_by_mark("ann", "7a", caught_up(2, "ann")) == ""
  expect broken_by_mark("ann", "7a", caught_up(2, "bo")) == rule
  expect broken_by_mark("ann", "7a", caught_up(each(1, 3, 4), "ann")) == rule
  expect broken_by_mark("bo", "7a", caught_up(2, "bo"), :head).contains("own teacher")
}

test "only the head can write a history, into an empty register, and in no colleague's name" {
  var blank = State {}
  blank.names.put("ann", "Ann")
  rule = "a revision records who saved it and when"
  expect broken_by("bo", :head, blank, db => db.revisions.put((2, 1), revision_by("new"))) == ""
  expect broken_by("bo", :head, blank, db => db.revisions.put((2, 1), revision_by("ann"))) == rule
  expect broken_by("bo", :teacher, blank, db => db.revisions.put((2, 1), revision_by("new")))
    == rule
  expect broken_by("bo", :head, db => db.revisions.put((2, 1), revision_by("new"))) == rule
}
