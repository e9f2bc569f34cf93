// These tests break each rule in rules/ on purpose. The mutations never do, so nothing else
// would notice if a rule were weakened or removed.
import server/password_reset
import server/scenarios
import ./lessons { plan_of }

fn stamp(user_id: Str) -> Stamp { Stamp { user_id, at: Moment.epoch() } }

fn revision_by(user_id: Str, step: Str = "Saw.") -> Revision {
  Revision { plan: plan_of([step]), note: "Why.", is_correction: false, saved: stamp(user_id) }
}

fn entry_by(user_id: Str, event: Event = taught(1)) -> LogEntry {
  LogEntry { event, made: stamp(user_id) }
}

fn taught(revision: Int) -> Event { :taught(1, revision, time.date(Moment.epoch())) }

fn teaching_by(user_id: Str, revision: Int) -> Teaching {
  Teaching { revision, taught_on: time.date(Moment.epoch()), marked: stamp(user_id) }
}

// Lesson 1 has three revisions, and the second is a correction. Ann has taught the first to 7A, and
// nothing to 7B.
fn starting_state() -> State {
  var db = State {}
  db.names.put("ann", "Ann Ash")
  db.names.put("bo", "Bo Birch")
  db.revisions.put((1, 1), revision_by("ann", "First."))
  db.revisions.put((1, 2), Revision { ..revision_by("bo", "Second."), is_correction: true })
  db.revisions.put((1, 3), revision_by("bo", "Third."))
  db.classes.put("7a", Class { name: "7A", teacher_id: "ann" })
  db.classes.put("7b", Class { name: "7B", teacher_id: "ann" })
  db.teachings.put(("7a", 1), teaching_by("ann", 1))
  db.logbook.put(("7a", "1"), entry_by("ann"))
  db
}

// Returns the name of the rule that stops `user_id` from making this edit, or "" if none does.
fn broken_by(
  user_id: Str,
  role: Role = :teacher,
  before: State = starting_state(),
  make_edit: fn(edit State),
) -> Text {
  var after = copy before, tx = saved_state.fake_tx(user_id, Moment.epoch(), role.rank())
  make_edit(edit after)
  saved_state.run_rules(before, after, edit tx)
  if tx.broken_rule is some(rule) { "{rule.text()}" } else { "" }
}

// Changes a name, and remembers the old one.
fn rename(edit db: State, user_id: Str, name: UserName) {
  if db.names.get(user_id) is some(was) { db.former_names.put((user_id, was), ()) }
  db.names.put(user_id, name)
}

test "only the head can set someone else's name" {
  expect broken_by("ann", db => rename(edit db, "ann", "Ann")) == ""
  expect broken_by("bo", db => rename(edit db, "ann", "Ann")).contains("someone else's name")
  expect broken_by("bo", :head, db => rename(edit db, "ann", "Ann")) == ""
}

test "once someone has joined, only they can change their name, and nobody can remove it"
    with scenarios {
  var before = State {}, tx = saved_state.fake_tx("head", Moment.epoch(), Role.head.rank())
  password = with saved_state.Store = database.open(store_options) {
    members.hash_password("a-password", database)
  }

  id = members.add_account(edit tx, "ann@example.com", password, database).id
  before.names.put(id, "Ann")
  (is_by_ann, is_removed) = (each(true, false), each(true, false))
  if is_by_ann { saved_state.act_as(edit tx, id) }

  var after = copy before
  if is_removed { after.names.remove(id) } else { rename(edit after, id, "Annie") }
  saved_state.run_rules(before, after, edit tx)
  expect (tx.broken_rule is none) == (is_by_ann and not is_removed)
}

test "nobody is given a name that reads like a colleague's" {
  rule = "nobody is given a name that reads like a colleague's"
  expect broken_by("bo", db => rename(edit db, "bo", "BO BIRCH")) == ""
  expect broken_by("bo", db => rename(edit db, "bo", "ann  ash")) == rule
  expect broken_by("bo", :head, db => db.names.put("new", "Ann Ash")) == rule
}

test "a name that's given up is remembered, for its owner and for good" {
  rule = "a former name is one that they had after joining, and is never forgotten"
  expect broken_by("bo", db => db.names.put("bo", "Bo")).contains("is remembered")
  unreal = each(("bo", "Cy Cedar"), ("bo", "Ann Ash"), ("nobody", "Cy Cedar"))
  expect broken_by("bo", db => db.former_names.put(unreal, ())) == rule

  var before = starting_state()
  before.former_names.put(("bo", "Bo Beech"), ())
  expect broken_by("bo", :head, before, db => db.former_names.remove(("bo", "Bo Beech"))) == rule
}

test "a name that only an invitation had isn't remembered" with scenarios {
  var before = State {}, tx = saved_state.fake_tx("head", Moment.epoch(), Role.head.rank())
  id = password_reset.invite(edit tx, "cy@example.com", members.allowed_by_app(), database).id
  before.names.put(id, "Sy")
  var after = copy before
  is_remembered = each(true, false)
  if is_remembered { rename(edit after, id, "Cy") } else { after.names.put(id, "Cy") }
  saved_state.run_rules(before, after, edit tx)
  expect (tx.broken_rule is not none) == is_remembered
}

test "an invitation can't be put in a colleague's name" {
  expect broken_by("bo", :head, db => db.inviters.put("cy", "bo")) == ""
  expect broken_by("bo", :head, db => db.inviters.put("cy", "ann")).contains("who sent it")
}

test "no change leaves an unused invitation whose sender is disabled or demoted" with scenarios {
  var before = State {}, tx = saved_state.fake_tx("head", Moment.epoch(), Role.head.rank())
  password = with saved_state.Store = database.open(store_options) {
    members.hash_password("a-password", database)
  }

  (may, is_demoted, is_disabled) = (members.allowed_by_app(), each(true, false), each(true, false))
  sender = members.add_account(edit tx, "ann@example.com", password, database).id
  if not is_demoted {
    members.set_role(edit tx, sender, Role.head.rank(), may, database)
  }

  if is_disabled { members.disable(edit tx, sender, may, database) }
  before.inviters.put(password_reset.invite(edit tx, "cy@example.com", may, database).id, sender)
  saved_state.run_rules(before, before, edit tx)
  expect (tx.broken_rule is not none) == (is_demoted or is_disabled)
}

test "nobody is given a name that reads like one that a colleague has had" {
  rule = "nobody is given a name that reads like one that a colleague has had"
  var before = starting_state()
  rename(edit before, "ann", "Ann Alder")
  expect broken_by("ann", :teacher, before, db => rename(edit db, "ann", "Ann Ash")) == ""
  expect broken_by("bo", :teacher, before, db => rename(edit db, "bo", "ann  ash")) == rule
  expect broken_by("bo", :head, before, db => db.names.put("new", "Ann Ash")) == rule
  expect rule == broken_by("bo", :head, db => {
    rename(edit db, "bo", "Bo Beech")
    db.names.put("new", "Bo Birch")
  })
}

test "nobody is given a name with unseen characters, but one who has it can go on working" {
  rule = "nobody is given a name with unseen characters"
  name: UserName = "\u{202e}hsA nnA"
  expect broken_by("bo", db => rename(edit db, "bo", name)) == rule
  expect broken_by("bo", :head, db => db.names.put("new", name)) == rule

  var before = starting_state()
  before.names.put("bo", name)
  expect broken_by("bo", :teacher, before, db => db.revisions.put((1, 4), revision_by("bo"))) == ""
}

test "two people who already share a name can go on working, and either can change it" {
  var before = starting_state()
  before.names.put("bo", "Ann Ash")
  expect broken_by("bo", :teacher, before, db => db.revisions.put((1, 4), revision_by("bo"))) == ""
  expect broken_by("bo", :teacher, before, db => rename(edit db, "bo", "Bo")) == ""
}

test "a past revision is never changed or removed, even by its author or the head" {
  role = each(Role.teacher, Role.head)
  rule = "a past revision is never changed or removed"
  expect broken_by("bo", role, db => db.revisions.put((1, 3), revision_by("bo"))) == rule
  expect broken_by("bo", role, db => db.revisions.remove((1, 3))) == rule
}

test "a revision records who saved it and when" {
  rule = "a revision records who saved it and when"
  misdated = Revision {
    ..revision_by("bo"),
    saved: Stamp { user_id: "bo", at: Moment.epoch() + 1h },
  }

  expect broken_by("bo", db => db.revisions.put((1, 4), revision_by("bo"))) == ""
  expect broken_by("bo", db => db.revisions.put((1, 4), revision_by("ann"))) == rule
  expect broken_by("bo", db => db.revisions.put((1, 4), misdated)) == rule
}

test "revisions are numbered from 1 with no gaps" {
  key = each((1, 5), (1, 0), (2, 2))
  expect broken_by("bo", db => db.revisions.put(key, revision_by("bo"))).contains("no gaps")
}

test "a first revision is never a correction" {
  first = Revision { ..revision_by("bo"), is_correction: true }
  expect broken_by("bo", db => db.revisions.put((2, 1), first)).contains("never a correction")
}

test "a correction is wrong since an earlier revision" {
  (since, is_earlier) = each((0, false), (1, true), (3, true), (4, false))
  added = Revision { ..revision_by("bo"), is_correction: true, wrong_since: since }
  expect broken_by("bo", db => db.revisions.put((1, 4), added))
    == if is_earlier { "" } else { "a correction is wrong since an earlier revision" }
}

test "even the sample can't mark a class that doesn't exist" {
  expect "a mark's class and revision exist" == broken_by("bo", :head, State {}, db => {
    db.revisions.put((1, 1), revision_by("bo"))
    set_mark(edit db, "7a", teaching_by("bo", 1), [entry_by("bo")])
  })
}

test "a restored revision has exactly the old wording" {
  restored = Revision { ..revision_by("bo", "First."), restored_from: 1 }
  expect broken_by("bo", db => db.revisions.put((1, 4), restored)) == ""
  mislabeled = Revision { ..restored, restored_from: each(2, 9) }
  expect broken_by("bo", db => db.revisions.put((1, 4), mislabeled)).contains("the old wording")
}

fn reassessment_by(user_id: Str, was: Int?, now: Int?) -> Reassessment {
  Reassessment { was, now, reason: "Why.", made: stamp(user_id) }
}

// Saves these as all the reassessments of that revision of lesson 1, and logs that it let off the
// classes in `let_off`.
fn broken_by_reassessing(
  user_id: Str,
  number: Int,
  entries: List<Reassessment>,
  let_off: [Str] = [],
  role: Role = :teacher,
  before: State = starting_state(),
) -> Text {
  broken_by(user_id, role, before, db => {
    db.reassessments.put((1, number), entries)
    for id in let_off {
      db.logbook.put((id, "new"), entry_by(user_id, :let_off(1, number)))
    }
  })
}

test "a reassessment is never changed or removed, even by the head" {
  rule = "reassessments are added one at a time, and never changed or removed"
  (first, second) = (reassessment_by("bo", none, 2), reassessment_by("bo", 2, 1))
  var before = starting_state()
  before.reassessments.put((1, 3), [first])
  expect broken_by_reassessing("bo", 3, [first, second], role: :head, before: before) == ""
  reworded = Reassessment { ..first, reason: "Other." }
  wrong: List<List<Reassessment>> = [[], [second], [reworded, second], [first, second, second]]
  for entries in wrong {
    expect broken_by_reassessing("bo", 3, entries, role: :head, before: before) == rule
  }

  expect broken_by("bo", :head, before, db => db.reassessments.remove((1, 3))) == rule
}

test "a reassessment is signed, and records a change to a possible assessment" {
  expect broken_by_reassessing("ann", 3, [reassessment_by("ann", none, 2)]) == ""
  entry = each(
    reassessment_by("bo", none, 2),
    reassessment_by("ann", 2, 1),
    reassessment_by("ann", none, none),
    reassessment_by("ann", none, 0),
    reassessment_by("ann", none, 3),
  )
  expect broken_by_reassessing("ann", 3, [entry]).contains("records a change")
}

test "only a revision after the first is reassessed" {
  expect broken_by_reassessing("ann", 1, [reassessment_by("ann", none, 1)]) != ""
  expect broken_by_reassessing("ann", 4, [reassessment_by("ann", none, 1)])
    == "only a revision after the first is reassessed"
}

test "only its author or the head can narrow a correction or withdraw it" {
  var before = starting_state()
  before.reassessments.put((1, 3), [reassessment_by("ann", none, 1)])
  now: Int? = each(some(2), none)
  (user_id, role, may) =
    each(("ann", Role.teacher, false), ("bo", Role.teacher, true), ("ann", Role.head, true))
  entries: List<Reassessment> = [reassessment_by("ann", none, 1), reassessment_by(user_id, 1, now)]
  expect broken_by_reassessing(user_id, 3, entries, ["7a"], role, before)
    == if may {
      ""
    } else {
      "only its author or the head can narrow a correction or withdraw it"
    }
}

test "the logbook names each class that's let off a correction that it owed, and no other" {
  withdrawn: List<Reassessment> = [reassessment_by("bo", 1, none)]
  expect broken_by_reassessing("bo", 2, withdrawn, ["7a"]) == ""
  expect broken_by_reassessing("bo", 2, withdrawn).contains("being let off")
  expect broken_by_reassessing("bo", 2, withdrawn, ["7a", "7b"]).contains("only what happened")
  expect broken_by("bo", db => db.logbook.put(("7a", "2"), entry_by("bo", :let_off(1, 2))))
    .contains("only what happened")

  var before = starting_state()
  before.teachings.put(("7a", 1), caught_up(2, "ann"))
  expect broken_by_reassessing("bo", 2, withdrawn, before: before) == ""
  expect broken_by_reassessing("bo", 2, withdrawn, ["7a"], before: before)
    .contains("only what happened")
}

test "a class that owes a correction through a catch-up is let off like any other" {
  var before = starting_state()
  before.teachings.put(("7a", 1), caught_up(2, "ann"))
  before.revisions.put((1, 4), Revision { ..revision_by("bo"), is_correction: true })
  to_two: List<Reassessment> = [reassessment_by("bo", 1, 2)]
  expect broken_by_reassessing("bo", 4, to_two, before: before) == ""
  expect broken_by_reassessing("bo", 4, to_two, ["7a"], before: before)
    .contains("only what happened")

  before.reassessments.put((1, 4), to_two)
  to_three = to_two + [reassessment_by("bo", 2, 3)]
  expect broken_by_reassessing("bo", 4, to_three, ["7a"], before: before) == ""
  expect broken_by_reassessing("bo", 4, to_three, before: before).contains("being let off")
}

fn hand_to_bo(edit db: State, entry: LogEntry) {
  db.classes.put("7a", Class { name: "7A", teacher_id: "bo" })
  db.logbook.put(("7a", "2"), entry)
}

test "only the head can change a colleague's class, or hand one over" {
  (renamed, caller) = (Class { name: "7Z", teacher_id: "ann" }, each("ann", "bo"))
  entry = entry_by(caller, :handed_over("bo"))
  expect broken_by("ann", db => db.classes.put("7a", renamed)) == ""
  expect broken_by("bo", db => db.classes.put("7a", renamed)).contains("a colleague's class")
  expect broken_by(caller, db => hand_to_bo(edit db, entry)).contains("hand one over")
  expect broken_by(caller, :head, db => hand_to_bo(edit db, entry)) == ""
}

test "a class is never removed, even by its teacher or the head" {
  (role, id) = (each(Role.teacher, Role.head), each("7a", "7b"))
  expect broken_by("ann", role, db => db.classes.remove(id)) == "a class is never removed"
}

test "a hand-over goes in that class's logbook, with the new teacher" {
  (rule, handed) =
    ("a hand-over goes in the class's logbook", Class { name: "7B", teacher_id: "bo" })
  expect broken_by("bo", :head, db => db.classes.put("7b", handed)) == rule
  expect broken_by("bo", :head, db => hand_to_bo(edit db, entry_by("bo", :handed_over("cy"))))
    == rule
  expect rule == broken_by("bo", :head, db => {
    db.classes.put("7b", handed)
    hand_to_bo(edit db, entry_by("bo", :handed_over("bo")))
  })
}

// Has Ann set whether 7B is archived, and add these entries to the logbook of `logged_in`.
fn broken_by_archiving(was: Bool, now: Bool, entries: [LogEntry], logged_in: Str = "7b") -> Text {
  var before = starting_state()
  before.classes.put("7b", Class { name: "7B", teacher_id: "ann", is_archived: was })
  broken_by("ann", :teacher, before, db => {
    db.classes.put("7b", Class { name: "7B", teacher_id: "ann", is_archived: now })
    for i, entry in entries { db.logbook.put((logged_in, "new {i}"), entry) }
  })
}

test "a class leaves the register, or returns, only if its logbook says who did that" {
  rule = "leaving the register or returning to it goes in the class's logbook"
  (now, truth, untruth) = each(
    (true, Event.archived, Event.returned_to_register),
    (false, Event.returned_to_register, Event.archived),
  )
  (entry, false_entry) = (entry_by("ann", truth), entry_by("ann", untruth))
  expect broken_by_archiving(not now, now, [entry]) == ""
  expect broken_by_archiving(not now, now, []) == rule
  expect broken_by_archiving(not now, now, [false_entry]) == rule
  expect broken_by_archiving(not now, now, [entry], logged_in: "7a") == rule
  expect broken_by_archiving(not now, now, [entry_by("bo", truth)]).contains("are signed")
  expect broken_by_archiving(not now, now, [entry, false_entry]).contains("only what happened")
  expect broken_by_archiving(now, now, [each(entry, false_entry)]).contains("only what happened")
}

// Sets or removes a class's mark for lesson 1, and adds these entries to its logbook.
fn set_mark(edit db: State, class_id: Str, teaching: Teaching?, entries: [LogEntry]) {
  db.teachings.remove((class_id, 1))
  if teaching is some(row) { db.teachings.put((class_id, 1), row) }
  for i, entry in entries { db.logbook.put((class_id, "new {i}"), entry) }
}

test "a logbook's entries are signed, and never change" {
  (rule, mark) = ("a logbook's entries are signed, and never change", teaching_by("ann", 1))
  expect broken_by("ann", db => set_mark(edit db, "7b", mark, [entry_by("ann")])) == ""
  expect broken_by("ann", db => set_mark(edit db, "7b", mark, [entry_by("bo")])) == rule
  expect broken_by("bo", db => db.logbook.put(("7a", "2"), entry_by("ann"))) == rule
  expect broken_by("ann", db => db.logbook.put(("7a", "1"), entry_by("ann", taught(2)))) == rule
  expect broken_by("ann", :head, db => db.logbook.remove(("7a", "1"))) == rule
}

// Sets or removes a mark, with an entry that says so.
fn broken_by_mark(user_id: Str, class_id: Str, teaching: Teaching?, role: Role = :teacher) -> Text {
  event: Event = match teaching {
    none => :mark_taken_back(1, 1)
    some(row) => if row.catch_ups.keys().first() is some(number) {
      :went_over(1, number)
    } else {
      taught(row.revision)
    }
  }

  broken_by(user_id, role, db => set_mark(edit db, class_id, teaching, [entry_by(user_id, event)]))
}

test "only a class's own teacher can mark it" {
  (rule, role) = ("only a class's own teacher can mark it", each(Role.teacher, Role.head))
  expect broken_by_mark("ann", "7b", teaching_by("ann", 2)) == ""
  expect broken_by_mark("ann", "7a", none) == ""
  expect broken_by_mark("bo", "7b", teaching_by("bo", 2), role) == rule
  expect broken_by_mark("bo", "7a", none, role) == rule
}

test "a mark is signed, pins a real revision and never moves" {
  rule = "a mark is signed, pins a real revision and never moves"
  expect broken_by_mark("ann", "7b", teaching_by("bo", 1)) == rule
  expect broken_by_mark("ann", "7b", teaching_by("ann", 4)) == rule
  expect broken_by_mark("ann", "7a", teaching_by("ann", 3)) == rule
}

test "each change to a mark goes in the class's logbook" {
  expect broken_by("ann", db => db.teachings.remove(("7a", 1))).contains("class's logbook")
}

fn caught_up(correction: Int, user_id: Str) -> Teaching {
  var teaching = teaching_by("ann", 1)
  teaching.catch_ups[correction] = stamp(user_id)
  teaching
}

test "a catch-up is signed, and is for a correction that covers the class" {
  rule = "a catch-up is signed, and is for a correction that covers the class"
  expect broken_by_mark("ann", "7a", caught_up(2, "ann")) == ""
  expect broken_by_mark("ann", "7a", caught_up(2, "bo")) == rule
  expect broken_by_mark("ann", "7a", caught_up(each(1, 3, 4), "ann")) == rule
  expect broken_by_mark("bo", "7a", caught_up(2, "bo"), :head).contains("own teacher")

  var before = starting_state()
  before.revisions.put((1, 4), Revision {
    ..revision_by("bo"),
    is_correction: true,
    wrong_since: 2,
  })

  expect rule == broken_by("ann", :teacher, before, db => {
    set_mark(edit db, "7a", caught_up(4, "ann"), [entry_by("ann", :went_over(1, 4))])
  })

  var both = caught_up(2, "ann")
  before.teachings.put(("7a", 1), both)
  both.catch_ups[4] = stamp("ann")
  expect "" == broken_by("ann", :teacher, before, db => {
    set_mark(edit db, "7a", both, [entry_by("ann", :went_over(1, 4))])
  })
}

test "going over one correction never clears another, even if the logbook says so" {
  rule = "going over one correction never clears another"
  var before = starting_state(), both = caught_up(2, "ann")
  before.revisions.put((1, 4), Revision { ..revision_by("bo"), is_correction: true })
  before.teachings.put(("7b", 1), teaching_by("ann", 1))
  both.catch_ups[4] = stamp("ann")
  entries = [entry_by("ann", :went_over(1, 2)), entry_by("ann", :went_over(1, 4))]
  expect broken_by("ann", :teacher, before, db => set_mark(edit db, "7a", both, entries)) == rule
  expect rule == broken_by("ann", :teacher, before, db => {
    for id in ["7a", "7b"] { set_mark(edit db, id, caught_up(2, "ann"), entries[..1]) }
  })
}

// Has Ann change 7B's mark from `was` to `now`, and log these events.
fn broken_by_logging(was: Teaching?, now: Teaching?, events: [Event]) -> Text {
  var before = starting_state()
  set_mark(edit before, "7b", was, [])
  entries = events.map(event => entry_by("ann", event))
  broken_by("ann", :teacher, before, db => set_mark(edit db, "7b", now, entries))
}

test "the logbook says what happened to a mark, and nothing else" {
  (behind, level) = (teaching_by("ann", 1), caught_up(2, "ann"))
  changes: List<(Teaching?, Teaching?, Event)> = [
    (none, behind, taught(1)),
    (behind, level, :went_over(1, 2)),
    (level, behind, :catch_up_taken_back(1, 2)),
    (behind, none, :mark_taken_back(1, 1)),
  ]

  near_misses: List<Event> = [
    taught(2),
    :taught(1, 1, time.date(Moment.epoch() + 24h)),
    :went_over(1, 3),
    :went_over(2, 2),
    :catch_up_taken_back(1, 3),
    :mark_taken_back(1, 2),
    :handed_over("ann"),
    :handed_over("bo"),
  ]

  for (was, now, truth) in changes {
    expect broken_by_logging(was, now, [truth]) == ""
    for untruth in near_misses + changes.map(it => it.2).filter(it => it != truth) {
      expect broken_by_logging(was, now, [untruth]).contains("the logbook names each")
      expect broken_by_logging(was, now, [truth, untruth]).contains("only what happened")
    }
  }
}

// Adds the account "new", and a lesson by `author`.
fn write_history(edit db: State, author: Str) {
  db.names.put("new", "New Nash")
  db.revisions.put((2, 1), revision_by(author))
}

test "only the head can write a history, into an empty register, and in no colleague's name" {
  var blank = State {}
  blank.names.put("ann", "Ann")
  rule = "a revision records who saved it and when"
  expect broken_by("bo", :head, blank, db => write_history(edit db, "new")) == ""
  expect broken_by("bo", :head, blank, db => write_history(edit db, "ann")) == rule
  expect broken_by("bo", :head, blank, db => write_history(edit db, "nobody")) == rule
  expect broken_by("bo", :teacher, blank, db => db.revisions.put((2, 1), revision_by("new")))
    == rule
  expect broken_by("bo", :teacher, blank, db => write_history(edit db, "new"))
    .contains("only the head")
  expect broken_by("bo", :head, db => write_history(edit db, "new")) == rule
}

// Writes a history in which the head has marked a class that `teacher_id` teaches.
fn mark_in_history(edit db: State, teacher_id: Str) {
  write_history(edit db, "new")
  db.revisions.put((1, 1), revision_by("new"))
  db.classes.put("7a", Class { name: "7A", teacher_id })
  set_mark(edit db, "7a", teaching_by("bo", 1), [entry_by("bo")])
}

test "even in an empty register, the head can't mark a real colleague's class" {
  var blank = State {}
  blank.names.put("ann", "Ann")
  expect broken_by("bo", :head, blank, db => mark_in_history(edit db, "new")) == ""
  expect broken_by("bo", :head, blank, db => mark_in_history(edit db, "ann"))
    == "only a class's own teacher can mark it"
}
