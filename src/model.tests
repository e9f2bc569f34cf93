// Compares the exports with a plain model of NOTES.md. They run on the real store, but without
// HTTP, so that a test can try thousands of steps. races.tests uses the same model.
import calls { CallError, Edit, Seen }
import random
import time
import server/backend { Tx, fake_user }
import server/saved_state
import server/scenarios
import ../share/history { Assessment, Signature }
import ./account
import ./classes
import ./corrections
import ./lessons { plan_of }
import ./marks
import ./progress
import ./reassessments
import ./revisions { WorkingCopy, as_sent }
import ./state { Class, ClassName, State, UserName, database }

// There are only a few of each thing, so that generated steps often meet.
pub type Teacher = ann | bo | cy
pub type Wording = saw | plane | sand | glue | wax
pub type LessonNumber = Int where 1 <= it <= 2
pub type Number = Int where 1 <= it <= 5
pub type Count = Int where 0 <= it <= 2

// What a teacher says of a revision.
pub type Verdict = improvement | wrong_since(Number)

pub table Group | teacher: Teacher {
  ash           | :ann
  elm           | :ann
  oak           | :bo
}

// If `based_on` is none, the teacher has the newest revision open. If `seen` is none, they have
// been shown every reassessment.
pub type Action =
  | revise(lesson: LessonNumber, based_on: Number?, wording: Wording, kind: Verdict)
  | restore(lesson: LessonNumber, based_on: Number?, source: Number, kind: Verdict)
  | restore_and_withdraw(
    lesson: LessonNumber,
    based_on: Number?,
    source: Number,
    seen: Count?,
    kind: Verdict,
  )
  | reassess(lesson: LessonNumber, number: Number, seen: Count?, kind: Verdict)
  | mark(class: Group, lesson: LessonNumber, revision: Number)
  | take_back_mark(class: Group, lesson: LessonNumber)
  | go_over(class: Group, lesson: LessonNumber, correction: Number)
  | take_back_catch_up(class: Group, lesson: LessonNumber, correction: Number)
  | set_archived(class: Group, is_archived: Bool)
  | rename(name: Wording)

pub type Step = (Teacher, Action)

// ## The model

// `kind` is how it stands now, and each second thought has who had it, from what and to what.
pub data Issue {
  author: Teacher,
  wording: Wording,
  kind: Verdict,
  second_thoughts: List<(Teacher, Verdict, Verdict)> = [],
}

pub data Pin { class: Group, lesson: Int, revision: Int, gone_over: List<Int> = [] }

// It starts with two classes that owe two corrections each, as `set_up` does.
pub data Model {
  names: List<Text> = ["ann", "bo", "cy"],
  first_takers: Map<Wording, Teacher> = Map(),
  lessons: List<List<Issue>> = [
    [by_ann(:saw, :improvement), by_ann(:plane, :wrong_since(1)), by_ann(:saw, :wrong_since(1))],
    [by_ann(:saw, :improvement)],
  ],
  pins: List<Pin> = [
    Pin { class: :ash, lesson: 1, revision: 1 },
    Pin { class: :oak, lesson: 1, revision: 1 },
  ],
  is_archived: List<Bool> = [false, false, false],
  archivings: List<List<(Teacher, Bool)>> = [[], [], []],  // For each class, the oldest is first.
  let_offs: List<(Group, Int, Int, Teacher)> = [],
}

fn by_ann(wording: Wording, kind: Verdict) -> Issue { Issue { author: :ann, wording, kind } }

// Returns whether the step is accepted.
pub fn Model.apply(edit self, step: Step) -> Bool {
  (who, action) = step
  match action {
    :revise(lesson, based_on, wording, kind) =>
      return @issue(lesson, based_on, Issue { author: who, wording, kind })
    :restore(lesson, based_on, source, kind) => {
      wording = @lessons[lesson - 1].get(source - 1)?.wording else return false
      return @issue(lesson, based_on, Issue { author: who, wording, kind })
    }
    :restore_and_withdraw(lesson, based_on, source, seen, kind) => {
      history = copy @lessons[lesson - 1]
      if seen is some(count) and count != history.sum(it => it.second_thoughts.size) {
        return false
      }

      var next = copy self
      if not next.apply((who, :restore(lesson, based_on, source, kind))) { return false }
      for number in 1..=history.size {
        if not covered_by(history, number).has(source) { continue }
        if not next.reassess(who, lesson, number, none, :improvement) { return false }
      }

      self = next
    }
    :reassess(lesson, number, seen, kind) => return @reassess(who, lesson, number, seen, kind)
    :mark(class, lesson, revision) => {
      if who != class.teacher or @find_pin(class, lesson) is not none { return false }
      if revision > @lessons[lesson - 1].size { return false }
      @pins.push(Pin { class, lesson, revision })
    }
    :take_back_mark(class, lesson) => {
      if who != class.teacher { return false }
      if @find_pin(class, lesson) is some(at) { @pins.remove(at) }
    }
    :go_over(class, lesson, number) => {
      at = @find_pin(class, lesson) else return false
      if who != class.teacher { return false }
      if @pins[at].gone_over.has(number) { return true }
      if not @missed(@pins[at]).has(number) { return false }
      @pins[at].gone_over.push(number)
    }
    :take_back_catch_up(class, lesson, number) => {
      at = @find_pin(class, lesson) else return false
      if who != class.teacher { return false }
      @pins[at].gone_over.retain(other => other != number)
    }
    :set_archived(class, is_archived) => {
      if who != class.teacher { return false }
      if @is_archived[Int(class)] != is_archived {
        @archivings[Int(class)].push((who, is_archived))
      }

      @is_archived[Int(class)] = is_archived
    }
    :rename(word) => {
      if @first_takers.get_or_insert(word, who) != who { return false }
      @names[Int(who)] = word.name
    }
  }

  true
}

fn Model.issue(edit self, lesson: Int, based_on: Int?, issue: Issue) -> Bool {
  edit history = @lessons[lesson - 1]
  if based_on is some(number) and number != history.size { return false }
  if history.last()?.wording == issue.wording { return false }
  if issue.kind is :wrong_since(since) and since > history.size { return false }
  history.push(issue)
  true
}

fn Model.reassess(
  edit self,
  who: Teacher,
  lesson: Int,
  number: Int,
  seen: Int?,
  kind: Verdict,
) -> Bool {
  issue = copy (@lessons[lesson - 1].get(number - 1) else return false)
  if number == 1 or kind == issue.kind { return false }
  if seen is some(count) and count != issue.second_thoughts.size { return false }
  if kind is :wrong_since(since) and since >= number { return false }
  is_open_to_all = match (issue.kind, kind) {
    (:improvement, _) => true
    (:wrong_since(was), :wrong_since(now)) => now < was
    (:wrong_since(_), :improvement) => false
  }

  if not is_open_to_all and who != issue.author { return false }
  owing = @pins.filter(pin => pin.lesson == lesson and @owed(pin).has(number))
  @lessons[lesson - 1][number - 1].kind = kind
  @lessons[lesson - 1][number - 1].second_thoughts.push((who, issue.kind, kind))
  for pin in owing {
    if not @owed(pin).has(number) { @let_offs.push((pin.class, lesson, number, who)) }
  }

  true
}

fn Model.owed(self, pin: Pin) -> List<Int> {
  @missed(pin).filter(number => not pin.gone_over.has(number))
}

fn Model.find_pin(self, class: Group, lesson: Int) -> Int? {
  @pins.find_where(pin => pin.class == class and pin.lesson == lesson)
}

fn Model.missed(self, pin: Pin) -> List<Int> {
  var numbers = List<Int>()
  history = @lessons[pin.lesson - 1]
  for i in 0..history.size {
    if covered_by(history, i + 1).any(it => it == pin.revision or pin.gone_over.has(it)) {
      numbers.push(i + 1)
    }
  }

  numbers
}

fn covered_by(history: [Issue], number: Int) -> List<Int> {
  :wrong_since(since) = history[number - 1].kind else return []
  var covered = List<Int>(), wrong_wordings = List<Wording>()
  for revision in since..number {
    covered.push(revision)
    wrong_wordings.push(history[revision - 1].wording)
  }

  for revision in 1..since {
    if wrong_wordings.has(history[revision - 1].wording) { covered.push(revision) }
  }

  covered
}

// All that teachers should be told, a line for each fact.
pub fn Model.facts(self) -> List<Text> {
  var facts = List<Text>(), counts = [0, 0, 0]
  for at, history in @lessons {
    for i, issue in history {
      author = @names[Int(issue.author)]
      facts.push("{at + 1}.{i + 1} says {issue.wording.name}, by {author}")
      for turn, (who, was, now) in issue.second_thoughts {
        facts.push(
          "{at + 1}.{i + 1} went from {as_number(was)} to {as_number(now)} in turn {turn}, by {@names[Int(who)]}"
        )
      }

      if issue.kind is :wrong_since(since) {
        facts.push("{at + 1}.{i + 1} is wrong since {since}")
        facts.push("{at + 1}.{i + 1} of {history.size} corrects {history[i - 1].wording.name}")
      }
    }
  }

  for pin in @pins {
    (class, missed, owed) = (pin.class, @missed(pin), @owed(pin))
    for number in missed {
      facts.push("{class.name} missed {pin.lesson}.{number}, owes it: {owed.has(number)}")
      covered = covered_by(@lessons[pin.lesson - 1], number)
      if not covered.has(pin.revision) {
        earliest = covered.filter(it => pin.gone_over.has(it)).min() else 0
        facts.push("{class.name} missed {pin.lesson}.{number} by going over {earliest}")
      }
    }

    if @is_archived[Int(class)] { continue }
    done = pin.gone_over.filter(number => missed.has(number))
    facts.push(mark_fact(class.name, pin.lesson, pin.revision, owed, done))
    counts[Int(class.teacher)] += owed.size
  }

  for (class, lesson, number, who) in @let_offs {
    facts.push("{class.name} was let off {lesson}.{number} by {@names[Int(who)]}")
  }

  for class in Group.all {
    for i, (who, is_archived) in @archivings[Int(class)] {
      facts.push("{class.name}'s move {i} is by {@names[Int(who)]}, archives it: {is_archived}")
    }
  }

  for teacher in Teacher.all {
    facts.push("{teacher.name} has {counts[Int(teacher)]} to go over")
  }

  facts.sorted()
}

fn as_number(verdict: Verdict) -> Int {
  if verdict is :wrong_since(since) { since } else { 0 }
}

fn mark_fact(class: Str, lesson: Int, revision: Int, owed: [Int], done: [Int]) -> Text {
  (owed_text, done_text) =
    (owed.map(it => "{it}").join(" "), done.sorted().map(it => "{it}").join(" "))
  "{class} had {lesson}.{revision}, owes [{owed_text}], went over [{done_text}]"
}

// ## The real thing

// Gives an empty store the rows that a new Model has. Each class's id is its name.
pub fn set_up() {
  for teacher in Teacher.all {
    database.change(fake_user(teacher.name), (db, tx) => {
      saved_state.act_as(edit tx, teacher.name)
      db.names.put(teacher.name, user_name(teacher.name))
      for class in Group.all.filter(it => it.teacher == teacher) {
        name = ClassName.of(class.name) else panic("a blank name")
        db.classes.put(name, Class { name, teacher_id: teacher.name })
      }

      if teacher != :ann { return }
      for _ in 0..2 {
        _ = lessons.add(fake_user("ann"), edit db, edit tx, plan_of(["saw"]))
      }
    })
  }

  steps: List<Step> = [
    (:ann, :revise(1, 1, :plane, :wrong_since(1))),
    (:ann, :revise(1, 2, :saw, :wrong_since(1))),
    (:ann, :mark(:ash, 1, 1)),
    (:bo, :mark(:oak, 1, 1)),
  ]
  for step in steps { expect attempt(step) }
}

// Returns whether the step is accepted. A broken store rule isn't a refusal, so it fails the test.
pub fn attempt(step: Step) -> Bool {
  database.change(
    fake_user(step.0.name),
    (db, tx) => perform(edit db, edit tx, step),
  ) catch CallError(_) {
    return false
  }

  true
}

// Makes the call that the page would.
fn perform(edit db: State, edit tx: Tx, step: Step) {
  (user, action) = (fake_user(step.0.name), step.1)
  saved_state.act_as(edit tx, user.id)
  match action {
    :revise(lesson, based_on, wording, verdict) => {
      (kind, since) = as_sent(as_assessment(verdict))
      revision = based_on else db.latest_number(lesson)
      typed = WorkingCopy { revision, plan: plan_of([wording.name]), note: "Why." }
      was = WorkingCopy {
        revision,
        plan: db.revisions.get((lesson, revision))?.plan else plan_of(["?"]),
      }

      _ = revisions.revise(user, edit db, edit tx, lesson, Edit.of(was, typed), kind, since)
    }
    :restore(lesson, based_on, source, verdict) => {
      (kind, since) = as_sent(as_assessment(verdict))
      seen: Int = based_on else db.latest_number(lesson)
      revisions.restore(user, edit db, edit tx, lesson, source, Seen.of(seen), "Why.", kind, since)
    }
    :restore_and_withdraw(number, based_on, source, seen, verdict) => {
      (kind, since) = as_sent(as_assessment(verdict))
      lesson = lessons.get(user, db, number)
      warnings = lesson.find(source).map(it => lesson.corrections_of(it)) else []
      reassessments.restore_and_withdraw(
        user,
        edit db,
        edit tx,
        number,
        source,
        Seen.of(Int(based_on else lesson.latest().number)),
        seen else lesson.count_reassessments(),
        warnings.map(it => it.number),
        "Why.",
        kind,
        since,
      )
    }
    :reassess(lesson, number, seen, verdict) => {
      (kind, since) = as_sent(as_assessment(verdict))
      shown: Int = seen else db.reassessments_of(lesson, number).size
      reassessments.reassess(
        user,
        edit db,
        edit tx,
        lesson,
        number,
        Seen.of(shown),
        "Why.",
        kind,
        since,
      )
    }
    :mark(class, lesson, revision) =>
      marks.mark_taught(user, edit db, edit tx, class.name, lesson, revision, time.date(tx.now))
    :take_back_mark(class, lesson) => {
      shown = marks.find(db, user, class.name, lesson) else vanished_mark(lesson)
      marks.take_back(user, edit db, edit tx, class.name, Seen.of(shown))
    }
    :go_over(class, lesson, number) =>
      corrections.go_over(user, edit db, edit tx, class.name, lesson, number)
    :take_back_catch_up(class, lesson, number) =>
      corrections.take_back(user, edit db, edit tx, class.name, lesson, number)
    :set_archived(class, is_archived) =>
      classes.set_archived(user, edit db, edit tx, class.name, is_archived)
    :rename(word) => _ = account.rename(
      user,
      edit db,
      edit tx,
      Edit.of(account.me(user, db).name, user_name(word.name)),
    )
  }
}

fn as_assessment(verdict: Verdict) -> Assessment {
  if verdict is :wrong_since(since) { since } else { none }
}

fn user_name(name: Str) -> UserName { UserName.of(name) else panic("a blank name") }

// What a screen shows if the mark has been taken back on another.
fn vanished_mark(lesson: Int) -> marks.Mark {
  at = Moment.epoch()
  marks.Mark {
    lesson,
    revision: 1,
    taught_on: time.date(at),
    marked: Signature { name: "", at },
    outstanding: [],
    caught_up: [],
  }
}

// All that the queries tell teachers, worded as the model's facts are.
pub fn real_facts() -> List<Text> {
  (reader, db) = (fake_user("cy"), database.state())
  var facts = List<Text>()
  for lesson in 1..=2 {
    for it in lessons.get(reader, db, lesson).revisions {
      for turn, entry in it.reassessments {
        facts.push(
          "{lesson}.{it.number} went from {entry.was else 0} to {entry.now else 0} in turn {turn}, by {entry.made.name}"
        )
      }

      facts.push("{lesson}.{it.number} says {it.plan.steps[0].text}, by {it.saved.name}")
    }
  }

  for it in corrections.list(reader, db) {
    name = "{it.lesson}.{it.revision.number}"
    facts.push("{name} of {it.latest} corrects {it.before.steps[0].text}")
    facts.push("{name} is wrong since {it.revision.wrong_since else 0}")
    for row in it.classes {
      facts.push("{row.class.name} missed {name}, owes it: {row.is_outstanding}")
      if row.went_over is some(number) {
        facts.push("{row.class.name} missed {name} by going over {number}")
      }
    }
  }

  for record in progress.register(reader, db) {
    for it in record.marks {
      facts.push(mark_fact(record.class.name, it.lesson, it.revision, it.outstanding, it.caught_up))
    }
  }

  for class in Group.all {
    entries = classes.logbook(reader, db, class.name).reversed()
    for it in entries {
      if it.event is :let_off(lesson, number) {
        facts.push("{class.name} was let off {lesson}.{number} by {it.made.name}")
      }
    }

    for i, it in entries.filter(it => it.event is :archived | :returned_to_register) {
      facts.push(
        "{class.name}'s move {i} is by {it.made.name}, archives it: {it.event is :archived}"
      )
    }
  }

  for teacher in Teacher.all {
    facts.push(
      "{teacher.name} has {progress.my_outstanding(fake_user(teacher.name), db)} to go over"
    )
  }

  facts.sorted()
}

test "after any steps, teachers are told what the model says" (steps: List<Step>) with scenarios {
  with saved_state.Store = database.open(state.store_options) {
    set_up()
    var model = Model {}
    for step in steps {
      expect attempt(step) == model.apply(step)
      expect real_facts() == model.facts()
    }
  }
}

// Generated steps seldom get as far as a class that's let off, so these all work on lesson 1.
test "through a long run of second thoughts, teachers are told what the model says" (seed: u32)
    with scenarios {
  with saved_state.Store = database.open(state.store_options) {
    set_up()
    var model = Model {}, rng = random.new(seed)
    for _ in 0..200 {
      step = busy_step(edit rng, can_grow: model.lessons[0].size < 5)
      expect attempt(step) == model.apply(step)
      expect real_facts() == model.facts()
      expect page_covers_as_modelled(model)
    }
  }
}

fn busy_step(edit rng: random.Rng, can_grow: Bool) -> Step {
  (teacher, class) = (Teacher.all[rng.below(2)], Group.all[rng.below(3)])
  number = Number.of(1 + rng.below(5)) else panic("out of range")
  kind: Verdict = if Number.of(rng.below(4)) is some(since) {
    :wrong_since(since)
  } else {
    :improvement
  }

  match rng.below(13) {
    0 if can_grow => (teacher, :revise(1, none, Wording.all[rng.below(3)], kind))
    1 if can_grow => (teacher, :restore(1, none, number, kind))
    2 | 3 => (class.teacher, :mark(class, 1, number))
    4 => (class.teacher, :take_back_mark(class, 1))
    5 | 6 => (class.teacher, :go_over(class, 1, number))
    7 => (class.teacher, :take_back_catch_up(class, 1, number))
    8 => (class.teacher, :set_archived(class, rng.chance(0.3)))
    9 if can_grow => (teacher, :restore_and_withdraw(1, none, number, none, kind))
    else => (teacher, :reassess(1, number, none, kind))
  }
}

// The page works out for itself which corrections to warn of.
fn page_covers_as_modelled(model: Model) -> Bool {
  lesson = lessons.get(fake_user("cy"), database.state(), 1)
  lesson.revisions.all(revision => {
    lesson.corrections_of(revision).map(it => it.number)
      == model.missed(Pin { class: :ash, lesson: 1, revision: revision.number })
  })
}
