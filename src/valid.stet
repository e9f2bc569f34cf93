// What proofs know about the saved rows. None of this is compiled.
part of state

// What the invariants in rules/ add up to. It's true of every State that the server runs on, so
// claims about queries and mutations may rest on it.
pub spec fn State.is_valid(self) -> Bool {
  @has_no_gaps()
    and every lesson: Int { @revisions.row((lesson, 1))?.is_correction != true }
    and every key: (Int, Int) {
      if @reassessments.row(key) is not none { key.1 != 1 and @revisions.row(key) is not none }
    }
    and every key: (Text, Int) {
      if @teachings.row(key) is some(teaching) {
        @classes.row(key.0) is not none and @revisions.row((key.1, teaching.revision)) is not none
      }
    }
}

spec fn State.has_no_gaps(self) -> Bool {
  every key: (Int, Int) {
    if @revisions.row(key) is not none {
      key.1 == 1 or (key.1 > Int.min_value() and @revisions.row((key.0, key.1 - 1)) is not none)
    }
  }
}

pub proof fn new_state_is_valid() { claim State {}.is_valid() }

// The revision since which the plan was wrong, or none if this one isn't now a correction.
pub spec fn State.assessment(self, lesson: Int, number: Int) -> Int? {
  revision = try @revisions.row((lesson, number))
  if @reassessments.row((lesson, number)) is some(entries) and entries.size > 0 {
    return entries[entries.size - 1].now
  }

  if revision.is_correction { revision.wrong_since } else { none }
}

// A correction covers the revision that it's wrong since, and every later one before its own. It
// also covers any still earlier one that reads the same as one of those.
pub spec fn State.is_within(self, lesson: Int, correction: Int, since: Int?, pin: Int) -> Bool {
  first = since else return false
  first <= pin < correction
    or (pin < first and any wrong in first..correction { @read_the_same(lesson, pin, wrong) })
}

spec fn State.read_the_same(self, lesson: Int, one: Int, other: Int) -> Bool {
  @revisions.row((lesson, one)) is some(a)
    and @revisions.row((lesson, other)) is some(b)
    and a.plan.reads_like(b.plan)
}

pub spec fn State.covers(self, lesson: Int, correction: Int, pin: Int) -> Bool {
  @is_within(lesson, correction, @assessment(lesson, correction), pin)
}

// A class has learned the revision that it was taught, and each one that it has gone over.
pub spec fn Teaching.has_learned(self, number: Int) -> Bool {
  number == @revision or @catch_ups.has(number)
}

// Whether the correction, if it were wrong since `since`, would cover a class with this mark.
pub spec fn State.reaches(self, lesson: Int, correction: Int, since: Int?, mark: Teaching) -> Bool {
  any number: Int {
    mark.has_learned(number) and @is_within(lesson, correction, since, number)
  }
}

// Whether `source` is why the correction covers a class with this mark. That's the pin if it covers
// that, or else the earliest catch-up that it covers.
pub spec fn State.is_source(
  self,
  lesson: Int,
  correction: Int,
  mark: Teaching,
  source: Int,
) -> Bool {
  mark.has_learned(source)
    and @covers(lesson, correction, source)
    and (source == mark.revision or every other: Int {
      if mark.has_learned(other) and @covers(lesson, correction, other) {
        other != mark.revision and source <= other
      }
    })
}

// Whether that revision is a correction, and covers one that the class has learned.
pub spec fn State.covers_class(self, class_id: Str, lesson: Int, correction: Int) -> Bool {
  @teachings.row((class_id, lesson)) is some(mark)
    and @reaches(lesson, correction, @assessment(lesson, correction), mark)
}

// Whether the class has still to go over that correction.
pub spec fn State.owes(self, class_id: Str, lesson: Int, correction: Int) -> Bool {
  @covers_class(class_id, lesson, correction)
    and @teachings.row((class_id, lesson)) is some(mark)
    and not mark.catch_ups.has(correction)
}

// Whether the class's logbook has gained an entry for `event` since `before`.
pub spec fn State.has_gained(self, before: State, class_id: Str, event: Event) -> Bool {
  any entry_id: Text {
    before.logbook.row((class_id, entry_id)) is none
      and @logbook.row((class_id, entry_id))?.event == event
  }
}

// Whether the class owed that correction, and now wouldn't even if its mark had stayed as it was.
spec fn State.lets_off(self, before: State, class_id: Str, lesson: Int, number: Int) -> Bool {
  before.owes(class_id, lesson, number)
    and before.teachings.row((class_id, lesson)) is some(mark)
    and not before.reaches(lesson, number, @assessment(lesson, number), mark)
}

// Whether each class that's been let off that correction since `before` has a line that says so.
pub spec fn State.logs_let_offs(self, before: State, lesson: Int, number: Int) -> Bool {
  every id: Text {
    if @classes.row(id) is not none and @lets_off(before, id, lesson, number) {
      @has_gained(before, id, :let_off(lesson, number))
    }
  }
}

pub proof fn State.has_first_revision(self, lesson: Int, number: Int) {
  claim if @is_valid() and @revisions.row((lesson, number)) is not none {
    number >= 1 and @revisions.row((lesson, 1)) is not none
  }

  decreases number - Int.min_value()

  if number > Int.min_value() { @has_first_revision(lesson, number - 1) }
}

// If a lesson's keys are in order and have no gaps, they're numbered 1, 2, 3 and so on.
proof fn counts_from_one(keys: [(Int, Int)], lesson: Int) {
  require every i in 1..keys.size { keys[i - 1] < keys[i] }
  require every key in keys {
    key.0 == lesson and (key.1 == 1 or (key.1 > Int.min_value() and keys.has((lesson, key.1 - 1))))
  }

  claim every i in 0..keys.size { keys[i].1 == i + 1 }
}
