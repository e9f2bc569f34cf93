// A race through the whole server takes so long that only about ten orders are tried. These call
// the same exports on the real store, without HTTP or signing in, and so get many more.
import cores
import server/saved_state
import server/scenarios
import ./model { Model, Step, attempt, real_facts, set_up }
import ./state
import ./state { database }

with scenarios

// Takes the steps at once, each on a core of its own, and returns which were accepted. Those
// answers, and all that teachers are told afterwards, have to be what the model gives for some
// order of them.
fn race(steps: [Step]) -> List<Bool> {
  with saved_state.Store = database.open(state.store_options) {
    set_up()
    answers = simulate(only: [], () => cores.map(steps, step => attempt(step)))
    expect has_order(
      Model {},
      List.filled_by(steps.size, i => (steps[i], answers[i])),
      real_facts(),
    )
    answers
  }
}

fn has_order(model: Model, left: [(Step, Bool)], facts: [Text]) -> Bool {
  if left.is_empty() { return model.facts() == facts }
  for i, (step, was_accepted) in left {
    var next = copy model
    if next.apply(step) == was_accepted and has_order(next, left[..i] + left[i + 1..], facts) {
      return true
    }
  }

  false
}

test "of two edits and a restore from the same copy, exactly one is saved" {
  answers = race([
    (:ann, :revise(1, 3, :sand, :improvement)),
    (:bo, :revise(1, 3, :glue, :wrong_since(1))),
    (:cy, :restore(1, 3, 2, :wrong_since(1))),
  ])
  expect answers.count(it => it) == 1
}

test "of three marks for one class and lesson, exactly one stands" {
  answers = race([(:ann, :mark(:elm, 1, 1)), (:ann, :mark(:elm, 1, 2)), (:ann, :mark(:elm, 1, 3))])
  expect answers.count(it => it) == 1
}

test "a correction, a mark and two catch-ups at once all count" {
  answers = race([
    (:bo, :revise(1, 3, :sand, :wrong_since(1))),
    (:ann, :mark(:elm, 1, 3)),
    (:ann, :go_over(:ash, 1, 2)),
    (:ann, :go_over(:ash, 1, 3)),
  ])
  expect answers.all(it => it)
}

test "a catch-up doesn't bring back a mark that's being taken back" {
  expect race([(:ann, :take_back_mark(:ash, 1)), (:ann, :go_over(:ash, 1, 2))])[0]
}

test "of three reassessments from the same history, exactly one is saved" {
  answers = race([
    (:ann, :reassess(1, 3, 0, :improvement)),
    (:ann, :reassess(1, 3, 0, :wrong_since(2))),
    (:ann, :reassess(1, 3, 0, :wrong_since(2))),
  ])
  expect answers.count(it => it) == 1
}

test "a class that's being marked or caught up as a flag is withdrawn is let off only if it owed" {
  answers = race([
    (:ann, :reassess(1, 2, 0, :improvement)),
    (:bo, :go_over(:oak, 1, 2)),
    (:ann, :mark(:elm, 1, 1)),
    (:cy, :revise(1, 3, :sand, :wrong_since(3))),
  ])
  expect answers[0] and answers[2] and answers[3]
}

test "of a restore that withdraws a correction and a reassessment of it, exactly one is saved" {
  answers = race([
    (:ann, :restore_and_withdraw(1, 3, 2, 0, :improvement)),
    (:ann, :reassess(1, 3, 0, :wrong_since(2))),
    (:bo, :go_over(:oak, 1, 3)),
    (:ann, :mark(:elm, 1, 2)),
  ])
  expect answers[0] != answers[1]
}

test "a restore that loses to an edit withdraws nothing" {
  answers = race([
    (:ann, :restore_and_withdraw(1, 3, 2, 0, :improvement)),
    (:bo, :revise(1, 3, :glue, :wrong_since(1))),
  ])
  expect answers[0] != answers[1]
}

test "a catch-up that comes and goes as a later correction is narrowed counts just while it stands" {
  answers = race([
    (:ann, :go_over(:ash, 1, 2)),
    (:ann, :take_back_catch_up(:ash, 1, 2)),
    (:ann, :reassess(1, 3, 0, :wrong_since(2))),
    (:ann, :go_over(:ash, 1, 3)),
  ])
  expect answers[..3].all(it => it)
}

test "a class that's archived from two screens at once gets one line in its logbook" {
  expect race([(:ann, :set_archived(:ash, true)), (:ann, :set_archived(:ash, true))]).all(it => it)
}

test "of three teachers who ask for one name, exactly one gets it" {
  answers = race([(:ann, :rename(:wax)), (:bo, :rename(:wax)), (:cy, :rename(:wax))])
  expect answers.count(it => it) == 1
}

test "a name that's being given up goes to nobody else" {
  answers = race([(:ann, :rename(:wax)), (:ann, :rename(:saw)), (:bo, :rename(:wax))])
  expect answers[0] != answers[2]
}

test "any four steps at once end as they would in some order" (steps: [Step; 4]) { _ = race(steps) }
