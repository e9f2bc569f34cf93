import ../../share/plans { Step, StepText, Steps }
import ../../share/history { Signature }

// Each version is its steps, as words. A word's first letter is the step's id, so "b2" is a new
// wording of "b". A version that ends in "!" is a correction.
fn history_of(versions: [Str]) -> List<Revision> {
  List.filled_by(versions.size, i => {
    (words, flag) = versions[i].cut('!')
    steps = words.split(' ').list().map(word => {
      Step { id: word[0], text: StepText.of(word) else panic("a blank step") }
    })

    Revision {
      number: i + 1,
      plan: Plan {
        title: "Sawing",
        aim: "",
        tools: "",
        safety: "",
        steps: Steps.of(steps) else panic("bad steps"),
      },
      note: "",
      wrong_since: flag.map(_ => 1),
      restored_from: none,
      saved: Signature { name: "Ann", at: Moment.epoch() },
    }
  })
}

// Writes a removed step in brackets, and a bar as "|" and its revision's number.
fn margin(versions: [Str], since: Int = 1) -> Text {
  lines = method(history_of(versions), since).map(line => {
    text = if line.position is none { "[{line.text}]" } else { line.text }
    bar = line.bar else return text
    "{text}|{bar.revision}{if bar.is_correction { "!" } else { "" }}"
  })

  lines.join(" ")
}

test "only the steps that changed have a bar, which names the revision that changed them" {
  expect margin(["a b"]) == "a b"
  expect margin(["a b c", "a b2 c", "a b2 c2"]) == "a b2|2 c2|3"
  expect margin(["a b", "n a b"]) == "n|2 a b"
}

test "a step that's removed or moved has a bar" {
  expect margin(["a b c", "a c!"]) == "a [b]|2! c"
  expect margin(["a b c d", "d a b c!"]) == "d|2! a b c"
}

test "a space at the end of a passage gets no bar" {
  history = history_of(["a", "a\u{a0}"])
  expect method(history, 1)[0].bar is none
    and for_passage(history, 1, plan => plan.steps[0].text) is none
}

test "a later improvement doesn't hide a correction" {
  expect margin(["a", "a2!", "a3"]) == "a3|2!"
  expect margin(["a", "a2!", "a3!"]) == "a3|3!"
  expect margin(["a", "a2", "a3"]) == "a3|3"
}

test "going back to any earlier wording takes the red bar off the corrections in between" {
  expect margin(["a", "a2!", "a", "a3"]) == "a3|4"
  expect margin(["a", "a2", "a3!", "a"], since: 2) == "a|4"
  expect margin(["a", "a2!", "a3!", "a2"]) == "a2|2!"
  expect margin(["a", "a2!", "a", "a2"]) == "a2|4"
  expect margin(["a", "a2", "a!", "a3", "a"], since: 2) == "a|3!"
}

test "a correction that moved a step keeps its red bar until the step goes back" {
  expect margin(["a b c d", "d a b c!", "d2 a b c"]) == "d2|2! a b c"
  expect margin(["a b c d", "d a b c!", "a b c d"]) == "a b c d"
  expect margin(["a b c d", "d a b c!", "a b c d", "a b c d2"]) == "a b c d2|4"
  expect margin(["a b", "b a!", each("b2 a", "b a2")]).contains("|2!")
}

test "a step that's put back on the other side of one that's reworded has moved" {
  expect margin(["a b", "b", "b2 a"]) == "b2|3 a|3"
}

test "every step is drawn once and in order, and none changes without a bar" {
  versions = ["a b c", "c b a", "b2 d", "a c2 b e", "e"]
  history = history_of([versions[each(0..5)], versions[each(0..5)], versions[each(0..5)]])
  lines = method(history, 1).filter(line => line.position is not none)
  expect lines.map(line => line.text) == history[2].plan.steps.map(step => Text(step.text))
  for i, line in lines {
    expect line.position == i + 1
    expect line.bar is not none or history[0].plan.steps.any(step => step.text == line.text)
  }
}

// ## Any history

// A passage has one of three wordings, and 0 leaves it out.
type Choice = Int where 0 <= it <= 3
type Slot = Int where 0 <= it <= 3
data Rewording { choice: Choice, is_correction: Bool }

// Follows the rules forwards, keeping a list of the corrections that still count.
fn right_bar(all: [Rewording], since: Int) -> Bar? {
  var corrections = List<Int>(), newest = 0
  for i in 1..all.size {
    choice = all[i].choice
    if choice == all[i - 1].choice { continue }
    if all[..i].find_last_where(it => it.choice == choice) is some(earlier) {
      corrections.retain(number => number <= earlier + 1)
    }

    newest = i + 1
    if all[i].is_correction { corrections.push(newest) }
  }

  if all[since - 1].choice == all[all.size - 1].choice { return none }
  red = corrections.last_where(number => number > since)
  Bar { revision: red else newest, is_correction: red is not none }
}

test "however a passage comes and goes, its bar is the one that the rules give" (
  all: [Rewording; 6],
) {
  history = history_of(
    all
      .map(it => {
        "a{if it.choice == 0 { "" } else { " b{it.choice}" }} c{if it.is_correction { "!" } else { "" }}"
      })
      .map(it => it[..])
  )

  for shown in 1..=all.size {
    for since in 1..=shown {
      (so_far, right) = (history[..shown], right_bar(all[..shown], since))
      expect for_passage(so_far, since, plan => plan.steps.map(it => Text(it.text)).join(" "))
        == right
      expect method(so_far, since).filter_map(line => line.bar) == [right].filter_map(it => it)
    }
  }
}

type Edit =
  | reword(at: Slot, choice: Choice)
  | move(at: Slot, to: Slot)
  | remove(at: Slot)
  | add(at: Slot)
  | restore(back: Slot)

// Starts from four steps, and makes a revision of each edit.
fn versions_after(edits: [(Edit, Bool)]) -> List<Text> {
  var plans: List<List<Text>> = [["a", "b", "c", "d"]], versions: List<Text> = ["a b c d"]
  for i, (change, is_correction) in edits {
    var steps = copy plans[i]
    match change {
      :reword(at, choice) => {
        letter = Text(steps[at % steps.size].first_bytes(1))
        steps[at % steps.size] = if choice == 0 { letter } else { "{letter}{choice}" }
      }
      :move(at, to) => {
        step = steps.remove(at % steps.size)
        steps.insert(min(to, steps.size), step)
      }
      :remove(at) => if steps.size > 1 { _ = steps.remove(at % steps.size) }
      :add(at) => steps.insert(min(at, steps.size), Text("nopqrstuvw"[i..i + 1]))
      :restore(back) => steps = plans[max(0, i - 1 - back)]
    }

    versions.push("{steps.join(" ")}{if is_correction { "!" } else { "" }}")
    plans.push(steps)
  }

  versions
}

fn words_in(revision: Revision) -> List<Text> { revision.plan.steps.map(it => Text(it.text)) }

// Whether both have that step, and it's on the same side of every other that they share. If steps
// are typed over, any wording that has come may be of the same step as any that has gone.
fn is_unchanged(word: Str, was: [Text], now: [Text], is_typed_over: Bool) -> Bool {
  (some(from), some(to)) = (was.find(word), now.find(word)) else return false
  was.all(old_word => now.all(new_word => {
    is_same_step = old_word[0] == new_word[0]
      or (is_typed_over and not now.has(old_word) and not was.has(new_word))
    not is_same_step or was[..from].has(old_word) == now[..to].has(new_word)
  }))
}

// Says what has to be true of the bars, however the steps were edited.
fn check_bars(history: [Revision], since: Int, lines: [MethodLine], is_typed_over: Bool = false) {
  (was, now) = (words_in(history[since - 1]), words_in(history[history.size - 1]))
  expect lines.filter(it => it.position is not none).map(it => it.text) == now

  // The steps that have no bar were all there before, in that order.
  unmarked = lines.filter(it => it.bar is none).map(it => it.text)
  expect was.filter(word => unmarked.has(word)) == unmarked

  // No step goes without a trace, and none that's still there is said to be removed.
  removed = lines.filter(it => it.position is none).map(it => it.text)
  expect removed.all(word => was.has(word) and not now.has(word))
  expect was.count(word => not now.has(word)) <= removed.size + now.count(word => not was.has(word))

  for line in lines {
    bar = line.bar else continue
    expect bar.revision > since and not is_unchanged(line.text, was, now, is_typed_over)
    if not bar.is_correction { continue }
    (replaced, correction) = (words_in(history[bar.revision - 2]), history[bar.revision - 1])
    expect correction.is_correction() and not is_unchanged(line.text, replaced, now, is_typed_over)
    if line.position is not none {
      expect words_in(correction).has(line.text) or not replaced.has(line.text)
    }
  }
}

test "after any edits, only what differs has a bar, and a red one never marks what it replaced" (
  edits: [(Edit, Bool); 6],
) {
  history = history_of(versions_after(edits).map(it => it[..]))
  for shown in 1..=history.size {
    for since in 1..=shown {
      lines = method(history[..shown], since)
      check_bars(history[..shown], since, lines)
      (was, now) = (words_in(history[since - 1]), words_in(history[shown - 1]))
      expect lines.filter(it => it.position is none).map(it => it.text)
        == was.filter(word => not now.any(it => it[0] == word[0]))
    }
  }
}

// Gives each step the id that `id_of` returns for its revision's index and its position.
fn with_ids(history: [Revision], id_of: fn(Int, Int) -> Int) -> List<Revision> {
  List.filled_by(history.size, i => {
    plan = history[i].plan
    steps = List.filled_by(plan.steps.size, at => Step { ..plan.steps[at], id: id_of(i, at) })
    Revision { ..history[i], plan: Plan { ..plan, steps: Steps.of(steps) else panic("bad ids") } }
  })
}

test "removing a step and adding it in words that it has had changes no line and no bar" (
  edits: [(Edit, Bool); 6],
  is_retyped: [[Bool; 4]; 7],
) {
  history = history_of(versions_after(edits).map(it => it[..]))
  var ids = Map<Int, Int>()
  retyped = with_ids(history, (i, at) => {
    step = history[i].plan.steps[at]
    is_old = history[..i].any(it => words_in(it).has(step.text))
    if is_old and is_retyped[i][at % 4] { ids[step.id] = step.id + 1_000 * i }
    ids.get(step.id) else step.id
  })

  for since in 1..=history.size { expect method(retyped, since) == method(history, since) }
}

test "steps that are typed over with wordings that they've had are known by those" {
  versions = ["a b c d", "a2 b c1 d", "a2 c1 b d!", "c1 a2 b d", "a b c d", "a2 b c1 d"]
  lines = method(with_ids(history_of(versions), (_, at) => at), since: 1)
  expect lines.map(it => it.bar?.revision) == [6, none, 6, none]
}

test "the bars go by the wording even if every edit is made by typing over the steps" (
  edits: [(Edit, Bool); 6],
) {
  history = with_ids(history_of(versions_after(edits).map(it => it[..])), (_, at) => at)
  for since in 1..=history.size {
    check_bars(history, since, method(history, since), is_typed_over: true)
  }
}

// There are few wordings, so two steps often read alike.
test "whatever ids the steps have, there's a bar exactly when the method reads differently" (
  all: [([Choice; 4], Slot, Bool); 5],
) {
  versions = all.map(((choices, _, is_correction)) => {
    words = List.filled_by(4, at => "{"abcd"[at..at + 1]}{choices[at]}")
    "{words.filter(it => it[0] == 'a' or it[1] != '0').join(" ")}{if is_correction { "!" } else { "" }}"
  })

  var history = with_ids(history_of(versions.map(it => it[..])), (i, at) => at + all[i].1)
  for edit revision in history {
    steps = revision.plan.steps.map(it => Step {
      ..it,
      text: StepText.of(it.text[1..]) else panic("blank"),
    })

    revision.plan.steps = Steps.of(steps) else panic("bad steps")
  }

  for since in 1..=history.size {
    lines = method(history, since)
    expect lines.all(it => it.bar is none) == history[since - 1].plan.reads_like(history[4].plan)
    expect lines.all(it => it.position is not none or it.bar is not none)
  }
}
