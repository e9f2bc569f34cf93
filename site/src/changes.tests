import ../../share/plans { Passage, Step, StepText, Steps, Title }

// There are only a few lines and places for them, so that two plans often have the same words.
type Line = cramp | saw
type Place = aim | tools | safety | first_step | second_step | third_step
type Layout = [Place; 3]

// Puts each line in its place. The last step is always there, since a plan needs one.
fn plan_with(lines: [Line; 3], layout: Layout) -> Plan {
  var passages = List.filled(Place.all.size, List<Text>())
  for i, place in layout { passages[Int(place)].push(lines[i].name) }
  texts = passages.map(passage => Passage.of(passage.join("\n")) else panic("too long"))
  steps = texts[Int(Place.first_step)..].filter_map(text => StepText.of(text)) + ["Sweep up."]
  Plan {
    title: "Sawing",
    aim: texts[Int(Place.aim)],
    tools: texts[Int(Place.tools)],
    safety: texts[Int(Place.safety)],
    steps: Steps.of(List.filled_by(steps.size, id => Step { id, text: steps[id] }))
      else panic("bad steps"),
  }
}

test "wherever lines are moved, an edit that can be saved shows a change, and no other does" (
  lines: [Line; 3],
  old_layout: Layout,
  new_layout: Layout,
) {
  (before, after) = (plan_with(lines, old_layout), plan_with(lines, new_layout))
  expect changed_rows(before, after).is_empty() == before.reads_like(after)
}

// No two of these sentences share enough words to be taken for each other.
const originals: List<Text> = [
  "Choose the flattest face of your board.",
  "Square a line ten millimetres from one end.",
  "Mark all four lengths with a knife.",
  "Hatch any waste before you cut it.",
]

const rewordings: List<Text> = [
  "Sight along both edges against daylight.",
  "Lose those splits by trimming generously.",
  "Leave room between pieces for sawing.",
  "Have some partner check everything twice.",
]

const new_step = "Sharpen two pencils on fine abrasive paper."

// A step may be rewritten so that it's more like its neighbor than its old self.
type Fate = kept | tweaked | rewritten | rewritten_like_next | removed
type Position = Int where 0 <= it <= 4

fn wording_after(id: Int, fate: Fate) -> Text? {
  match fate {
    :kept => originals[id]
    :tweaked => "Gently: {originals[id]}"
    :rewritten => rewordings[id]
    :rewritten_like_next => "Next: {originals[(id + 1) % originals.size]}"
    :removed => none
  }
}

fn plan_of(steps: [(Int, Text)]) -> Plan {
  all = steps.map(((id, text)) => Step { id, text: StepText.of(text) else panic("a blank step") })
  Plan {
    title: "Marking",
    aim: "",
    tools: "",
    safety: "",
    steps: Steps.of(all) else panic("bad steps"),
  }
}

// The words of a row, without the pieces that only the other version has.
fn wording(row: Row, without: prose_diff.Change) -> Text {
  Text(row.pieces.filter(it => it.change != without).map(it => it.text).join("").trim())
}

// Gives a line for each row, such as "edited: Old words. > New words."
fn shown(before: Plan, after: Plan) -> List<Text> {
  changed_rows(before, after).map(row => {
    "{row.change.name}: {wording(row, without: :added)} > {wording(row, without: :removed)}"
  })
}

test "each step is shown once, as what was really done to it" (
  fates: [Fate; 4],
  added_at: Position?,
) {
  var old_steps = List<(Int, Text)>(), steps = List<(Int, Text)>(), expected = List<Text>()
  for id, fate in fates {
    old_steps.push((id, originals[id]))
    text = wording_after(id, fate) else {
      expected.push("removed: {originals[id]} > ")
      continue
    }

    steps.push((id, text))
    if fate != :kept { expected.push("edited: {originals[id]} > {text}") }
  }

  if added_at is not none or steps.is_empty() {
    steps.insert(min(added_at else 0, steps.size), (9, new_step))
    expected.push("added:  > {new_step}")
  }

  expect shown(plan_of(old_steps), plan_of(steps)).sorted() == expected.sorted()
}

test "a step that's moved still shows, past steps that are rewritten or not" {
  fates = List.filled_by(3, _ => each(Fate.kept, Fate.tweaked, Fate.rewritten))
  var old_steps = List<(Int, Text)>(), steps = List<(Int, Text)>(), expected = List<Text>()
  for id, fate in fates {
    text = wording_after(id, fate) else panic("none is removed")
    old_steps.push((id, originals[id]))
    steps.push((id, text))
    if fate != :kept { expected.push("edited: {originals[id]} > {text}") }
  }

  (moved, is_moved_up) = (originals[3], each(true, false))
  old_steps.insert(if is_moved_up { 3 } else { 0 }, (3, moved))
  steps.insert(if is_moved_up { 0 } else { 3 }, (3, moved))
  expected.append(["moved_away: {moved} > ", "moved_here: {moved} > {moved}"])
  expect shown(plan_of(old_steps), plan_of(steps)).sorted() == expected.sorted()
}

test "a split or a join shows as one, whichever half keeps the step's id" {
  id = each(0, 1)
  whole = plan_of([(id, "{originals[0]} {originals[1]}"), (2, originals[2])])
  halves = plan_of([(0, originals[0]), (1, originals[1]), (2, rewordings[2])])
  for (before, after, mark) in [
    (whole, halves, prose_diff.Change.break_added),
    (halves, whole, prose_diff.Change.break_removed),
  ] {
    rows = changed_rows(before, after)
    expect rows.map(row => row.change) == [:edited, :edited]
    expect rows[0].pieces.any(piece => piece.change == mark)
  }
}

test "a step that's rewritten and renumbered says which it was" {
  before = plan_of([(0, originals[0])])
  row = copy changed_rows(before, plan_of([(9, new_step), (0, rewordings[0])]))[1]
  expect row.change == :edited and row.label == "Step 2" and row.old_label == "Step 1"
}

test "steps that are retyped further down, to make room, aren't shown as rewritten" {
  before = plan_of([(0, originals[0]), (1, originals[1])])
  after = plan_of([(0, new_step), (1, originals[0]), (2, originals[1])])
  expect shown(before, after) == ["added:  > {new_step}"]
}

test "a title, an aim or a caution that's rewritten is shown once too, but a tool is replaced" {
  plan = plan_of([(0, "Saw.")])
  (was, now) =
    ("Choose the flattest face of your board.", "Sight along both edges against daylight.")
  edited: List<Text> = ["edited: {was} > {now}"]
  (old_title, title) = (Title.of(was) else panic("too long"), Title.of(now) else panic("too long"))
  (old_text, text) =
    (Passage.of(was) else panic("too long"), Passage.of(now) else panic("too long"))
  expect shown(Plan { ..plan, title: old_title }, Plan { ..plan, title }) == edited
  expect shown(Plan { ..plan, aim: old_text }, Plan { ..plan, aim: text }) == edited
  expect shown(Plan { ..plan, safety: old_text }, Plan { ..plan, safety: text }) == edited
  expect shown(Plan { ..plan, tools: old_text }, Plan { ..plan, tools: text })
    == ["removed: {was} > ", "added:  > {now}"]
}

// Steps are made of one or two of these, so that plans often have splits, joins and repeats.
type Sentence = Int where 0 <= it <= 5
type StepId = Int where 0 <= it <= 4
type AnySteps = [(StepId, Sentence, Sentence?); 4]

fn any_plan(parts: AnySteps) -> Plan {
  sentences = originals[..3] + ["Next: {originals[0]}", "Saw.", "Glue."]
  var steps = List<(Int, Text)>()
  for (id, first, second) in parts {
    if steps.any(it => it.0 == id) { continue }
    steps.push(
      (id, if second is some(at) { "{sentences[first]} {sentences[at]}" } else { sentences[first] })
    )
  }

  plan_of(steps)
}

fn count_word(word: Str, texts: [Text]) -> Int {
  texts.sum(text => text.split_text(word).list().size - 1)
}

test "whatever ids the steps have, the rows account for every word that came or went" (
  old_steps: AnySteps,
  new_steps: AnySteps,
) {
  (before, after) = (any_plan(old_steps), any_plan(new_steps))
  pieces = changed_rows(before, after).flat_map(row => {
    // A paragraph that has moved is counted where it arrives.
    if row.change == :moved_away { [] } else { row.pieces }
  })

  expect pieces.is_empty() == before.reads_like(after)
  for word in ["Choose", "Square", "Mark", "Next", "Saw", "Glue"] {
    (was, now) = (before.steps.map(it => Text(it.text)), after.steps.map(it => Text(it.text)))
    added = pieces.filter(it => it.change == :added).map(it => it.text)
    removed = pieces.filter(it => it.change == :removed).map(it => it.text)
    expect count_word(word, added) - count_word(word, removed)
      == count_word(word, now) - count_word(word, was)
  }
}
