import ../../share/plans { Passage, Step, StepText, Steps }

// There are only a few lines and places for them, so that two plans often have the same words.
type Line = cramp | saw
type Place = aim | tools | safety | first_step | second_step | third_step
type Layout = [Place; 3]

// Puts each line in its place. The last step is always there, since a plan needs one.
fn plan_with(lines: [Line; 3], layout: Layout) -> Plan {
  var passages = List.filled(Place.all.size, List<Text>())
  for i, place in layout { passages[Int(place)].push(lines[i].name) }
  texts = passages.map(passage => Passage.of(passage.join("\n")) else panic("too long"))
  steps = texts[Int(Place.first_step)..].filter_map(text => StepText.of(text)) + ["Sweep up."]
  Plan {
    title: "Sawing",
    aim: texts[Int(Place.aim)],
    tools: texts[Int(Place.tools)],
    safety: texts[Int(Place.safety)],
    steps: Steps.of(List.filled_by(steps.size, id => Step { id, text: steps[id] }))
      else panic("bad steps"),
  }
}

test "wherever lines are moved, an edit that can be saved shows a change, and no other does" (
  lines: [Line; 3],
  old_layout: Layout,
  new_layout: Layout,
) {
  (before, after) = (plan_with(lines, old_layout), plan_with(lines, new_layout))
  expect changed_rows(before, after).is_empty() == before.reads_like(after)
}
