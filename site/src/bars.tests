import ../../share/plans { StepText, Steps }
import ../../share/history { Signature }

// Each version is its steps, as words. A word's first letter is the step's id, so "b2" is a new
// wording of "b". A version that ends in "!" is a correction.
fn span_of(versions: [Str]) -> List<Revision> {
  List.filled_by(versions.size, i => {
    (words, flag) = versions[i].cut('!')
    steps = words.split(' ').list().map(word => {
      Step { id: word[0], text: StepText.of(word) else panic("a blank step") }
    })

    Revision {
      number: i + 1,
      plan: Plan {
        title: "Sawing",
        aim: "",
        tools: "",
        safety: "",
        steps: Steps.of(steps) else panic("bad steps"),
      },
      note: "",
      wrong_since: flag.map(_ => 1),
      restored_from: none,
      saved: Signature { name: "Ann", at: Moment.epoch() },
    }
  })
}

// Writes a removed step in brackets, and a bar as "|" and its revision's number.
fn margin(versions: [Str]) -> Text {
  lines = method(span_of(versions)).map(line => {
    text = if line.position is none { "[{line.text}]" } else { line.text }
    bar = line.bar else return text
    "{text}|{bar.revision}{if bar.is_correction { "!" } else { "" }}"
  })

  lines.join(" ")
}

test "only the steps that changed have a bar, which names the revision that changed them" {
  expect margin(["a b"]) == "a b"
  expect margin(["a b c", "a b2 c", "a b2 c2"]) == "a b2|2 c2|3"
  expect margin(["a b", "n a b"]) == "n|2 a b"
}

test "a step that's removed or moved has a bar" {
  expect margin(["a b c", "a c!"]) == "a [b]|2! c"
  expect margin(["a b c d", "d a b c!"]) == "d|2! a b c"
}

test "a space at the end of a passage gets no bar" {
  span = span_of(["a", "a\u{a0}"])
  expect method(span)[0].bar is none and for_passage(span, plan => plan.steps[0].text) is none
}

test "a later improvement doesn't hide a correction" {
  expect margin(["a", "a2!", "a3"]) == "a3|2!"
  expect margin(["a", "a2!", "a3!"]) == "a3|3!"
  expect margin(["a", "a2", "a3"]) == "a3|3"
}

test "every step is drawn once and in order, and none changes without a bar" {
  versions = ["a b c", "c b a", "b2 d", "a c2 b e", "e"]
  span = span_of([versions[each(0..5)], versions[each(0..5)], versions[each(0..5)]])
  lines = method(span).filter(line => line.position is not none)
  expect lines.map(line => line.text) == span[2].plan.steps.map(step => Text(step.text))
  for i, line in lines {
    expect line.position == i + 1
    expect line.bar is not none or span[0].plan.steps.any(step => step.text == line.text)
  }
}
