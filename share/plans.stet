// The wording of a lesson plan. A form shows the message that follows each `where`.
import unicode
import xxh

pub const max_steps = 60

pub type Title = Text
  where not it.is_blank() and it.char_count() <= 80, "Enter a title of up to 80 characters."

pub type Passage = Text where it.char_count() <= 2_000, "Keep this to 2,000 characters."

pub type StepText = Text
  where not it.is_blank() and it.char_count() <= 1_000,
    "Write the step in up to 1,000 characters, or remove it."

// A step keeps its id when it's reworded or moved.
pub data Step { key id: Int, text: StepText }

pub type Steps = List<Step>
  where 1 <= it.size <= max_steps and have_own_ids(it), "A plan needs from 1 to 60 separate steps."

// `tools` has one item on each line.
pub data Plan { title: Title, aim: Passage, tools: Passage, safety: Passage, steps: Steps }

fn have_own_ids(steps: [Step]) -> Bool {
  steps.all(step => steps.count(other => other.id == step.id) == 1)
}

// Whether a reader would find no difference. Steps' ids and spaces at either end don't count.
pub fn Plan.reads_like(self, other: Plan) -> Bool {
  claim result
    == (unicode.trim(@title) == unicode.trim(other.title)
      and unicode.trim(@aim) == unicode.trim(other.aim)
      and unicode.trim(@tools) == unicode.trim(other.tools)
      and unicode.trim(@safety) == unicode.trim(other.safety)
      and @steps.size == other.steps.size
      and every i, step in @steps { unicode.trim(step.text) == unicode.trim(other.steps[i].text) })

  @wording() == other.wording()
}

// Plans that read alike have the same fingerprint, and others hardly ever do.
pub fn Plan.fingerprint(self) -> u64 { xxh.xxh64(@wording().join("\n")) }

fn Plan.wording(self) -> List<Str> {
  var passages: List<Str> = [@title, @aim, @tools, @safety]
  passages.append(@steps.map(step => step.text[..]))
  passages.map(passage => unicode.trim(passage))
}
