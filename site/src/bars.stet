// Works out where a page's revision bars go. A `span` is a run of a lesson's revisions, from the
// one that's being compared with to the one that's shown.
import diff
import unicode
import ../../share/plans { Plan, Step }
import ../../share/history { Revision }

pub data Bar { revision: Int, is_correction: Bool }

// `position` counts from 1, and is none for a step that has been removed.
pub data MethodLine { key id: Int, text: Text, position: Int?, bar: Bar? }

pub fn for_passage(span: [Revision], text_of: fn(Plan) -> Text) -> Bar? {
  bar_for(span, (before, after) => unicode.trim(text_of(before)) != unicode.trim(text_of(after)))
}

// Returns the shown revision's steps, with each one that has been removed in its old place.
pub fn method(span: [Revision]) -> List<MethodLine> {
  require span.size >= 1

  (old_steps, steps) = (span[0].plan.steps, span[span.size - 1].plan.steps)
  var lines = List<MethodLine>()
  for change in diff.items(old_steps.map(it => it.id), steps.map(it => it.id)) {
    match change {
      :same(_, at) | :added(at) => lines.push(line_for(span, steps[at], at + 1))
      :removed(at) => {
        has_moved = steps.any(it => it.id == old_steps[at].id)
        if not has_moved { lines.push(line_for(span, old_steps[at], none)) }
      }
    }
  }

  lines
}

fn line_for(span: [Revision], step: Step, position: Int?) -> MethodLine {
  bar = bar_for(span, (before, after) => changed_steps(before, after).has(step.id))
  MethodLine { id: step.id, text: step.text, position, bar }
}

// A bar names the newest revision that changed its passage, but a correction comes first, so that
// tidying the wording afterwards doesn't hide one.
fn bar_for(span: [Revision], is_changed: fn(Plan, Plan) -> Bool) -> Bar? {
  var bar: Bar? = none
  for i in 1..span.size {
    revision = span[i]
    may_replace = revision.is_correction() or bar?.is_correction != true
    if may_replace and is_changed(span[i - 1].plan, revision.plan) {
      bar = Bar { revision: revision.number, is_correction: revision.is_correction() }
    }
  }

  bar
}

// Returns the ids of the steps that were added, reworded, moved or removed.
fn changed_steps(before: Plan, after: Plan) -> List<Int> {
  diff.items(worded_steps(before), worded_steps(after)).filter_map(change => match change {
    :same(_, _) => none
    :removed(at) => some(before.steps[at].id)
    :added(at) => some(after.steps[at].id)
  })
}

fn worded_steps(plan: Plan) -> List<(Int, Text)> {
  plan.steps.map(step => (step.id, Text(unicode.trim(step.text))))
}
