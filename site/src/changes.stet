// The wording before and after an edit, with removed words struck out and added ones underlined.
import diff
import unicode
import extra/diff_view
import extra/prose_diff { Paragraph, Row, Span }
import ../../share/plans { Plan }
import ./rewrites { Pair }

pub view Changes(before: Plan, after: Plan) {
  live rows = changed_rows(before, after)

  if @rows.is_empty() {
    <p class="muted">"No wording differs."</p>
  } else {
    <diff_view.ProseRows class="changes" rows={@rows} whole_text={true}/>
  }
}

fn changed_rows(before: Plan, after: Plan) -> List<Row> {
  (was, now) = (paragraphs(before), paragraphs(after))

  // These passages are in place if they're one line, and a step is if it keeps its id and its
  // order.
  var in_place = ["Title", "Aim", "Caution"].filter_map(kind => {
    Pair { from: try only_line(was, kind), to: try only_line(now, kind) }
  })

  (old_start, start) = (was.size - before.steps.size, now.size - after.steps.size)
  for change in diff.items(before.steps.map(it => it.id), after.steps.map(it => it.id)) {
    if change is :same(from, to) {
      in_place.push(Pair { from: old_start + from, to: start + to })
    }
  }

  rewrites.compare(was, now, in_place).filter(row => row.change != :unchanged)
}

fn only_line(all: [Paragraph], kind: Str) -> Size? {
  if all.count(it => it.label == kind) == 1 { all.find_where(it => it.label == kind) } else { none }
}

fn paragraphs(plan: Plan) -> List<Paragraph> {
  var all = by_line("Title", plan.title)
  all.append(by_line("Aim", plan.aim))
  all.append(by_line("Tool", plan.tools))
  all.append(by_line("Caution", plan.safety))

  // Labels aren't compared, so a step stays whole. Otherwise a line could change steps unseen.
  for i, step in plan.steps {
    all.push(paragraph("Step", "Step {i + 1}", unicode.trim(step.text)))
  }

  all
}

fn by_line(kind: Str, text: Str) -> List<Paragraph> {
  text.lines().filter(line => not line.is_blank()).map(line => paragraph(kind, kind, line))
}

fn paragraph(kind: Str, label: Str, text: Str) -> Paragraph {
  Paragraph { kind: :other(kind), spans: [Span { text }], label }
}
