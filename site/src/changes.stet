// The wording before and after an edit, with removed words struck out and added ones underlined.
import unicode
import extra/diff_view
import extra/prose_diff { Paragraph, Row, Span }
import ../../share/plans { Plan }

pub view Changes(before: Plan, after: Plan) {
  live rows = changed_rows(before, after)

  if @rows.is_empty() {
    <p class="muted">"No wording differs."</p>
  } else {
    <diff_view.ProseRows class="changes" rows={@rows} whole_text={true}/>
  }
}

fn changed_rows(before: Plan, after: Plan) -> List<Row> {
  prose_diff.compare(paragraphs(before), paragraphs(after)).filter(row => row.change != :unchanged)
}

fn paragraphs(plan: Plan) -> List<Paragraph> {
  var all = by_line("Title", plan.title)
  all.append(by_line("Aim", plan.aim))
  all.append(by_line("Tool", plan.tools))
  all.append(by_line("Caution", plan.safety))

  // Labels aren't compared, so a step stays whole. Otherwise a line could change steps unseen.
  for i, step in plan.steps {
    all.push(paragraph("Step", "Step {i + 1}", unicode.trim(step.text)))
  }

  all
}

fn by_line(kind: Str, text: Str) -> List<Paragraph> {
  text.lines().filter(line => not line.is_blank()).map(line => paragraph(kind, kind, line))
}

fn paragraph(kind: Str, label: Str, text: Str) -> Paragraph {
  Paragraph { kind: :other(kind), spans: [Span { text }], label }
}
