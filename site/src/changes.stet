// The wording before and after an edit, with removed words struck out and added ones underlined.
import extra/diff_view
import extra/prose_diff { Paragraph, Row, Span }
import ../../share/plans { Plan }

pub view Changes(before: Plan, after: Plan) {
  live rows = changed_rows(before, after)

  if @rows.is_empty() {
    <p class="muted">"No wording differs."</p>
  } else {
    <diff_view.ProseRows class="changes" rows={@rows} whole_text={true}/>
  }
}

fn changed_rows(before: Plan, after: Plan) -> List<Row> {
  prose_diff.compare(paragraphs(before), paragraphs(after)).filter(row => row.change != :unchanged)
}

fn paragraphs(plan: Plan) -> List<Paragraph> {
  var all = labeled("Title", plan.title)
  all.append(labeled("Aim", plan.aim))
  all.append(labeled("Tool", plan.tools))
  all.append(labeled("Caution", plan.safety))
  for i, step in plan.steps { all.append(labeled("Step", step.text, suffix: " {i + 1}")) }
  all
}

fn labeled(kind: Str, text: Str, suffix: Str = "") -> List<Paragraph> {
  lines = text.lines().filter(line => not line.is_blank())
  lines.map(line => Paragraph {
    kind: :other(kind),
    spans: [Span { text: line }],
    label: "{kind}{suffix}",
  })
}
