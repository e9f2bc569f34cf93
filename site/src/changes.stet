// The wording before and after an edit, with removed words struck out and added ones underlined.
import extra/diff_view
import extra/prose_diff { Paragraph, Row, Span }
import ../../share/plans { Plan }

pub view Changes(before: Plan, after: Plan) {
  live rows = prose_diff.compare(paragraphs(before), paragraphs(after)).filter(is_changed)

  if @rows.is_empty() {
    <p class="muted">"No wording differs."</p>
  } else {
    <diff_view.ProseRows class="changes" rows={@rows} whole_text={true}/>
  }
}

// A step that has only been renumbered doesn't count, but one that has become a caution does.
fn is_changed(row: Row) -> Bool {
  row.change != :unchanged
    or (row.old_label is some(old_label) and old_label.cut(' ').0 != row.label.cut(' ').0)
}

fn paragraphs(plan: Plan) -> List<Paragraph> {
  var all = labeled("Title", plan.title)
  all.append(labeled("Aim", plan.aim))
  all.append(labeled("Tools", plan.tools))
  all.append(labeled("Caution", plan.safety))
  for i, step in plan.steps { all.append(labeled("Step {i + 1}", step.text)) }
  all
}

fn labeled(label: Str, text: Str) -> List<Paragraph> {
  text.lines()
    .filter(line => not line.is_blank())
    .map(line => Paragraph { kind: :numbered(1), spans: [Span { text: line }], label: Text(label) })
}
