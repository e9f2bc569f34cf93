// How a revision was issued, and the second thoughts about it since.
import locale
import ../../share/history { Assessment, Reassessment, Revision }

// Draws nothing for a revision that has never been reassessed.
pub view Assessments(revision: Revision) {
  if revision.reassessments.is_empty() { return }

  <ol class="list assessments">
    <li>"{revision.saved.name} issued this as {describe(revision.issued_wrong_since())}."</li>
    for i, entry in revision.reassessments key i { <ReassessmentLine entry={entry}/> }
  </ol>
}

pub view ReassessmentLine(entry: Reassessment) {
  <li>
    <div>
      <span>
        <strong>{entry.made.name}</strong>
        " changed it from {describe(entry.was)} to {describe(entry.now)}."
      </span>
      <p class="reason">{entry.reason}</p>
      <small>{locale.date_time(entry.made.at)}</small>
    </div>
  </li>
}

pub fn describe(assessment: Assessment) -> Text {
  if assessment is some(since) {
    "a correction (wrong since rev {since})"
  } else {
    "an improvement"
  }
}
