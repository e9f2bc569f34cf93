// The notice in which an outdated form shows what has been saved since it began.
import ../../share/history { Lesson, Revision }
import ./assessments { ReassessmentLine }
import ./history_screen { RevisionEntry }

pub view OutdatedNotice(children: view()) {
  <div class="outdated stack" role="alert">children()</div>
}

pub view NewRevision(lesson: Lesson, revision: Revision) {
  <div class="entry paper" class.is-correction={revision.is_correction()}>
    <RevisionEntry lesson={lesson} revision={revision}/>
  </div>
}

// `known` is how many the revision had when the form began.
pub view NewReassessments(revision: Revision, known: Int) {
  <ol class="list">
    for i, entry in revision.reassessments if i >= known key i { <ReassessmentLine entry={entry}/> }
  </ol>
}
