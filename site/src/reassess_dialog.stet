// Flagging a past revision as a correction, moving its "wrong since", or withdrawing the flag.
import calls
import widgets/dialog
import widgets/toasts
import ../../share/history { Assessment, EditKind, Lesson, Revision, chosen_assessment }
import ../../src/classes { Class }
import ../../src/corrections
import ../../src/reassessments
import ./assessments
import ./outdated_notice { NewReassessments, OutdatedNotice }
import ./reason_fields { KindChoice, WrongSinceField, names_of }

pub view ReassessDialog(lesson: Lesson, revision: Revision, on.close) {
  live decision = calls.deciding_on(Int(revision.reassessments.size))
  live latest_allowed = if revision.may_narrow { none } else { revision.wrong_since }

  // These don't follow the revision, so a colleague's reassessment leaves the choices alone.
  var known = revision.reassessments.size
  var kind: EditKind? = :correction
  var wrong_since = revision.wrong_since else 1

  <dialog.Dialog class="roomy" aria-label="Reassessing a revision" on.close={on.close()}>
    <form
      key={revision.number}
      on.submit={
        await Server.reassessments.reassess(lesson.number, revision.number, @decision.seen, form)
        toasts.show("Revision {revision.number} has been reassessed.", kind: :success)
        on.close()
      }
    >
      <hgroup>
        <h2>"Reassess revision {revision.number}"</h2>
        <p>"It's now {assessments.describe(revision.wrong_since)}. Its wording won't change."</p>
      </hgroup>
      <p class="note">{revision.note}</p>
      if @latest_allowed is not none {
        <p class="alert">
          "Only {revision.saved.name} or the head of department can move “wrong since” later, or withdraw the flag."
        </p>
      }
      <KindChoice kind={edit @kind} must_correct={@latest_allowed is not none}></KindChoice>
      if @kind == :correction {
        <WrongSinceField
          lesson={lesson}
          number={revision.number}
          wrong_since={edit @wrong_since}
          latest_allowed={@latest_allowed}
        />
      }
      <Forecast
        lesson={lesson.number}
        revision={revision}
        assessment={chosen_assessment(@kind, @wrong_since)}
      />
      <div><label>"Reason" <textarea name="reason" required></textarea></label></div>
      if revision.reassessments.size > @known {
        <OutdatedNotice>
          <h3>"This revision was reassessed while you had the form open"</h3>
          <NewReassessments revision={revision} known={@known}/>
        </OutdatedNotice>
      }
      <footer>
        <button type="button" on.click={on.close()}>"Cancel"</button>
        <button class="primary">"Reassess"</button>
      </footer>
    </form>
  </dialog.Dialog>
}

// Names the classes for which that assessment would change something.
view Forecast(lesson: Int, revision: Revision, assessment: Assessment) {
  live owing = Server.corrections.would_owe(lesson, revision.number, revision.wrong_since)
  live would_owe = Server.corrections.would_owe(lesson, revision.number, assessment)

  <div class="forecast" role="status">
    if (@owing, @would_owe) is (some(before), some(after)) {
      <p>"{only_in(after, before)} will begin to owe it."</p>
      <p>"{only_in(before, after)} will be let off."</p>
    } else {
      <p class="muted">
        {@owing.failure?.message else @would_owe.failure?.message else "Finding the classes…"}
      </p>
    }
  </div>
}

fn only_in(these: [Class], others: [Class]) -> Text {
  found = these.filter(class => not others.any(it => it.id == class.id))
  if found.is_empty() { "No class" } else { names_of(found) }
}
