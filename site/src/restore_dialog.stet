// Bringing back an old revision's wording.
import calls
import widgets/dialog
import widgets/toasts
import ../../share/history { Lesson, Revision }
import ../../src/revisions
import ./changes { Changes }
import ./reason_fields { KindField, NoteField }

pub view RestoreDialog(lesson: Lesson, source: Revision, on.close) {
  live latest = lesson.latest()
  live decision = calls.deciding_on(@latest.number)

  <dialog.Dialog class="roomy" aria-label="Restoring a revision" on.close={on.close()}>
    <form
      on.submit={
        await Server.revisions.restore(lesson.number, source.number, @decision.seen, form)
        toasts.show("Revision {source.number}'s wording has been restored.", kind: :success)
        on.close()
      }
    >
      <h2>"Restore revision {source.number}"</h2>
      <p>
        "Its wording will be issued as revision {@latest.number + 1}. Nothing leaves the history."
      </p>
      <Changes before={@latest.plan} after={source.plan}/>
      for later in lesson.corrections_of(source) {
        <p class="alert warning">
          "This wording is from before the correction in revision {later.number}: {later.note}"
        </p>
      }
      <NoteField name="note"/>
      <KindField lesson={lesson}/>
      <footer>
        <button type="button" on.click={on.close()}>"Cancel"</button>
        <button class="primary">"Restore"</button>
      </footer>
    </form>
  </dialog.Dialog>
}
