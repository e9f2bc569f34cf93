// Marking a class taught: on which day, and from which revision.
import time
import widgets/dialog
import widgets/toasts
import ../../share/history { Lesson, Revision }
import ../../src/classes { Class }
import ../../src/lessons
import ../../src/marks
import ./parts { RevisionStamp, local_day }

// `reading` is the revision that the teacher has open, if any.
pub view MarkDialog(class: Class, number: Int, reading: Int?, on.close) {
  live lesson = Server.lessons.get(number)

  <dialog.Dialog class="roomy" aria-label="Marking a class taught" on.close={on.close()}>
    if @lesson is some(lesson) {
      <MarkForm class={class} lesson={lesson} reading={reading} on.close={on.close()}/>
    } else {
      <p class="muted">{@lesson.failure?.message else "Fetching the lesson…"}</p>
    }
  </dialog.Dialog>
}

view MarkForm(class: Class, lesson: Lesson, reading: Int?, on.close) {
  var today = local_day(Clock.now())
  var day = @today

  // This doesn't follow the lesson, so a revision that arrives meanwhile is never chosen for them.
  var suggested = likely_revision(lesson, @day, reading)

  // The teacher's own choice stands on any day that offers it.
  var picked: Int? = none
  live is_offered = lesson.find(@picked) is some(revision) and existed_on(revision, @day)
  live chosen = if @is_offered { @picked } else { @suggested }

  fn save(revision: Int) {
    await Server.marks.mark_taught(class.id, lesson.number, revision, @day)
    toasts.show("{class.name} is pinned to revision {revision}.", kind: :success)
  }

  // allow(unchecked-edit): it adds a mark, and the day and the revision are only suggested.
  <form
    on.submit={
      await save(form)
      on.close()
    }
  >
    <hgroup>
      <h2>"Mark {class.name} taught"</h2>
      <p>"{lesson.number}. {lesson.latest().plan.title}"</p>
    </hgroup>
    <div>
      <label>
        "Taught on"
        <input
          type="date"
          required
          max="{@today}"
          value={edit @day}
          on.change={@suggested = likely_revision(lesson, @day, reading)}
        />
      </label>
    </div>
    if was_revised_on(lesson, @day) {
      <p class="alert warning">
        "The plan was revised that day. Check which wording the class had."
      </p>
    }
    <fieldset name="revision" class="choices">
      <legend>"Which revision did they receive?"</legend>
      for revision in lesson.revisions.reversed() if existed_on(revision, @day) {
        <label>
          <input
            type="radio"
            name="revision"
            value="{revision.number}"
            aria-label="Revision {revision.number}"
            required
            checked={@chosen == revision.number}
            on.change={@picked = revision.number}
            on.click={@picked = revision.number}  // Confirming the suggestion isn't a change.
          />
          <span>
            <RevisionStamp number={revision.number} is_correction={revision.is_correction()}/>
            " {parts.signed(revision.saved)}"
            <small>{revision.note}</small>
          </span>
        </label>
      }
    </fieldset>
    <footer>
      <button type="button" on.click={on.close()}>"Cancel"</button>
      <button class="primary">"Pin to this revision"</button>
    </footer>
  </form>
}

// Returns none if the plan changed that day, since a guess that's too new would hide a correction.
fn likely_revision(lesson: Lesson, day: time.Date, reading: Int?) -> Int? {
  in_use = (try lesson.revisions.last_where(revision => existed_on(revision, day))).number
  if reading is some(number) and number < in_use { return number }
  if was_revised_on(lesson, day) { none } else { in_use }
}

// A plan may have been in use on paper before its first revision was typed in.
fn existed_on(revision: Revision, day: time.Date) -> Bool {
  revision.number == 1 or local_day(revision.saved.at) <= day
}

fn was_revised_on(lesson: Lesson, day: time.Date) -> Bool {
  lesson.revisions.any(revision => revision.number > 1 and local_day(revision.saved.at) == day)
}
