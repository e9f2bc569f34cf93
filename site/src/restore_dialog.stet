// Bringing back an old revision's wording.
import calls
import extra/text_order
import widgets/dialog
import widgets/toasts
import ../../share/history { Lesson, Revision }
import ../../src/classes { Class }
import ../../src/corrections { Correction }
import ../../src/lessons
import ../../src/reassessments
import ../../src/revisions
import ./changes { Changes }
import ./outdated_notice { NewReassessments, NewRevision, OutdatedNotice }
import ./reason_fields { KindField, NoteField, names_of }

pub view RestoreDialog(lesson: Lesson, source: Revision, all: [Correction], on.close) {
  live latest = lesson.latest()
  live decision = calls.deciding_on(@latest.number)
  live warnings = lesson.corrections_of(source)
  live warned_of = @warnings.map(it => it.number)
  var is_withdrawing = false
  var opened = lesson
  live is_outdated = lesson.revisions.size != @opened.revisions.size
    or lesson.count_reassessments() != @opened.count_reassessments()

  // This catches up after an outdated refusal. It isn't a second `deciding_on`, since the first
  // would cancel any of its changes that were ten minutes old.
  var seen_reassessments = lesson.count_reassessments()

  <dialog.Dialog class="roomy" aria-label="Restoring a revision" on.close={on.close()}>
    <form
      on.submit={
        if @is_withdrawing {
          await Server.reassessments.restore_and_withdraw(
            lesson.number, source.number, @decision.seen, @seen_reassessments, @warned_of, form,
          ) catch e {
            if e.code == "changed_elsewhere" {
              // The page isn't refreshed until after this.
              refreshed = await Server.lessons.get(lesson.number)
              @seen_reassessments = refreshed.count_reassessments()
            }

            fail e
          }
        } else {
          await Server.revisions.restore(lesson.number, source.number, @decision.seen, form)
        }

        toasts.show("Revision {source.number}'s wording has been restored.", kind: :success)
        on.close()
      }
    >
      <h2>"Restore revision {source.number}"</h2>
      <p>
        "Its wording will be issued as revision {@latest.number + 1}. Nothing leaves the history."
      </p>
      <Changes before={@latest.plan} after={source.plan}/>
      for later in @warnings {
        <p class="alert warning">
          "This wording is from before the correction in revision {later.number}: {later.note}"
        </p>
      }
      if not @warnings.is_empty() {
        <WithdrawField warnings={@warnings} is_ticked={edit @is_withdrawing}/>
        if @is_withdrawing {
          <p class="let-off" role="status">
            "{let_off(all, lesson.number, @warned_of)} will be let off."
          </p>
        }
      }
      <NoteField name="note"/>
      <KindField lesson={lesson} suggested_since={source.number + 1}/>
      if @is_withdrawing and @is_outdated {
        <OutdatedNotice>
          <h3>"This lesson changed while you had the form open"</h3>
          for i, revision in lesson.revisions {
            as_opened: read Revision? = @opened.revisions.get(i)
            if as_opened is none { <NewRevision lesson={lesson} revision={revision}/> }
            known = as_opened?.reassessments.size else 0
            if revision.reassessments.size > known {
              <p class="eyebrow">"Revision {revision.number} was reassessed"</p>
              <NewReassessments revision={revision} known={known}/>
            }
          }
        </OutdatedNotice>
      }
      <footer>
        <button type="button" on.click={on.close()}>"Cancel"</button>
        <button class="primary">"Restore"</button>
      </footer>
    </form>
  </dialog.Dialog>
}

// A tick stays if a colleague's correction comes after it, so the box can always be unticked.
view WithdrawField(warnings: [Revision], edit is_ticked: Bool) {
  live barred = warnings.filter(it => not it.may_narrow)

  <div class="choices">
    <label>
      // A tick that came back after a reload could be for other warnings, so it isn't stored.
      <input
        type="checkbox"
        aria-label="Withdraw these corrections too"
        data-never-store=""
        disabled={not @is_ticked and not @barred.is_empty()}
        checked={edit @is_ticked}
      />
      <span>"Withdraw these corrections too"</span>
    </label>
    for correction in @barred {
      <small>
        "Only {correction.saved.name} or the head of department can withdraw revision {correction.number}'s flag."
      </small>
    }
  </div>
}

// Names the classes that owe any of these corrections.
fn let_off(all: [Correction], lesson: Int, numbers: [Int]) -> Text {
  var by_id = Map<Text, Class>()
  for correction in all {
    if correction.lesson != lesson or not numbers.has(correction.revision.number) { continue }
    for it in correction.classes {
      if it.is_outstanding { by_id[it.class.id] = it.class }
    }
  }

  var owing = by_id.values()
  text_order.sort_by(edit owing, class => class.name)
  if owing.is_empty() { "No class" } else { names_of(owing) }
}
