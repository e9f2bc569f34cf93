// A lesson's record of revisions, newest first.
import icons { Icon }
import locale
import ../../share/history { Lesson, Revision }
import ../../src/corrections { Correction }
import ../../src/lessons
import ./assessments { Assessments }
import ./catching_up { AffectedClasses, Due, GoOverDialog }
import ./changes { Changes }
import ./layout { Shell }
import ./parts { RevisionStamp, WrongSince }
import ./reassess_dialog { ReassessDialog }
import ./restore_dialog { RestoreDialog }

view HistoryScreen(number: Int) at "/lessons/{number}/history" in Shell {
  live lesson = await Server.lessons.get(number)
  live every_correction = await Server.corrections.list()
  live current = @lesson.latest().plan
  var restoring: Revision? = none
  var reassessing: Int? = none
  var going_over: Due? = none

  <title>"History of {number}. {@current.title}"</title>
  <a class="back" href="/lessons/{number}"><Icon name={icons.arrow_left}/>"Back to the lesson"</a>
  <header>
    <hgroup>
      <p class="eyebrow">"Record of revisions"</p><h1>"{number}. {@current.title}"</h1>
    </hgroup>
  </header>
  <ol class="entries">
    for revision in @lesson.revisions.reversed() {
      <li class="entry paper" class.is-correction={revision.is_correction()}>
        <div class="stack">
          <RevisionEntry lesson={@lesson} revision={revision}/>
          <Assessments revision={revision}/>
          <div class="row">
            <a class="button small" href="/lessons/{number}?revision={revision.number}">
              "Read revision {revision.number}"
            </a>
            if not revision.plan.reads_like(@current) {
              <button
                class="small"
                aria-label="Restore revision {revision.number}"
                on.click={@restoring = revision}
              >
                <Icon name={icons.rotate_ccw}/>"Restore…"
              </button>
            }
            if revision.number > 1 {
              <button
                class="small"
                aria-label="Reassess revision {revision.number}"
                on.click={@reassessing = revision.number}
              >
                <Icon name={icons.flag}/>"Reassess…"
              </button>
            }
          </div>
        </div>
        found: read Correction? = @every_correction.first_where(
          it => it.lesson == number and it.revision.number == revision.number
        )
        if found is some(correction) {
          <AffectedClasses correction={correction} on.go_over={@going_over = value}/>
        }
      </li>
    }
  </ol>
  if @going_over is some(due) {
    <GoOverDialog opened={due} all={@every_correction} on.close={@going_over = none}/>
  }
  if @restoring is some(source) {
    <RestoreDialog
      lesson={@lesson}
      source={source}
      all={@every_correction}
      on.close={@restoring = none}
    />
  }
  if @lesson.find(@reassessing) is some(revision) {
    <ReassessDialog
      key={revision.number}
      lesson={@lesson}
      revision={revision}
      on.close={@reassessing = none}
    />
  }
}

// Who made an edit, why, and what it did to the wording.
pub view RevisionEntry(lesson: Lesson, revision: Revision) {
  <div class="row">
    <RevisionStamp number={revision.number} is_correction={revision.is_correction()}/>
    <WrongSince revision={revision}/>
    <strong class="author">{revision.saved.name}</strong>
    <span class="muted">{locale.date_time(revision.saved.at)}</span>
    if revision.restored_from is some(source) {
      <span class="badge">"Restores revision {source}"</span>
    }
  </div>
  <p class="note">{revision.note}</p>
  if lesson.find(revision.number - 1) is some(previous) {
    <Changes before={previous.plan} after={revision.plan}/>
  }
}
