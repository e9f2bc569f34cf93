// The classes that a correction covers, and recording that one has gone over it.
import icons { Icon }
import widgets/dialog
import widgets/toasts
import ../../src/corrections { Affected, Correction }
import ./changes { Changes }
import ./parts { FlaggedBy, LessonLink }

// A correction that one class has to go over.
pub data Due { correction: Correction, affected: Affected }

pub view AffectedClasses(correction: Correction, on.go_over: Due) {
  <div class="affected">
    <h3 class="eyebrow">"Taught the wrong wording"</h3>
    if correction.classes.is_empty() { <p class="muted">"No class was taught the old wording."</p> }
    <ul class="list">
      for affected in correction.classes key affected.class.id {
        <AffectedRow correction={correction} affected={affected} on.go_over={on.go_over(value)}/>
      }
    </ul>
  </div>
}

view AffectedRow(correction: Correction, affected: Affected, on.go_over: Due) {
  live class = affected.class

  <li>
    <a class="class-tag" href="/classes/{@class.id}">{@class.name}</a>
    <div>
      if affected.is_outstanding {
        <span class="standing red"><Icon name={icons.flag}/>"To go over"</span>
      } else {
        <span class="standing green"><Icon name={icons.check}/>"Caught up"</span>
      }
      <small>
        "{@class.teacher} · {had(affected)}{if @class.is_archived { " · archived" } else { "" }}"
      </small>
    </div>
    if @class.is_mine and affected.is_outstanding {
      <GoOverButton correction={correction} affected={affected} on.go_over={on.go_over(value)}/>
    } else if @class.is_mine {
      <button
        class="ghost small"
        aria-label="Undo going over {subject(correction, affected)}"
        on.click={
          await Server.corrections.take_back(
            @class.id, correction.lesson, correction.revision.number,
          )
        }
      >
        "Undo"
      </button>
    }
  </li>
}

// A list of all that these classes have still to go over, oldest first.
pub view ToGoOver(class_ids: List<Text>, all: [Correction]) {
  live due = all.reversed().flat_map(correction => {
    behind = correction.classes.filter(it => it.is_outstanding and class_ids.has(it.class.id))
    behind.map(affected => (correction, affected))
  })

  var going_over: Due? = none

  if @going_over is some(opened) {
    <GoOverDialog opened={opened} all={all} on.close={@going_over = none}/>
  }
  if @due.is_empty() {
    <p class="standing green"><Icon name={icons.check}/>"No corrections to go over."</p>
    return
  }

  <div class="entry paper is-correction to-go-over">
    <h2 class="red">"{@due.size.with_noun("correction", "corrections")} to go over"</h2>
    <ul class="list">
      for (correction, affected) in @due
          key (affected.class.id, correction.lesson, correction.revision.number) {
        <li>
          <a class="class-tag" href="/classes/{affected.class.id}">{affected.class.name}</a>
          <div>
            <LessonLink number={correction.lesson} title={correction.title}/>
            <p class="note">{correction.revision.note}</p>
            <FlaggedBy revision={correction.revision}/>
            <small>
              "Corrected in rev {correction.revision.number} by {parts.signed(correction.revision.saved)} · they {had(affected)}"
            </small>
          </div>
          if affected.class.is_mine {
            <GoOverButton
              correction={correction}
              affected={affected}
              on.go_over={@going_over = value}
            />
          }
        </li>
      }
    </ul>
  </div>
}

view GoOverButton(correction: Correction, affected: Affected, on.go_over: Due) {
  <button
    class="small"
    aria-label="Go over {subject(correction, affected)}"
    on.click={on.go_over(Due { correction, affected })}
  >
    "Go over…"
  </button>
}

// This is drawn outside the class's row, which goes if the class is let off. The teacher may be in
// the middle of going over it, and is then told why it can't be recorded.
pub view GoOverDialog(opened: Due, all: [Correction], on.close) {
  live correction = all.first_where(it => {
    it.lesson == opened.correction.lesson
      and it.revision.number == opened.correction.revision.number
  }) else opened.correction

  live class = opened.affected.class
  live revision = @correction.revision

  <dialog.Dialog class="roomy" aria-label="Going over a correction" on.close={on.close()}>
    <form
      on.submit={
        await Server.corrections.go_over(@class.id, @correction.lesson, @revision.number)
        toasts.show("Recorded in the class's logbook.", kind: :success)
        on.close()
      }
    >
      <hgroup>
        <h2>"Go over this with {@class.name}"</h2>
        <p>
          "{@correction.lesson}. {@correction.title} · revision {@revision.number} · {parts.signed(@revision.saved)}"
        </p>
      </hgroup>
      <p class="note">{@revision.note}</p>
      <FlaggedBy revision={@revision}/>
      <Changes before={@correction.before} after={@revision.plan}/>
      if @correction.latest > @revision.number {
        <p class="alert warning">
          <span>
            "The plan has been revised again since. "
            <a href="/lessons/{@correction.lesson}?since={opened.affected.revision}">
              "Compare today's wording with what they had."
            </a>
          </span>
        </p>
      }
      <footer>
        <button type="button" on.click={on.close()}>"Not yet"</button>
        <button class="primary">"We've gone over it"</button>
      </footer>
    </form>
  </dialog.Dialog>
}

fn had(affected: Affected) -> Text {
  pin = "had rev {affected.revision} on {parts.taught_day(affected.taught_on)}"
  if affected.went_over is some(number) { "{pin}, went over rev {number}" } else { pin }
}

fn subject(correction: Correction, affected: Affected) -> Text {
  "lesson {correction.lesson} revision {correction.revision.number} with {affected.class.name}"
}
