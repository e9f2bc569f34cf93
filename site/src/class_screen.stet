// One class: what it has to go over, the lessons that it has had, and its logbook.
import calls
import icons { Icon }
import widgets/dialog
import ../../src/classes { Class }
import ../../src/corrections
import ../../src/lessons
import ../../src/marks { Mark }
import ../../src/progress
import ./catching_up { ToGoOver }
import ./class_settings { ClassSettings }
import ./layout { Shell }
import ./logbook { Logbook }
import ./mark_cell { MarkCell }
import ./parts { LessonLink }

view ClassScreen(id: Text) at "/classes/{id}" in Shell {
  live record = await Server.progress.of_class(id)
  live contents = await Server.lessons.contents()
  live every_correction = await Server.corrections.list()
  live entries = await Server.classes.logbook(id)
  live class = @record.class

  <title>"Class {@class.name}"</title>
  <header>
    <hgroup>
      <p class="eyebrow">"Taught by {@class.teacher}"</p><h1>"Class {@class.name}"</h1>
    </hgroup>
  </header>
  if @class.is_archived {
    <p class="alert">"This class is archived, so it isn't in the register."</p>
  }
  <ToGoOver class_ids={[id]} all={@every_correction}/>
  <div class="with-aside">
    <div class="card stack">
      <h2>"{@record.marks.size} of {@contents.size.with_noun("lesson", "lessons")} taught"</h2>
      <ul class="list class-lessons">
        for lesson in @contents {
          mark = parts.mark_for(@record, lesson.number)
          <li>
            <LessonLink number={lesson.number} title={lesson.title}/>
            <MarkCell class={@class} lesson={lesson.number} mark={mark}/>
            if @class.is_mine and mark is some(taught) {
              <TakeBackButton class={@class} mark={taught}/>
            }
          </li>
        }
      </ul>
    </div>
    <div class="stack">
      <Logbook entries={@entries}/>
      if @class.may_manage {
        <ClassSettings class={@class} owed={parts.count_owed(@record)}/>
      }
    </div>
  </div>
}

view TakeBackButton(class: Class, mark: Mark) {
  live decision = calls.deciding_on(mark)

  <button
    class="ghost icon small"
    aria-label="Take back the mark for lesson {mark.lesson}"
    data-tip="Take back this mark"
    on.click={
      is_sure = await dialog.confirm(
        "Take back {class.name}'s mark for lesson {mark.lesson}?",
        detail: "Do this only if it was a mistake. Its catch-ups go with it, and no corrections will appear until you mark the lesson again. The logbook keeps a record.",
        accept: "Take it back",
        is_destructive: true,
      )

      if is_sure { await Server.marks.take_back(class.id, @decision.seen) }
    }
  >
    <Icon name={icons.eraser}/>
  </button>
}
