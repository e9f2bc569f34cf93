// All that has been recorded for a class, newest first.
import ../../src/classes { LogEntry }
import ./parts

pub view Logbook(entries: [LogEntry]) {
  <div class="card stack">
    <h2>"Logbook"</h2>
    if entries.is_empty() { <p class="muted">"Nothing has been recorded yet."</p> }
    <ol class="list logbook">
      for entry in entries {
        <li><div><span>{describe(entry)}</span><small>{parts.signed(entry.made)}</small></div></li>
      }
    </ol>
  </div>
}

fn describe(entry: LogEntry) -> Text {
  match entry.event {
    :taught(lesson, revision, day) =>
      "Taught lesson {lesson} from rev {revision} on {parts.taught_day(day)}"
    :mark_taken_back(lesson, revision) => "Took back the mark for lesson {lesson}, rev {revision}"
    :went_over(lesson, correction) =>
      "Went over the correction in lesson {lesson}, rev {correction}"
    :catch_up_taken_back(lesson, correction) =>
      "Took back the catch-up for lesson {lesson}, rev {correction}"
    :let_off(lesson, correction) =>
      "Let the class off the correction in lesson {lesson}, rev {correction}"
    :handed_over(teacher) => "Handed the class to {teacher}"
    :archived => "Archived the class"
    :returned_to_register => "Returned the class to the register"
  }
}
