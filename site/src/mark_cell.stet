// Where one class stands with one lesson.
import icons { Icon }
import ../../src/classes { Class }
import ../../src/marks { Mark }
import ./mark_dialog { MarkDialog }
import ./parts { RevisionStamp }

// `reading` is the revision that the teacher has open, if any.
pub view MarkCell(class: Class, lesson: Int, mark: Mark?, reading: Int? = none) {
  var is_marking = false

  <div class="mark" class.is-behind={mark?.outstanding.is_empty() == false}>
    if mark is some(taught) {
      <Pin mark={taught}/>
      <MarkStatus class={class} mark={taught}/>
    } else if class.is_mine {
      <button
        class="small"
        aria-label="Mark {class.name} taught lesson {lesson}"
        on.click={@is_marking = true}
      >
        "Mark taught"
      </button>
    } else {
      <span class="muted">"Not yet"</span>
    }
  </div>
  if @is_marking {
    <MarkDialog class={class} number={lesson} reading={reading} on.close={@is_marking = false}/>
  }
}

// Leads to the very wording that the class was taught.
view Pin(mark: Mark) {
  <a
    class="pin"
    href="/lessons/{mark.lesson}?revision={mark.revision}"
    data-tip="Read what they were taught"
  >
    <RevisionStamp number={mark.revision}/>
    " "<span class="day">{parts.taught_day(mark.taught_on)}</span>
  </a>
}

view MarkStatus(class: Class, mark: Mark) {
  if not mark.outstanding.is_empty() {
    <a class="standing red" href="/classes/{class.id}">
      <Icon name={icons.flag}/>"{mark.outstanding.size} to go over"
    </a>
  } else if not mark.caught_up.is_empty() {
    <span class="standing green"><Icon name={icons.check}/>"Caught up"</span>
  }
}
