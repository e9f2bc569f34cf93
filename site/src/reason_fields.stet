// The fields that say why a revision is being issued.
import locale
import ../../share/history { Lesson }
import ../../src/classes { Class }
import ../../src/corrections
import ../../src/revisions { EditKind }
import ./parts { RevisionStamp }

pub view NoteField(...textarea) {
  <div><label>"What changed, and why" <textarea required ...></textarea></label></div>
}

// Neither kind is chosen to begin with, so that the author has to think about it.
pub view KindField(lesson: Lesson) {
  var kind: EditKind? = none
  var wrong_since = 1
  live number = lesson.latest().number + 1
  live owing = Server.corrections.would_owe(lesson.number, @number, @wrong_since)

  <fieldset name="kind" class="choices">
    <legend>"Was the old wording wrong?"</legend>
    <label>
      <input
        type="radio"
        name="kind"
        value="improvement"
        aria-label="Improvement"
        required
        checked={@kind == :improvement}
        on.change={@kind = :improvement}
      />
      <span>"No, this is an improvement"<small>"Nobody needs to go over it."</small></span>
    </label>
    <label>
      <input
        type="radio"
        name="kind"
        value="correction"
        aria-label="Correction"
        required
        checked={@kind == :correction}
        on.change={@kind = :correction}
      />
      <span>
        "Yes, this is a correction"
        <small>
          "It will appear against every class that had the wrong wording."
          if @owing is some(owing) {
            if owing.is_empty() {
              " So far, none has."
            } else {
              " So far, that's {names_of(owing)}."
            }
          }
        </small>
      </span>
    </label>
  </fieldset>
  if @kind == :correction {
    <WrongSinceField lesson={lesson} number={@number} wrong_since={edit @wrong_since}/>
  }
}

// Offers the revisions before `number`.
view WrongSinceField(lesson: Lesson, number: Int, edit wrong_since: Int) {
  <fieldset name="wrong_since" class="choices wrong-since">
    <legend>"Wrong since which revision?"</legend>
    for revision in lesson.revisions if revision.number < number {
      <label>
        <input
          type="radio"
          name="wrong_since"
          value="{revision.number}"
          aria-label="Wrong since revision {revision.number}"
          checked={@wrong_since == revision.number}
          on.change={@wrong_since = revision.number}
        />
        <span>
          <RevisionStamp number={revision.number} is_correction={revision.is_correction()}/>
          " {parts.signed(revision.saved)}"
          <small>{revision.note}</small>
        </span>
      </label>
    }
  </fieldset>
}

fn names_of(classes: [Class]) -> Text {
  locale.list(classes.map(it => if it.is_archived {
    "{it.name} (archived)"
  } else {
    Text(it.name)
  }))
}
