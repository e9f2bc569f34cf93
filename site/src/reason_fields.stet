// The fields that say why a revision is being issued, and whether it's a correction.
import locale
import ../../share/history { EditKind, Lesson }
import ../../src/classes { Class }
import ../../src/corrections
import ./parts { RevisionStamp }

pub view NoteField(...textarea) {
  <div><label>"What changed, and why" <textarea required ...></textarea></label></div>
}

// Neither kind is chosen to begin with, so that the author has to think about it.
pub view KindField(lesson: Lesson, suggested_since: Int = 1) {
  var kind: EditKind? = none
  var wrong_since = suggested_since
  live number = lesson.latest().number + 1
  live owing = Server.corrections.would_owe(lesson.number, @number, @wrong_since)

  <KindChoice kind={edit @kind}>
    if @owing is some(owing) {
      if owing.is_empty() { " So far, none has." } else { " So far, that's {names_of(owing)}." }
    }
  </KindChoice>
  if @kind == :correction {
    <WrongSinceField lesson={lesson} number={@number} wrong_since={edit @wrong_since}/>
  }
}

// `children` goes on from the hint about a correction.
pub view KindChoice(edit kind: EditKind?, must_correct: Bool = false, children: view()) {
  <fieldset name="kind" class="choices">
    <legend>"Was the old wording wrong?"</legend>
    <label>
      <input
        type="radio"
        name="kind"
        value="improvement"
        aria-label="Improvement"
        required
        disabled={must_correct}
        checked={@kind == :improvement}
        on.change={@kind = :improvement}
      />
      <span>"No, this is an improvement"<small>"Nobody needs to go over it."</small></span>
    </label>
    <label>
      <input
        type="radio"
        name="kind"
        value="correction"
        aria-label="Correction"
        required
        checked={@kind == :correction}
        on.change={@kind = :correction}
      />
      <span>
        "Yes, this is a correction"
        <small>"It will appear against every class that had the wrong wording."children()</small>
      </span>
    </label>
  </fieldset>
}

// Offers the revisions before `number`. Any after `latest_allowed` can't be chosen.
pub view WrongSinceField(
  lesson: Lesson,
  number: Int,
  edit wrong_since: Int,
  latest_allowed: Int? = none,
) {
  <fieldset name="wrong_since" class="choices wrong-since">
    <legend>"Wrong since which revision?"</legend>
    for revision in lesson.revisions if revision.number < number {
      <label>
        <input
          type="radio"
          name="wrong_since"
          value="{revision.number}"
          aria-label="Wrong since revision {revision.number}"
          disabled={latest_allowed is some(limit) and revision.number > limit}
          checked={@wrong_since == revision.number}
          on.change={@wrong_since = revision.number}
        />
        <span>
          <RevisionStamp number={revision.number} is_correction={revision.is_correction()}/>
          " {parts.signed(revision.saved)}"
          <small>{revision.note}</small>
        </span>
      </label>
    }
  </fieldset>
}

pub fn names_of(classes: [Class]) -> Text {
  locale.list(classes.map(it => if it.is_archived {
    "{it.name} (archived)"
  } else {
    Text(it.name)
  }))
}
