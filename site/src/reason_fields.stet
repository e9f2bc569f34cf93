// The fields that say why a revision is being issued.
import locale
import ../../src/progress

pub view NoteField(...textarea) {
  <div><label>"What changed, and why" <textarea required ...></textarea></label></div>
}

// Neither kind is chosen to begin with, since a forgotten flag can't be added later.
pub view KindField(lesson: Int) {
  live standings = Server.progress.of_lesson(lesson)
  live taught =
    (@standings else []).filter(it => it.mark is not none).map(it => Text(it.class.name))

  <fieldset name="kind" class="choices">
    <legend>"Was the old wording wrong?"</legend>
    <label>
      <input type="radio" name="kind" value="improvement" aria-label="Improvement" required/>
      <span>"No, this is an improvement"<small>"Nobody needs to go over it."</small></span>
    </label>
    <label>
      <input type="radio" name="kind" value="correction" aria-label="Correction" required/>
      <span>
        "Yes, this is a correction"
        <small>
          "It will appear against every class that had an earlier revision."
          if not @taught.is_empty() { " So far, that's {locale.list(@taught)}." }
        </small>
      </span>
    </label>
  </fieldset>
}
