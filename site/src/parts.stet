// Small pieces that several screens draw.
import locale
import ../../src/account { Signature }
import ../../src/lessons { Lesson, Revision }

pub fn latest(lesson: Lesson) -> Revision { lesson.revisions[lesson.revisions.size - 1] }

pub fn find_revision(lesson: Lesson, number: Int?) -> Revision? {
  lesson.revisions.first_where(revision => revision.number == number)
}

pub fn signed(signature: Signature) -> Text {
  "{signature.name}, {locale.moment_date(signature.at)}"
}

pub view RevisionStamp(number: Int, is_correction: Bool = false) {
  <span class="rev" class.red={is_correction}>
    if is_correction { "Rev {number} · Correction" } else { "Rev {number}" }
  </span>
}
