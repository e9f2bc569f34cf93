// A lesson and its revisions, as the page is sent them.
import ./plans { Plan }

// Who did something, and when.
pub data Signature { name: Text, at: Moment }

pub data Revision {
  key number: Int,
  plan: Plan,
  note: Text,
  is_correction: Bool,
  restored_from: Int?,
  saved: Signature,
}

// The oldest revision comes first.
pub data Lesson { number: Int, revisions: List<Revision> } where revisions.size >= 1

pub fn Lesson.latest(self) -> Revision { @revisions[@revisions.size - 1] }

pub fn Lesson.find(self, number: Int?) -> Revision? {
  @revisions.first_where(revision => revision.number == number)
}
