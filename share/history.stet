// A lesson and its revisions, as the page is sent them.
import ./plans { Plan }

// Who did something, and when.
pub data Signature { name: Text, at: Moment }

// What a revision is judged to be. For a correction it's the revision since which the plan was
// wrong, and for an improvement it's none.
pub type Assessment = Int?

pub type EditKind = improvement | correction

// A form has an assessment in two fields, and so does the call that it makes. `wrong_since` is
// ignored unless it's a correction.
pub fn chosen_assessment(kind: EditKind?, wrong_since: Int) -> Assessment {
  claim if kind == :correction { result == wrong_since } else { result is none }

  if kind == :correction { wrong_since } else { none }
}

pub data Reassessment { was: Assessment, now: Assessment, reason: Text, made: Signature }

// `wrong_since` is how it stands now. The oldest reassessment comes first.
pub data Revision {
  key number: Int,
  plan: Plan,
  note: Text,
  wrong_since: Assessment,
  restored_from: Int?,
  saved: Signature,
  reassessments: List<Reassessment> = [],
  may_narrow: Bool = false,  // Whether the user may move `wrong_since` later, or withdraw the flag.
}

pub fn Revision.is_correction(self) -> Bool { @wrong_since is not none }

pub fn Revision.issued_wrong_since(self) -> Assessment {
  if @reassessments.first() is some(first) { first.was } else { @wrong_since }
}

// Returns the reassessment that last made it a correction, if any has.
pub fn Revision.flagging(self) -> Reassessment? { @reassessments.last_where(it => it.was is none) }

// The oldest revision comes first.
pub data Lesson { number: Int, revisions: List<Revision> } where revisions.size >= 1

pub fn Lesson.latest(self) -> Revision { @revisions[@revisions.size - 1] }

pub fn Lesson.find(self, number: Int?) -> Revision? {
  @revisions.first_where(revision => revision.number == number)
}

pub fn Lesson.count_reassessments(self) -> Int { @revisions.sum(it => it.reassessments.size) }

// Returns the corrections that cover that revision.
pub fn Lesson.corrections_of(self, revision: Revision) -> List<Revision> {
  repeats = @revisions
    .filter(it => it.number >= revision.number and it.plan.reads_like(revision.plan))
    .map(it => it.number)
  @revisions.filter(it => is_any_wrong(repeats, it.wrong_since, it.number))
}

// Whether any of these revisions is from `since` up to the correction.
pub fn is_any_wrong(revisions: [Int], since: Assessment, correction: Int) -> Bool {
  since is some(first) and revisions.any(number => first <= number < correction)
}

// Whether going from one "wrong since" to another moves it later, or withdraws the flag.
pub fn narrows(was: Assessment, now: Assessment) -> Bool {
  was is some(earlier) and (now is not some(later) or later > earlier)
}
