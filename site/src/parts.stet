// Small pieces that several screens draw.
import locale
import time
import ../../share/history { Revision, Signature }
import ../../src/classes { Class }
import ../../src/marks { Mark }
import ../../src/progress { ClassRecord }

pub fn local_day(at: Moment) -> time.Date { locale.local_date(at) else time.date(at) }

var this_year = local_day(Clock.now()).year

// A page may be left open over New Year.
task follow_year {
  loop {
    await sleep(1m)
    @this_year = local_day(Clock.now()).year
  }
}

pub fn taught_day(day: time.Date) -> Text {
  locale.date(day, if day.year == @this_year { :month_and_day } else { :medium })
}

pub fn signed(signature: Signature) -> Text {
  "{signature.name}, {locale.moment_date(signature.at)}"
}

pub fn whose(class: Class) -> Text {
  if class.is_mine { "Your class" } else { class.teacher }
}

pub fn mark_for(record: ClassRecord, lesson: Int) -> Mark? {
  record.marks.first_where(mark => mark.lesson == lesson)
}

pub fn count_owed(record: ClassRecord) -> Int { record.marks.sum(mark => mark.outstanding.size) }

pub view RevisionStamp(number: Int, is_correction: Bool = false) {
  <span class="rev" class.red={is_correction}>
    if is_correction { "Rev {number} · Correction" } else { "Rev {number}" }
  </span>
}

pub view WrongSince(revision: Revision) {
  if revision.wrong_since is some(since) {
    <span class="since red">"Wrong since rev {since}"</span>
  }
}

// Who flagged a correction and why, if that was after it was issued.
pub view FlaggedBy(revision: Revision) {
  if revision.flagging() is some(flagging) {
    <p class="flagged">
      <span class="red">"Flagged as a correction by {signed(flagging.made)}: "</span>
      {flagging.reason}
    </p>
  }
}

pub view LessonLink(number: Int, title: Str) {
  <a class="lesson-link" href="/lessons/{number}">
    <span class="numeral">"{number}"</span>" {title}"
  </a>
}
