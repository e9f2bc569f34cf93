// Works out which corrections cover a class, and so which it owes. None of that is saved, so no
// mutation can forget to add one. valid.stet says the same plainly, for the claims.
part of state

// A correction that covers a class. `source` is why: the pin if the correction covers that, or else
// the earliest catch-up that it covers.
pub data Cover { correction: Int, source: Int }

// A revision whose wording a class knows. `source` is the one that it learned that wording from,
// which is either the same revision or an earlier one that reads the same.
data Known { revision: Int, source: Int }

// Returns the pin, and then each revision that the class has gone over, from the earliest.
pub fn Teaching.learned(self) -> List<Int> {
  claim every number: Int { result.has(number) == @has_learned(number) }
  claim result.first() == @revision and every i in 1..result.size {
    every j in 1..=i { result[j] <= result[i] }
  }

  [@revision] + @catch_ups.keys().sorted()
}

// Whether the class would owe the revision `number`, if that were wrong since `since`. To ask
// whether it owes it now, pass the revision's `wrong_since`.
pub fn State.would_owe(self, class_id: Str, lesson: Int, number: Int, since: Assessment) -> Bool {
  claim result
    == (@teachings.row((class_id, lesson)) is some(mark)
      and @reaches(lesson, number, since, mark)
      and not mark.catch_ups.has(number))

  @teachings.read((class_id, lesson), teaching => {
    not teaching.catch_ups.has(number) and @would_cover(lesson, number, since, teaching.learned())
  }) == true
}

// Whether the revision `number` would cover any of `learned`, if it were wrong since `since`.
pub fn State.would_cover(
  self,
  lesson: Int,
  number: Int,
  since: Assessment,
  learned: [Int],
) -> Bool {
  claim result == any it in learned { @is_within(lesson, number, since, it) }

  first = since else return false
  if is_any_wrong(learned, first, number) { return true }
  earlier = learned.filter(it => it < first)
  if earlier.is_empty() { return false }
  wrong = @numbers_after(lesson, first - 1).filter(it => it < number)
  repeats = @repeats_of(lesson, earlier, wrong)
  prove repeats.first() is not some(repeat)
    or (learned.has(repeat.source) and @is_within(lesson, number, since, repeat.source))
  not repeats.is_empty()
}

// Returns the corrections that cover a class with this mark.
pub fn State.covering(self, lesson: Int, teaching: Teaching) -> List<Cover> {
  claim every it in result { @is_source(lesson, it.correction, teaching, it.source) }
  claim every number: Int {
    if @reaches(lesson, number, @assessment(lesson, number), teaching) {
      any it in result { it.correction == number }
    }
  }

  learned = teaching.learned()
  earliest = learned.min() else panic("it has the pin")
  later = @numbers_after(lesson, earliest)

  // Comparing plans is slow, and only matters if a correction is wrong since a later revision.
  may_miss_it =
    later.any(number => @wrong_since(lesson, number) is some(since) and since > earliest)
  known = learned.map(it => Known { revision: it, source: it })
    + if may_miss_it { @repeats_of(lesson, learned, later) } else { [] }

  // Whenever a correction covers something learned, `known` has that source or a better one for it.
  prove every number: Int, source: Int {
    if teaching.has_learned(source) and @covers(lesson, number, source) {
      later.has(number) and @assessment(lesson, number) is some(since) and any it in known {
        since <= it.revision < number
          and (it.source == teaching.revision
            or (source != teaching.revision and it.source <= source))
      }
    }
  }

  var found = List<Cover>()
  for done, number in later {
    invariant every earlier in later[..done] {
      if @reaches(lesson, earlier, @assessment(lesson, earlier), teaching) {
        any it in found { it.correction == earlier }
      }
    }

    since = @wrong_since(lesson, number) else continue
    if source_of(known, teaching.revision, since, number) is some(source) {
      found.push(Cover { correction: number, source })
    }
  }

  found
}

// Returns none if the correction covers none of the revisions that the class knows.
fn source_of(known: [Known], pin: Int, since: Int, correction: Int) -> Int? {
  proved require known.has(Known { revision: pin, source: pin })
  claim if result is some(source) {
    any it in known { since <= it.revision < correction and it.source == source }
  }

  claim every it in known {
    if since <= it.revision < correction {
      result is some(source) and (source == pin or (it.source != pin and source <= it.source))
    }
  }

  if since <= pin < correction { return pin }
  sources = known.filter(it => since <= it.revision < correction).map(it => it.source)
  if sources.has(pin) { pin } else { sources.min() }
}

// Returns each of `numbers` that reads the same as an earlier revision in `learned`, whose source
// is the first in `learned` that does.
fn State.repeats_of(self, lesson: Int, learned: [Int], numbers: [Int]) -> List<Known> {
  claim every it in result {
    numbers.has(it.revision)
      and learned.has(it.source)
      and it.source < it.revision
      and @read_the_same(lesson, it.source, it.revision)
  }

  claim every number in numbers {
    every i, source in learned {
      if source < number and @read_the_same(lesson, source, number) {
        any it in result {
          it.revision == number and any j in 0..=i { it.source == learned[j] }
        }
      }
    }
  }

  // Fingerprints save comparing every pair, but take longer than comparing with just one plan.
  has_several = learned.size > 1
  sources = learned.map(it => (it, if has_several { @fingerprint(lesson, it) } else { none }))
  numbers.filter_map(number => {
    wanted = if has_several { @fingerprint(lesson, number) } else { none }
    (source, _) = try sources.first_where(((it, fingerprint)) => {
      it < number and fingerprint == wanted and @have_same_wording(lesson, it, number)
    })

    Known { revision: number, source }
  })
}

fn State.fingerprint(self, lesson: Int, number: Int) -> u64? {
  @revisions.read((lesson, number), it => it.plan.fingerprint())
}

fn State.have_same_wording(self, lesson: Int, one: Int, other: Int) -> Bool {
  claim result == @read_the_same(lesson, one, other)

  @revisions.read((lesson, one), a => {
    @revisions.read((lesson, other), b => a.plan.reads_like(b.plan)) == true
  }) == true
}

fn State.numbers_after(self, lesson: Int, pin: Int) -> List<Int> {
  claim every number: Int {
    result.has(number) == (number > pin and @revisions.row((lesson, number)) is not none)
  }

  keys = @revisions.keys_in(:under(lesson))
  prove every number: Int {
    if @revisions.row((lesson, number)) is not none { keys.has((lesson, number)) }
  }

  keys.map(key => key.1).filter(number => number > pin)
}
