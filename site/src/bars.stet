// Works out where a page's revision bars go. `history` is a lesson's revisions, from the first to
// the one that's shown, and `since` is the number of the one that it's compared with.
import diff
import ../../share/plans { Plan }
import ../../share/history { Revision }
import ./moves
import ./tracing { Method, TracedStep, Wording, of_revision }

pub data Bar { revision: Int, is_correction: Bool }

// `position` counts from 1, and is none for a step that has been removed.
pub data MethodLine { text: Text, position: Int?, bar: Bar? }

pub fn for_passage(history: [Revision], since: Int, text_of: fn(Plan) -> Text) -> Bar? {
  require 1 <= since <= history.size

  wordings = tracing.passage(history, text_of)
  if of_revision(wordings, since) == of_revision(wordings, history.size) { return none }
  bar_for(history, since, wordings, moved_in: [])
}

// Returns the shown revision's steps, with each one that has been removed in its old place.
pub fn method(history: [Revision], since: Int) -> List<MethodLine> {
  require 1 <= since <= history.size

  comparison = Comparison(history, since)
  comparison.order().map(line => match line {
    :shown(at) => MethodLine {
      text: of_revision(history, history.size).plan.steps[at].text,
      position: at + 1,
      bar: if comparison.is_unchanged(at) {
        none
      } else {
        comparison.bar(comparison.now().steps[at])
      },
    }
    :removed(at) => MethodLine {
      text: of_revision(history, since).plan.steps[at].text,
      position: none,
      bar: comparison.bar(comparison.was().steps[at]),
    }
  })
}

// How the shown steps match those of the revision `since`. `sources` has where each of them was.
data Comparison {
  history: [Revision],
  since: Int,
  methods: List<Method>,
  sources: List<Int?>,
  lasting_moves: Map<Int, List<Int>>,
  in_place: List<Int>,
}

fn Comparison.new(history: [Revision], since: Int) -> Comparison {
  methods = tracing.methods(history)
  sources = tracing.sources(of_revision(methods, since), of_revision(methods, history.size))
  lasting_moves = moves.lasting(methods, since)
  in_place = moves.in_place(methods, since, sources, lasting_moves)
  Comparison { history, since, methods, sources, lasting_moves, in_place }
}

fn Comparison.was(self) -> read Method { of_revision(@methods, @since) }

fn Comparison.now(self) -> read Method { of_revision(@methods, @history.size) }

// Whether that shown step reads as it did, and hasn't moved.
fn Comparison.is_unchanged(self, at: Int) -> Bool {
  @sources[at] is some(from)
    and @was().steps[from].wording == @now().steps[at].wording
    and @in_place.has(at)
}

fn Comparison.bar(self, step: TracedStep) -> Bar? {
  wordings = tracing.wordings_of(@methods, step.thread)
  bar_for(@history, @since, wordings, moved_in: @lasting_moves.get(step.thread) else [])
}

// A step of the method that's shown, or one that only the earlier method has.
type Line = shown(at: Int) | removed(at: Int)

fn Comparison.order(self) -> List<Line> {
  old_order = List.filled_by(@was().steps.size, at => some(at))
  diff.items(old_order, @sources).filter_map(change => match change {
    :same(_, at) | :added(at) => some(Line.shown(at))
    :removed(at) => if @sources.has(at) { none } else { some(Line.removed(at)) }
  })
}

// A bar names the newest revision that changed its passage, but a correction comes first, so that
// tidying the wording afterwards doesn't hide one. `moved_in` has revisions' numbers.
fn bar_for(history: [Revision], since: Int, wordings: [Wording], moved_in: [Int]) -> Bar? {
  var plain: Bar? = none
  for number in reverse since + 1..=history.size {
    is_reworded = of_revision(wordings, number) != of_revision(wordings, number - 1)
    if not is_reworded and not moved_in.has(number) { continue }
    if of_revision(history, number).is_correction() and not is_taken_back(wordings, number) {
      return Bar { revision: number, is_correction: true }
    }

    if plain is none { plain = Bar { revision: number, is_correction: false } }
  }

  plain
}

// Whether a later revision left the correction's wording for any from before it.
fn is_taken_back(wordings: [Wording], correction: Int) -> Bool {
  any later in correction + 1..=wordings.size {
    wording = of_revision(wordings, later)
    wording.revision < correction and wording != of_revision(wordings, correction)
  }
}
