// Works out where a page's revision bars go. `history` is a lesson's revisions, from the first to
// the one that's shown, and `since` is the number of the one that it's compared with.
import diff
import ../../share/plans { Plan }
import ../../share/history { Revision }
import ./tracing { Method, Wording }

pub data Bar { revision: Int, is_correction: Bool }

// `position` counts from 1, and is none for a step that has been removed.
pub data MethodLine { text: Text, position: Int?, bar: Bar? }

pub fn for_passage(history: [Revision], since: Int, text_of: fn(Plan) -> Text) -> Bar? {
  require 1 <= since <= history.size

  wordings = tracing.passage(history, text_of)
  if wordings[since - 1] == wordings[history.size - 1] { return none }
  bar_for(history, since, wordings, moves: [])
}

// Returns the shown revision's steps, with each one that has been removed in its old place.
pub fn method(history: [Revision], since: Int) -> List<MethodLine> {
  require 1 <= since <= history.size

  methods = tracing.methods(history)
  (was, now) = (methods[since - 1], methods[history.size - 1])
  (old_steps, steps) = (history[since - 1].plan.steps, history[history.size - 1].plan.steps)
  moves = lasting_moves(methods, since)
  sources = tracing.sources(was, now)
  stayed = in_place(sources, (from, to) => {
    id = now.steps[to].id

    // A step that has taken over another's wording is the first to count as having moved.
    if was.steps[from].id == id { moves.get(id)?.last() else 0 } else { history.size + 1 }
  })

  bars = Map.of(was.steps + now.steps, step => {
    wordings = tracing.wordings_of(methods, step.id)
    (step.id, bar_for(history, since, wordings, moves: moves.get(step.id) else []))
  })

  var lines = List<MethodLine>()
  for change in diff.items(List.filled_by(old_steps.size, at => some(at)), sources) {
    match change {
      :same(_, at) | :added(at) => {
        is_unchanged = sources[at] is some(from)
          and was.steps[from].wording == now.steps[at].wording
          and stayed.has(at)
        bar = if is_unchanged { none } else { bars[now.steps[at].id] }
        lines.push(MethodLine { text: steps[at].text, position: at + 1, bar })
      }
      :removed(at) => if not sources.has(at) {
        bar = bars[was.steps[at].id]
        lines.push(MethodLine { text: old_steps[at].text, position: none, bar })
      }
    }
  }

  lines
}

// A bar names the newest revision that changed its passage, but a correction comes first, so that
// tidying the wording afterwards doesn't hide one. `moves` has revisions' numbers.
fn bar_for(history: [Revision], since: Int, wordings: [Wording], moves: [Int]) -> Bar? {
  var plain: Bar? = none
  for i in reverse since..history.size {
    revision = history[i]
    if wordings[i] == wordings[i - 1] and not moves.has(revision.number) { continue }
    if revision.is_correction() and not is_taken_back(wordings, revision.number) {
      return Bar { revision: revision.number, is_correction: true }
    }

    if plain is none {
      plain = Bar { revision: revision.number, is_correction: false }
    }
  }

  plain
}

// Whether a later revision left that one's wording for any from before it.
fn is_taken_back(wordings: [Wording], number: Int) -> Bool {
  wordings[number..].any(later => later.revision < number and later != wordings[number - 1])
}

// Returns the revisions that added each step or moved it, by its id. A move only counts while the
// step is still on its new side of one that it passed.
fn lasting_moves(methods: [Method], since: Int) -> Map<Int, List<Int>> {
  var moves = Map<Int, List<Int>>()
  shown = methods[methods.size - 1]
  for i in since..methods.size {
    (before, after) = (methods[i - 1], methods[i])
    for change in diff.items(before.steps, after.steps) {
      :added(at) = change else continue
      id = after.steps[at].id
      counts = not before.positions.has(id) or before.steps.any(other => {
        side = after.is_ahead(id, other.id) else return false
        before.is_ahead(id, other.id) != side and shown.is_ahead(id, other.id) == side
      })

      if counts { moves.get_or_insert(id, []).push(i + 1) }
    }
  }

  moves
}

// Returns the positions of the steps that haven't moved, given where each one was. Of two that have
// changed sides, it's the one with the later `last_move` that has.
fn in_place(sources: [Int?], last_move: fn(Int, Int) -> Int) -> List<Int> {
  pairs = List
    .filled_by(sources.size, to => sources[to].map(from => (from, Int(to))))
    .filter_map(it => it)
  var stayed = List<(Int, Int)>()
  for (from, to) in pairs.sorted_by(it => last_move(it.0, it.1)) {
    if stayed.all(other => (other.0 < from) == (other.1 < to)) { stayed.push((from, to)) }
  }

  stayed.map(it => it.1)
}
