// Works out which steps of a method have moved. `methods` has one for each revision, from the first
// to the one that's shown, and `since` is the number of the one that it's compared with.
import diff
import ./tracing { Method, of_revision }

// Returns the numbers of the revisions that added each step or moved it, by its thread. A move only
// counts while the step is still on its new side of one that it passed.
pub fn lasting(methods: [Method], since: Int) -> Map<Int, List<Int>> {
  var moves = Map<Int, List<Int>>()
  shown = of_revision(methods, methods.size)
  for number in since + 1..=methods.size {
    (before, after) = (of_revision(methods, number - 1), of_revision(methods, number))
    for change in diff.items(before.steps, after.steps) {
      :added(at) = change else continue
      thread = after.steps[at].thread
      counts = not before.positions.has(thread) or before.steps.any(other => {
        side = after.is_ahead(thread, other.thread) else return false
        before.is_ahead(thread, other.thread) != side
          and shown.is_ahead(thread, other.thread) == side
      })

      if counts { moves.get_or_insert(thread, []).push(number) }
    }
  }

  moves
}

// A step that's in both methods, with its position in each. `placed_in` is the last revision that's
// known to have put it there.
data Kept { from: Int, to: Int, placed_in: Int, has_taken_over: Bool }

// Returns the positions of the shown steps that haven't moved. `sources` has where each was, and
// `moves` is what `lasting` returns.
pub fn in_place(
  methods: [Method],
  since: Int,
  sources: [Int?],
  moves: Map<Int, List<Int>>,
) -> List<Int> {
  was = of_revision(methods, since)
  var kept = List<Kept>()
  for to, step in of_revision(methods, methods.size).steps {
    from = sources[to] else continue

    // If it has taken over another step's wording, its own moves don't say how that got here.
    has_taken_over = was.steps[from].thread != step.thread
    last_move = if has_taken_over { none } else { moves.get(step.thread)?.last() }
    kept.push(Kept { from, to, placed_in: last_move else since, has_taken_over })
  }

  // Of two steps that have changed sides, the one that has moved is the one that has taken over a
  // wording, or else the one that was placed later.
  kept.sort_by(it => (it.has_taken_over, it.placed_in))
  var stayed = List<Kept>()
  for step in kept {
    if stayed.all(other => (other.from < step.from) == (other.to < step.to)) { stayed.push(step) }
  }

  stayed.map(it => it.to)
}
