// Follows each passage of a plan through a lesson's revisions. `history` starts at the first.
import unicode
import ../../share/plans { Plan }
import ../../share/history { Revision }

// A history, and each list that's made from one here, has an item for each revision from the first.
pub fn of_revision<T>(items: [T], number: Int) -> read T { items[number - 1] }

// A wording is known by where it first appeared, so two are equal if they read the same. `position`
// is a step's, and is none for any other passage, or for a step that isn't in the plan.
pub data Wording { revision: Int, position: Int? = none }

// A step as it was saved. It gets a new id if it's removed and added again, and another's if the
// steps are typed over to make room.
data SavedStep { id: Int, wording: Wording }

// A step as a reader knows it. Its `thread` follows its wording through those changes of id.
pub data TracedStep { thread: Int, wording: Wording }

// One revision's steps. `positions` is by their threads.
pub data Method { steps: List<TracedStep> = [], positions: Map<Int, Int> = Map() }

// Returns none unless it has both steps.
pub fn Method.is_ahead(self, thread: Int, other: Int) -> Bool? {
  (try @positions.get(thread)) < (try @positions.get(other))
}

// Returns the passage's wording in each revision.
pub fn passage(history: [Revision], text_of: fn(Plan) -> Text) -> List<Wording> {
  var known = Map<Text, Wording>()
  history.map(it => identify(edit known, text_of(it.plan), Wording { revision: it.number }))
}

// Returns the steps of each revision, with their threads.
pub fn methods(history: [Revision]) -> List<Method> {
  var known = Map<Text, Wording>(), all = List<Method>(), saved_before = List<SavedStep>()

  // The thread that was last given to a step with each wording, and with each saved id.
  var by_wording = Map<Wording, Int>(), by_id = Map<Int, Int>(), next_thread = 0

  for revision in history {
    saved = List.filled_by(revision.plan.steps.size, at => {
      step = revision.plan.steps[at]
      here = Wording { revision: revision.number, position: at }
      SavedStep { id: step.id, wording: identify(edit known, step.text, here) }
    })

    // A thread goes to only one step, so the surest evidence comes first. That's the same wording
    // in the revision before. Next is a wording from longer ago, as when a step is restored. The id
    // comes last, since typing over the steps leaves it behind, and it finds a reworded step.
    var threads = repeats(saved_before, saved, it => it.wording)
      .map(it => it.map(from => of_revision(all, revision.number - 1).steps[from].thread))
    fill_gaps(edit threads, at => by_wording.get(saved[at].wording))
    fill_gaps(edit threads, at => by_id.get(saved[at].id))

    var method = Method {}
    for at, step in saved {
      thread = threads[at] else next_thread
      next_thread = max(next_thread, thread + 1)
      by_wording[step.wording] = thread
      by_id[step.id] = thread
      method.steps.push(TracedStep { thread, wording: step.wording })
      method.positions[thread] = at
    }

    all.push(method)
    saved_before = saved
  }

  all
}

// Returns where each step of `now` is in `was`, or none if it's new. The same wording counts for
// more than the same thread.
pub fn sources(was: Method, now: Method) -> List<Int?> {
  var found = repeats(was.steps, now.steps, it => it.wording)
  fill_gaps(edit found, at => was.positions.get(now.steps[at].thread))
  found
}

// Returns where each step of `after` has the same wording in `before`. The rest of a step only
// matters if several read alike.
fn repeats<T: Equal>(before: [T], after: [T], wording_of: fn(T) -> Wording) -> List<Int?> {
  (old_wordings, wordings) = (before.map(wording_of), after.map(wording_of))
  if old_wordings == wordings { return List.filled_by(after.size, at => some(Int(at))) }

  var found = after.map(step => before.find(step).map(from => Int(from)))
  for at, wording in wordings {
    for from, other in old_wordings {
      if other == wording and found[at] is none and not found.has(from) { found[at] = from }
    }
  }

  found
}

// Gives each gap its candidate, unless that's already in the list.
fn fill_gaps(edit list: List<Int?>, candidate: fn(Int) -> Int?) {
  for at in 0..list.size {
    if list[at] is none and not list.has(candidate(at)) { list[at] = candidate(at) }
  }
}

fn identify(edit known: Map<Text, Wording>, text: Str, here: Wording) -> Wording {
  known.get_or_insert(unicode.trim(text), here)
}

// Returns a step's wording in each revision. Being left out counts as one.
pub fn wordings_of(all: [Method], thread: Int) -> List<Wording> {
  var wordings = List<Wording>(), left_out: Wording? = none
  for number in 1..=all.size {
    method = of_revision(all, number)
    if method.positions.get(thread) is some(at) {
      wordings.push(method.steps[at].wording)
    } else {
      wording = left_out else Wording { revision: number }
      left_out = wording
      wordings.push(wording)
    }
  }

  wordings
}
