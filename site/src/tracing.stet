// Follows each passage of a plan through a lesson's revisions. `history` starts at the first.
import unicode
import ../../share/plans { Plan }
import ../../share/history { Revision }

// A wording is known by where it first appeared, so two are equal if they read the same. `position`
// is a step's, and is none for any other passage, or for a step that isn't in the plan.
pub data Wording { revision: Int, position: Int? = none }

pub data Step { id: Int, wording: Wording }

// One revision's steps. `positions` is by their ids.
pub data Method { steps: List<Step> = [], positions: Map<Int, Int> = Map() }

// Returns none unless it has both steps.
pub fn Method.is_ahead(self, id: Int, other: Int) -> Bool? {
  (try @positions.get(id)) < (try @positions.get(other))
}

// Returns the passage's wording in each revision.
pub fn passage(history: [Revision], text_of: fn(Plan) -> Text) -> List<Wording> {
  var known = Map<Text, Wording>()
  history.map(it => identify(edit known, text_of(it.plan), Wording { revision: it.number }))
}

// A saved step gets a new id if it's removed and added again, and another's if the steps are typed
// over to make room. So this gives each step an id that follows its wording through those.
pub fn methods(history: [Revision]) -> List<Method> {
  var known = Map<Text, Wording>(), all = List<Method>(), saved_before = List<Step>()

  // The id that was last given to a step with each wording, and with each saved id.
  var by_wording = Map<Wording, Int>(), by_saved_id = Map<Int, Int>(), next_id = 0

  for i, revision in history {
    saved = List.filled_by(revision.plan.steps.size, at => {
      step = revision.plan.steps[at]
      here = Wording { revision: revision.number, position: at }
      Step { id: step.id, wording: identify(edit known, step.text, here) }
    })

    var ids = repeats(saved_before, saved).map(it => it.map(from => all[i - 1].steps[from].id))
    fill_gaps(edit ids, at => by_wording.get(saved[at].wording))
    fill_gaps(edit ids, at => by_saved_id.get(saved[at].id))
    var method = Method {}
    for at, step in saved {
      id = ids[at] else next_id
      next_id = max(next_id, id + 1)
      by_wording[step.wording] = id
      by_saved_id[step.id] = id
      method.steps.push(Step { id, wording: step.wording })
      method.positions[id] = at
    }

    all.push(method)
    saved_before = saved
  }

  all
}

// Returns where each step of `now` is in `was`, or none if it's new. The same wording counts for
// more than the same id.
pub fn sources(was: Method, now: Method) -> List<Int?> {
  var found = repeats(was.steps, now.steps)
  fill_gaps(edit found, at => was.positions.get(now.steps[at].id))
  found
}

// Returns where each step of `after` has the same wording in `before`. Ids only matter if several
// steps read alike.
fn repeats(before: [Step], after: [Step]) -> List<Int?> {
  if before.map(it => it.wording) == after.map(it => it.wording) {
    return List.filled_by(after.size, at => some(Int(at)))
  }

  var found = after.map(step => before.find(step).map(from => Int(from)))
  for at, step in after {
    for from, other in before {
      if other.wording == step.wording and found[at] is none and not found.has(from) {
        found[at] = from
      }
    }
  }

  found
}

// Gives each gap its candidate, unless that's already in the list.
fn fill_gaps(edit list: List<Int?>, candidate: fn(Int) -> Int?) {
  for at in 0..list.size {
    if list[at] is none and not list.has(candidate(at)) { list[at] = candidate(at) }
  }
}

fn identify(edit known: Map<Text, Wording>, text: Str, here: Wording) -> Wording {
  known.get_or_insert(unicode.trim(text), here)
}

// Returns a step's wording in each revision. Being left out counts as one.
pub fn wordings_of(all: [Method], id: Int) -> List<Wording> {
  var left_out: Wording? = none
  List.filled_by(all.size, i => {
    if all[i].positions.get(id) is some(at) { return all[i].steps[at].wording }
    wording = left_out else Wording { revision: i + 1 }
    left_out = wording
    wording
  })
}
