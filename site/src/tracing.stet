// Follows each passage of a plan through a lesson's revisions. `history` starts at the first.
import unicode
import ../../share/plans { Plan }
import ../../share/history { Revision }

// A wording is known by where it first appeared, so two are equal if they read the same. `position`
// is a step's, and is none for any other passage, or for a step that isn't in the plan.
pub data Wording { revision: Int, position: Int? = none }

pub data Step { id: Int, wording: Wording }

// One revision's steps. `positions` is by their ids.
pub data Method { steps: List<Step>, positions: Map<Int, Int> }

// Returns none unless it has both steps.
pub fn Method.is_ahead(self, id: Int, other: Int) -> Bool? {
  (try @positions.get(id)) < (try @positions.get(other))
}

// Returns the passage's wording in each revision.
pub fn passage(history: [Revision], text_of: fn(Plan) -> Text) -> List<Wording> {
  var known = Map<Text, Wording>()
  history.map(it => identify(edit known, text_of(it.plan), Wording { revision: it.number }))
}

pub fn methods(history: [Revision]) -> List<Method> {
  var known = Map<Text, Wording>()
  history.map(revision => {
    steps = List.filled_by(revision.plan.steps.size, at => {
      step = revision.plan.steps[at]
      here = Wording { revision: revision.number, position: at }
      Step { id: step.id, wording: identify(edit known, step.text, here) }
    })

    var positions = Map<Int, Int>()
    for at, step in steps { positions[step.id] = at }
    Method { steps, positions }
  })
}

fn identify(edit known: Map<Text, Wording>, text: Str, here: Wording) -> Wording {
  known.get_or_insert(unicode.trim(text), here)
}

// Returns a step's wording in each revision. Being left out counts as one.
pub fn wordings_of(all: [Method], id: Int) -> List<Wording> {
  var left_out: Wording? = none
  List.filled_by(all.size, i => {
    if all[i].positions.get(id) is some(at) { return all[i].steps[at].wording }
    wording = left_out else Wording { revision: i + 1 }
    left_out = wording
    wording
  })
}
