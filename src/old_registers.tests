// Registers that earlier builds saved still open.
import test_tabs
import server/scenarios { anonymous, checkpoint }
import ./account { mailed_code, signed_in }
import ./classes { logbook_sizes, tabs_in, tabs_of }
import ./corrections { counts, summary }
import ./main { play_on, restart }
import ./reassessments { reassess_revision, undo_kerf_catch_ups }
import ./reset

with scenarios

// The sample, as it was saved by the last build that had no "wrong since".
const old_start: [u8] = embed "old_register/state.0"
const old_journal: [u8] = embed "old_register/state.1"
const old_end: [u8] = embed "old_register/state.end"

// Runs a scene on a sample that an earlier build saved, once its teachers can sign in.
fn play_saved(first: [u8], journal: [u8], last: [u8], scene: fn()) {
  files: [(Str, [u8])] = [
    ("data/state.0", first),
    ("data/state.1", journal),
    ("data/state.end", last),
  ]
  play_on(files, () => {
    // Scenes use quick hashes, which the saved ones don't match.
    for name in ["ruth", "dev", "moira"] {
      since = checkpoint()
      anonymous().send(Server.reset.send_link("{name}@example.com"))
      _ = anonymous().send(Server.reset.set_password(mailed_code(name, since), "a-password"))
    }

    scene()
  })
}

test "a register from before reassessing opens as it was, and can be reassessed" with test_tabs {
  set_time_limit(120s)
  play_saved(old_start, old_journal, old_end, () => {
    ruth = signed_in("ruth")
    expect counts() == [3, 2, 0] and tabs_in(ruth.open_tab("/corrections")) == tabs_of(3, 0, 1)
    expect logbook_sizes(ruth) == [7, 5, 5, 3, 2, 1]
    expect ruth.send(Server.corrections.list()).map(it => it.revision.wrong_since else 0)
      == [1, 1, 1, 1]
    undo_kerf_catch_ups()
    reassess_revision(ruth, 2, 3, 2)
    restart()
    expect counts() == [3, 2, 0] and summary(ruth).has("2.3: 7C 8A!")
  })
}

// The sample with Dev's correction of 3 mm to 5 mm, wrong since revision 2, as it was saved by the
// last build that looked only at pins. That build counted 4, 3 and 1.
const corrected_start: [u8] = embed "corrected_register/state.0"
const corrected_journal: [u8] = embed "corrected_register/state.1"
const corrected_end: [u8] = embed "corrected_register/state.end"

test "a correction that was saved before catch-ups counted reaches their classes too" {
  play_saved(corrected_start, corrected_journal, corrected_end, () => {
    ruth = signed_in("ruth")
    expect summary(ruth)[0] == "2.4: 7A! 7B! 7C! 8A! 8B!" and counts() == [5, 4, 1]
    expect logbook_sizes(ruth) == [7, 5, 5, 3, 2, 1]
  })
}
