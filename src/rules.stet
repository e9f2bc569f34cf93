// The rules that run after every change, whichever mutation made it. If one is broken, nothing is
// saved. Each subject has a file in rules/, where each `proved require` has `stet prove` show that
// no mutation can break that rule. This file runs them, and has what they share.
part of state

pub State is saved_state.Stored {
  keeps_members = true
  keeps_jobs = true
  staff_role = Role.head.rank()  // The lowest rank for an export that takes `Staff`.

  fn rules(before: State, after: State, edit tx: saved_state.Tx) {
    // A new table won't compile until it's listed here, as a reminder to give it rules.
    State {
      names: _,
      former_names: _,
      inviters: _,
      revisions: _,
      reassessments: _,
      classes: _,
      teachings: _,
      logbook: _,
    } = after

    name_rules(before, after, edit tx)
    invitation_rules(before, after, edit tx)
    revision_rules(before, after, edit tx)
    reassessment_rules(before, after, edit tx)
    class_rules(before, after, edit tx)
    mark_rules(before, after, edit tx)
    logbook_rules(before, after, edit tx)

    // A class only stops owing a correction if its mark is taken back, it goes over it, a catch-up
    // that the correction covers is taken back, or it's let off by a reassessment. The rules on
    // reassessments and the logbook put each of those in its logbook.
    if not tx.skips_proof {
      proved require after.ends_debts_openly(before)
    }
  }

  // These are also tested on all the rows when a new build starts.
  fn invariants(before: State, after: State, edit checks: saved_state.Checks) {
    revision_invariants(before, after, edit checks)
    reassessment_invariants(before, after, edit checks)
    mark_invariants(before, after, edit checks)

    proved require if before.is_valid() and checks.have_passed() { after.is_valid() }
  }
}

// Whether each correction that a class has stopped owing since `before` ended in a way that's
// logged.
pub spec fn State.ends_debts_openly(self, before: State) -> Bool {
  every id: Text, lesson: Int, number: Int {
    if before.is_valid() and before.owes(id, lesson, number) and not @owes(id, lesson, number) {
      @teachings.row((id, lesson)) is none
        or has_gone_over(@teachings.row((id, lesson)), number)
        or any undone: Int {
          before.covers(lesson, number, undone)
            and has_gone_over(before.teachings.row((id, lesson)), undone)
            and not has_gone_over(@teachings.row((id, lesson)), undone)
        }
        or (not identical(
          @reassessments.row((lesson, number)),
          before.reassessments.row((lesson, number)),
        ) and @lets_off(before, id, lesson, number))
    }
  }
}

// A stamp has to be the caller's own, and for this moment. Only the sample brings a history with
// it, and that can only name the accounts that it creates.
fn is_genuine(stamp: Stamp, before: State, after: State, tx: saved_state.Tx) -> Bool {
  stamp == Stamp { user_id: tx.user_id, at: tx.now }
    or is_sample_teacher(stamp.user_id, before, after, tx)
}

fn is_sample_teacher(user_id: Str, before: State, after: State, tx: saved_state.Tx) -> Bool {
  may_load_sample(before, tx) and after.names.has(user_id) and not before.names.has(user_id)
}

fn may_load_sample(before: State, tx: saved_state.Tx) -> Bool {
  is_by_head(tx) and before.is_blank()
}

fn is_by_head(tx: saved_state.Tx) -> Bool { tx.role >= Role.head.rank() }
