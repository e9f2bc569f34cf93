// The rules on a lesson's revisions.
part of state

fn revision_rules(before: State, after: State, edit tx: saved_state.Tx) {
  State { revisions, .. } = after

  is_past_fixed = revisions.all_old_rows(before.revisions, _ => false)
  kept_past = tx.keeps_rule("a past revision is never changed or removed", is_past_fixed)
  proved require kept_past

  is_signed = revisions.all_new_values(
    before.revisions,
    it => it.saved,
    it => is_genuine(it, before, after, tx),
  )
  kept_signed = tx.keeps_rule("a revision records who saved it and when", is_signed)
  proved require kept_signed

  is_faithful = revisions.all_changes(before.revisions, ((lesson, _), _, added) => {
    source = added?.restored_from else return true
    revisions.get((lesson, source))?.plan == added?.plan
  })

  kept_faithful = tx.keeps_rule("a restored revision has exactly the old wording", is_faithful)
  proved require kept_faithful

  is_since_earlier = revisions.all_changes(before.revisions, ((_, number), _, added) => {
    // The invariants refuse a first revision that's a correction.
    added?.issued_wrong_since() is not some(since) or number == 1 or 1 <= since < number
  })

  kept_since = tx.keeps_rule("a correction is wrong since an earlier revision", is_since_earlier)
  proved require kept_since
}

fn revision_invariants(before: State, after: State, edit checks: saved_state.Checks) {
  State { revisions, .. } = after

  has_no_gaps = revisions.all_changes(before.revisions, ((lesson, number), _, _) => {
    number == 1 or revisions.has((lesson, number - 1))
  })

  kept_no_gaps = checks.keeps_rule("revisions are numbered from 1 with no gaps", has_no_gaps)
  proved require kept_no_gaps

  are_firsts_plain = revisions.all_changes(before.revisions, ((_, number), _, added) => {
    number != 1 or added?.is_correction != true
  })

  kept_firsts = checks.keeps_rule("a first revision is never a correction", are_firsts_plain)
  proved require kept_firsts
}
