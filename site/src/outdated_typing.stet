// The rule that outdated typing is refused once before it's saved. Typing is outdated if the lesson
// has been revised since the revision that it began from.
//
// Stet does that itself for typing that's in the form when a revision arrives. It would quietly
// merge any other, such as an earlier visit's or another tab's, so this file has that refused.
import drafts
import router
import ../../src/revisions

pub const draft_name = "revision"

// Follows the typing in one lesson's editor. `newest` is the newest revision that the tab has.
pub helper editor_typing(lesson: Int, newest: Int) {
  pub var began_from = if drafts.exists(draft_name) { stored_base() } else { newest }
  var is_refusal_due = @began_from < newest

  // This counts every tab's typing, since another's takes the place of one that's discarded.
  live exists = drafts.exists(draft_name)
  var has_existed = false
  pub live is_discarded = @has_existed and not @exists
  pub live in_form = drafts.all.first_where(it => it.has_form and it.unshown.is_empty())

  pub fn begin_from(revision: Int) {
    @began_from = revision
    @is_refusal_due = revision < newest
  }

  // Only the server's refusal counts, and not a press that fails to reach it.
  pub fn refuse_if_due() {
    if not @is_refusal_due { return }
    await Server.revisions.check_began_from(lesson, @began_from) catch e {
      if e.code == "outdated" { @is_refusal_due = false }
      fail e
    }
  }

  task start_afresh {
    restart on @exists

    if @exists { @has_existed = true } else { begin_from(newest) }
  }

  // Only the tab in which typing begins knows what it began from, since tabs can show different
  // revisions. Any other typing that comes into the form is due a refusal of its own.
  task follow_form {
    restart on @in_form?.id

    typing = @in_form else return
    if typing.status == :editing and typing.has_new_edits {
      store_base(if @is_refusal_due { @began_from } else { newest })
    } else if @exists {
      begin_from(stored_base())
    }
  }

  // A new revision also outdates typing that isn't in the form yet. Another tab's can be continued
  // here afterwards, and the edit that follows a Discard begins at the Discard.
  task follow_revisions {
    restart on newest

    is_waiting = drafts.all.any(it => it.has_form and not it.unshown.is_empty())
    if is_waiting or @is_discarded { begin_from(@began_from) }
  }
}

// Returns the oldest revision that this screen's unsaved typing began from, in any tab. If that
// isn't known, it may have been the first.
fn stored_base() -> Int { Storage.get(:unsent, base_key())?.to_int() else 1 }

// Drafts are kept in `:unsent`, which outlasts a sign-out, so this has to be too.
fn store_base(revision: Int) {
  has_other_typing = drafts.all.count(it => it.has_form) > 1
  oldest = if has_other_typing { min(revision, stored_base()) } else { revision }
  _ = Storage.set(:unsent, base_key(), "{oldest}")
}

// A draft belongs to its path, and one lesson's can be spelled in several ways.
fn base_key() -> Text {
  "typing at {router.shown_url().cut('#').0.cut('?').0} began from"
}
