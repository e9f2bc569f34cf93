// Revising a lesson's plan.
import drafts
import editing { Draft }
import router
import widgets/toasts
import ../../src/lessons
import ../../src/revisions { WorkingCopy }
import ./changes { Changes }
import ./layout { Shell }
import ./outdated_notice { NewRevision, OutdatedNotice }
import ./plan_fields { PlanFields }
import ./reason_fields { KindField, NoteField }

// If a colleague saves meanwhile, Stet stops the next save, keeps what was typed, brings in the
// parts that only the colleague changed, and asks about each part that both did.
view ReviseScreen(number: Int) at "/lessons/{number}/revise" in Shell {
  live lesson = await Server.lessons.get(number)
  live latest = @lesson.latest()
  live current = WorkingCopy { revision: @latest.number, plan: @latest.plan }
  var draft = Draft.of(@current)
  var began_from = if drafts.exists("revision") { stored_base() } else { @latest.number }

  // Stet would quietly merge typing from an earlier visit with what has been saved since.
  var is_stale = @began_from < @latest.number

  // This counts every tab's typing, since another's takes the place of one that's discarded.
  live has_typing = drafts.exists("revision")
  var had_typing = false
  var discards = 0

  task start_from_newest {
    restart on @has_typing

    if @had_typing and not @has_typing { @discards += 1 }
    @had_typing = @has_typing
    if @has_typing { return }
    @began_from = @latest.number
    @is_stale = false
  }

  live in_form = drafts.all.first_where(it => it.has_form and it.unshown.is_empty())

  // Only the tab in which typing begins knows what it began from, since tabs can show different
  // revisions. Any other typing that comes into the form is due a refusal of its own.
  task follow_typing {
    restart on @in_form?.id

    typing = @in_form else return
    if typing.status == :editing and typing.has_new_edits {
      store_base(if @is_stale { @began_from } else { @latest.number })
    } else if @has_typing {
      @began_from = stored_base()
      @is_stale = @began_from < @latest.number
    }
  }

  // Stet only stops typing that's in the form when a revision arrives. But another tab's can be
  // continued here afterwards, and the edit that follows a Discard begins at the Discard.
  task notice_stale_typing {
    restart on @latest.number

    has_typing_waiting = drafts.all.any(it => it.has_form and not it.unshown.is_empty())
    has_just_discarded = @discards > 0 and not @has_typing
    if (has_typing_waiting or has_just_discarded) and @began_from < @latest.number {
      @is_stale = true
    }
  }

  // Stet leaves a form's messages up through a Discard, so it's drawn afresh once the typing that
  // was last submitted has gone.
  var submitted_id: Text? = none
  var redraws = 0

  task clear_refusal {
    run while @submitted_id is some(id) and not drafts.all.any(it => it.id == id)

    @submitted_id = none
    @redraws += 1
  }

  fn refuse_stale_draft_once() {
    if not @is_stale { return }
    await Server.revisions.check_began_from(number, @began_from) catch e {
      if e.code == "outdated" { @is_stale = false }
      fail e
    }
  }

  <title>"Revise lesson {number}"</title>
  <header>
    <hgroup><p class="eyebrow">"Revising lesson {number}"</p><h1>{@latest.plan.title}</h1></hgroup>
  </header>
  if @latest.number > @began_from {
    <OutdatedNotice>
      <h2>"This lesson was revised while you were editing"</h2>
      <p>
        "Your typing is kept below, and hasn't been saved. Read what changed, check that your edit still fits, and then issue it."
      </p>
      for revision in @lesson.revisions if revision.number > @began_from {
        <NewRevision lesson={@lesson} revision={revision}/>
      }
    </OutdatedNotice>
  }
  <div key={@redraws}>
    <form
      class="with-aside"
      edits={edit @draft}
      key={number}
      on.submit={
        @submitted_id = @in_form?.id
        await refuse_stale_draft_once()
        await Server.revisions.revise(number, form)
        @began_from = @latest.number
        toasts.show("Your revision has been issued.", kind: :success)
        router.replace("/lessons/{number}")
      }
    >
      <div class="card stack"><PlanFields plan={edit @draft.plan}/></div>
      <aside class="card stack">
        <h2>"Revision {@latest.number + 1}"</h2>
        if @draft.plan.value() is some(typed) { <Changes before={@latest.plan} after={typed}/> }
        <NoteField value={edit @draft.note}/>
        <KindField key={@discards} lesson={@lesson}/>
        <drafts.Autosave name="revision"/>
        <div class="row">
          <button class="primary">"Issue revision"</button>
          <button
            type="button"
            on.click={
              form.reset()
              router.replace("/lessons/{number}")
            }
          >
            "Cancel"
          </button>
        </div>
      </aside>
    </form>
  </div>
}

// Returns the oldest revision that this screen's unsaved typing began from, in any tab. If that
// isn't known, it may have been the first.
fn stored_base() -> Int { Storage.get(:unsent, base_key())?.to_int() else 1 }

// Drafts are kept in `:unsent`, which outlasts a sign-out, so this has to be too.
fn store_base(revision: Int) {
  has_other_typing = drafts.all.count(it => it.has_form) > 1
  oldest = if has_other_typing { min(revision, stored_base()) } else { revision }
  _ = Storage.set(:unsent, base_key(), "{oldest}")
}

// A draft belongs to its path, and one lesson's can be spelled in several ways.
fn base_key() -> Text {
  "typing at {router.shown_url().cut('#').0.cut('?').0} began from"
}
