// The editor, in which a lesson's plan is revised.
import drafts
import editing { Draft }
import router
import widgets/toasts
import ../../src/lessons
import ../../src/revisions { WorkingCopy }
import ./changes { Changes }
import ./layout { Shell }
import ./outdated_notice { NewRevision, OutdatedNotice }
import ./outdated_typing { draft_name, editor_typing }
import ./plan_fields { PlanFields }
import ./reason_fields { KindField, NoteField }

// If a colleague saves meanwhile, Stet stops the next save, keeps what was typed, brings in the
// parts that only the colleague changed, and asks about each part that both did.
view ReviseScreen(number: Int) at "/lessons/{number}/revise" in Shell {
  live lesson = await Server.lessons.get(number)
  live latest = @lesson.latest()
  live current = WorkingCopy { revision: @latest.number, plan: @latest.plan }
  var draft = Draft.of(@current)
  live typing = editor_typing(number, @latest.number)

  // Stet's Discard leaves the choice of kind, and a refusal's messages. The whole form is only
  // redrawn for typing that was submitted, since that takes the cursor out of its box.
  var submitted_id: Text? = none
  live has_submitted_gone = @submitted_id is some(id) and not drafts.all.any(it => it.id == id)
  live whole_form = redraw_key(@has_submitted_gone, on.redraw: @submitted_id = none)
  live kind_field = redraw_key(@typing.is_discarded)

  <title>"Revise lesson {number}"</title>
  <header>
    <hgroup><p class="eyebrow">"Revising lesson {number}"</p><h1>{@latest.plan.title}</h1></hgroup>
  </header>
  if @latest.number > @typing.began_from {
    <OutdatedNotice>
      <h2>"This lesson was revised while you were editing"</h2>
      <p>
        "Your typing is kept below, and hasn't been saved. Read what changed, check that your edit still fits, and then issue it."
      </p>
      for revision in @lesson.revisions if revision.number > @typing.began_from {
        <NewRevision lesson={@lesson} revision={revision}/>
      }
    </OutdatedNotice>
  }
  <div key={@whole_form.key}>
    <form
      class="with-aside"
      edits={edit @draft}
      key={number}
      on.submit={
        @submitted_id = @typing.in_form?.id
        await @typing.refuse_if_due()
        await Server.revisions.revise(number, form)
        @typing.begin_from(@latest.number)
        toasts.show("Your revision has been issued.", kind: :success)
        router.replace("/lessons/{number}")
      }
    >
      <div class="card stack"><PlanFields plan={edit @draft.plan}/></div>
      <aside class="card stack">
        <h2>"Revision {@latest.number + 1}"</h2>
        if @draft.plan.value() is some(typed) { <Changes before={@latest.plan} after={typed}/> }
        <NoteField value={edit @draft.note}/>
        <KindField key={@kind_field.key} lesson={@lesson}/>
        <drafts.Autosave name={draft_name}/>
        <div class="row">
          <button class="primary">"Issue revision"</button>
          <button
            type="button"
            on.click={
              form.reset()
              router.replace("/lessons/{number}")
            }
          >
            "Cancel"
          </button>
        </div>
      </aside>
    </form>
  </div>
}

// A key that draws its part of the page afresh each time that `is_due` turns true.
helper redraw_key(is_due: Bool, on.redraw) {
  pub var key = 0

  task redraw {
    run while is_due

    @key += 1
    on.redraw()
  }
}
