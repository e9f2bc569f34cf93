// Writing a lesson's first revision.
import drafts
import editing { Draft }
import router
import ../../share/plans { Plan }
import ../../src/lessons
import ./layout { Shell }
import ./plan_fields { PlanFields }

view NewLessonScreen() at "/lessons/new" in Shell {
  var draft = Draft<Plan>.blank().preset((edit plan) => plan.steps.add().id.set(0))

  <title>"New lesson"</title>
  <header><hgroup><p class="eyebrow">"Workshop manual"</p><h1>"New lesson"</h1></hgroup></header>
  <form
    class="with-aside"
    edits={edit @draft}
    key={1}
    on.submit={
      number = await Server.lessons.add(form)
      form.reset()
      router.push("/lessons/{number}")
    }
  >
    <div class="card stack"><PlanFields plan={edit @draft}/></div>
    <aside class="card stack">
      <h2>"Issue revision 1"</h2>
      <p class="muted">
        "The lesson takes the next number in the manual. Anyone can revise it later, but nobody can delete it."
      </p>
      <drafts.Autosave name="new lesson"/>
      <div class="row">
        <button class="primary">"Add to the manual"</button>
        <button
          type="button"
          on.click={
            form.reset()
            router.push("/lessons")
          }
        >
          "Cancel"
        </button>
      </div>
    </aside>
  </form>
}
