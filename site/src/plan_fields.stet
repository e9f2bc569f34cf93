// The fields for writing a plan, whether it's new or being revised.
import editing { Draft }
import icons { Icon }
import extra/sortable { Sortable }
import ../../share/plans { Plan, Step, Steps, max_steps }
import ./layout { Field }

pub view PlanFields(edit plan: Draft<Plan>) {
  <Field label="Title" value={edit @plan.title} required/>
  <div><label>"Aim" <textarea value={edit @plan.aim}></textarea></label></div>
  <div class="columns">
    <div>
      <label>
        "Tools and materials"
        <textarea placeholder="One on each line" value={edit @plan.tools}></textarea>
      </label>
    </div>
    <div><label>"Caution" <textarea value={edit @plan.safety}></textarea></label></div>
  </div>
  <StepFields steps={edit @plan.steps}/>
}

// Ids are random, so that steps which two people add at once aren't taken for the same one.
pub fn new_step_id() -> Int { Random.below(1 << 50) }

view StepFields(edit steps: Draft<Steps>) {
  live ids = @steps.map(step => step.id.value() else panic("a step is given an id when it's added"))

  fn add_step() {
    id = new_step_id()
    @steps.add().id.set(id)
    Window.focus("step-{id}")
  }

  fn move_step(move: sortable.Move<Int>) {
    step = @steps.remove(move.from.index)
    @steps.insert(move.to.index, step)
  }

  <div class="stack step-fields">
    <h2>"Method"</h2>
    <Sortable
      items={@ids}
      id={id => id}
      name={id => "step {(@ids.find(id) else 0) + 1}"}
      label="Steps"
      by_handle_only={true}
      on.move={move_step(value)}
    >
      view row(id) {
        if @ids.find(id) is some(i) {
          <div class="step-field">
            <b class="numeral">"{i + 1}"</b>
            <div>
              <textarea
                id="step-{id}"
                aria-label="Step {i + 1}"
                value={edit @steps[i].text}
              ></textarea>
            </div>
            <button
              type="button"
              class="ghost icon"
              aria-label="Remove step {i + 1}"
              disabled={@ids.size == 1}
              on.click={_ = @steps.remove(i)}
            >
              <Icon name={icons.x}/>
            </button>
          </div>
        }
      }
    </Sortable>
    <div>
      <button type="button" disabled={@ids.size >= max_steps} on.click={add_step()}>
        <Icon name={icons.plus}/>"Add a step"
      </button>
    </div>
  </div>
}
