// One revision of a lesson, drawn as a page of the manual.
import icons { Icon }
import ../../src/lessons { Lesson, Revision }
import ./parts { RevisionStamp }

pub view Sheet(lesson: Lesson, revision: Revision) {
  live plan = revision.plan

  <article class="sheet paper">
    <header>
      <p class="eyebrow">"Workshop manual · Lesson {lesson.number}"</p>
      <RevisionStamp number={revision.number}/>
    </header>
    <Passage><h1><span class="numeral">"{lesson.number}"</span>{@plan.title}</h1></Passage>
    if not @plan.aim.is_blank() { <Passage><p class="aim">{@plan.aim}</p></Passage> }
    if not @plan.tools.is_blank() {
      <h2>"Tools and materials"</h2>
      <Passage>
        <ul class="tools">
          for i, tool in @plan.tools.lines() if not tool.is_blank() key i { <li>{tool}</li> }
        </ul>
      </Passage>
    }
    if not @plan.safety.is_blank() {
      <Passage>
        <div class="caution">
          <strong><Icon name={icons.triangle_alert}/>"Caution"</strong>
          <p>{@plan.safety}</p>
        </div>
      </Passage>
    }
    <h2>"Method"</h2>
    <ol class="steps">
      for i, step in @plan.steps {
        <li>
          <Passage>
            <p class="step"><b>"{lesson.number}.{i + 1}"</b><span>{step.text}</span></p>
          </Passage>
        </li>
      }
    </ol>
    <footer>"Revision {revision.number} · {parts.signed(revision.saved)} · {revision.note}"</footer>
  </article>
}

view Passage(children: view()) { <div class="passage">children()</div> }
