// One revision of a lesson, drawn as a page of the manual.
import icons { Icon }
import ../../share/history { Lesson, Revision }
import ./bars { Bar, MethodLine }
import ./parts { RevisionStamp }

// Bars in the margin mark what has changed after the revision `since`.
pub view Sheet(lesson: Lesson, revision: Revision, since: Int) {
  live plan = revision.plan
  live history = lesson.revisions.filter(it => it.number <= revision.number)

  <article class="sheet paper">
    <header>
      <p class="eyebrow">"Workshop manual · Lesson {lesson.number}"</p>
      <RevisionStamp number={revision.number}/>
    </header>
    <Barred bar={bars.for_passage(@history, since, it => it.title)}>
      <h1><span class="numeral">"{lesson.number}"</span>{@plan.title}</h1>
    </Barred>
    <Passage name="aim" text={@plan.aim} bar={bars.for_passage(@history, since, it => it.aim)}>
      <p class="aim">{@plan.aim}</p>
    </Passage>
    <Passage
      name="list of tools"
      text={@plan.tools}
      bar={bars.for_passage(@history, since, it => it.tools)}
    >
      <h2>"Tools and materials"</h2>
      <ul class="tools">
        for i, tool in @plan.tools.lines() if not tool.is_blank() key i { <li>{tool}</li> }
      </ul>
    </Passage>
    <Passage
      name="caution"
      text={@plan.safety}
      bar={bars.for_passage(@history, since, it => it.safety)}
    >
      <div class="caution">
        <strong><Icon name={icons.triangle_alert}/>"Caution"</strong>
        <p>{@plan.safety}</p>
      </div>
    </Passage>
    <h2>"Method"</h2>
    <ol class="steps">
      for i, line in bars.method(@history, since) key i {
        <StepLine lesson={lesson.number} line={line}/>
      }
    </ol>
    <footer>
      <p>"Revision {revision.number} · {parts.signed(revision.saved)} · {revision.note}"</p>
      if since < revision.number {
        <p class="key">
          "A bar marks a change since revision {since}, and has the number of the revision that made it. A red one with a flag is a correction."
        </p>
      }
    </footer>
  </article>
}

view StepLine(lesson: Int, line: MethodLine) {
  <li>
    <Barred bar={line.bar}>
      if line.position is some(position) {
        <p class="step"><b>"{lesson}.{position}"</b><span>{line.text}</span></p>
      } else {
        <p class="removed">"Removed: "<del>{line.text}</del></p>
      }
    </Barred>
  </li>
}

// A part of the plan that may be blank. It's then left out, unless it has just been removed.
view Passage(name: Str, text: Str, bar: Bar?, children: view()) {
  if not text.is_blank() {
    <Barred bar={bar}>children()</Barred>
  } else if bar is not none {
    <Barred bar={bar}><p class="removed">"The {name} has been removed."</p></Barred>
  }
}

view Barred(bar: Bar?, children: view()) {
  <div class="passage">
    if bar is some(Bar { revision, is_correction }) {
      verb = if is_correction { "Corrected" } else { "Changed" }
      <div
        class="bar"
        class.red={is_correction}
        role="img"
        aria-label="{verb} in revision {revision}"
      >
        if is_correction { <Icon name={icons.flag}/> }
        "{revision}"
      </div>
    }
    children()
  </div>
}
