// A lesson's page of the manual.
import icons { Icon }
import ../../src/lessons { Listing }
import ./layout { Shell }
import ./parts
import ./sheet { Sheet }

view LessonScreen(number: Int, revision: Int? = none) at "/lessons/{number}" in Shell {
  live lesson = await Server.lessons.get(number)
  live contents = await Server.lessons.contents()
  live latest = parts.latest(@lesson)

  // Someone may be teaching from this page, so a colleague's edit doesn't replace its wording.
  var opened = @latest
  live shown = parts.find_revision(@lesson, revision) else @opened

  <title>"{number}. {@shown.plan.title}"</title>
  <header class="toolbar">
    <a class="back" href="/"><Icon name={icons.arrow_left}/>"Contents"</a>
    <a class="button" href="/lessons/{number}/history"><Icon name={icons.history}/>"History"</a>
    <a class="button primary" href="/lessons/{number}/revise?from={@latest.number}">
      <Icon name={icons.pencil}/>"Revise"
    </a>
  </header>
  if @shown.number != @latest.number {
    <div class="alert warning superseded" role="status">
      <p>
        "This is revision {@shown.number}. It has been superseded by revision {@latest.number} ({parts.signed(@latest.saved)}). "
        <a href="/lessons/{number}" on.click={@opened = @latest}>"Read the newest"</a>
      </p>
    </div>
  }
  <div class="with-aside">
    <div class="stack">
      <Sheet lesson={@lesson} revision={@shown}/>
      <PageTurner number={number} contents={@contents}/>
    </div>
  </div>
}

view PageTurner(number: Int, contents: [Listing]) {
  <nav class="row" aria-label="Other lessons">
    if contents.last_where(other => other.number < number) is some(previous) {
      <a class="back" href="/lessons/{previous.number}">
        <Icon name={icons.arrow_left}/>"{previous.number}. {previous.title}"
      </a>
    }
    if contents.first_where(other => other.number > number) is some(next) {
      <a class="back end" href="/lessons/{next.number}">
        "{next.number}. {next.title}"<Icon name={icons.arrow_right}/>
      </a>
    }
  </nav>
}
