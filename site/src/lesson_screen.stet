// A lesson's page of the manual.
import icons { Icon }
import ../../share/history { Revision }
import ../../src/lessons { Listing }
import ../../src/progress { Standing }
import ./changes { Changes }
import ./layout { Shell }
import ./mark_cell { MarkCell }
import ./parts
import ./sheet { Sheet }

// `revision` is the one to show, and `since` is the earlier one that its bars compare it with.
view LessonScreen(
  number: Int,
  revision: Int? = none,
  edit since: Int? = none,
) at "/lessons/{number}" in Shell {
  live lesson = await Server.lessons.get(number)
  live contents = await Server.lessons.contents()
  live standings = await Server.progress.of_lesson(number)
  live latest = @lesson.latest()

  // Someone may be teaching from this page, so a colleague's edit doesn't replace its wording.
  var opened = @latest
  live shown = @lesson.find(revision) else @opened
  live is_corrected = not @lesson.corrections_of(@shown).is_empty()
  live earlier = @lesson.revisions.filter(it => it.number < @shown.number)

  // Unless the reader chooses, the bars go back to the oldest wording that a class was taught.
  live base = @earlier.first_where(it => it.number == @since)
    else @earlier.first_where(it => not pinned_to(@standings, it.number).is_empty())
    else @earlier.last()
    else @shown

  <title>"{number}. {@shown.plan.title}"</title>
  <header class="toolbar">
    <a class="back" href="/lessons"><Icon name={icons.arrow_left}/>"Contents"</a>
    <a class="button" href="/lessons/{number}/history"><Icon name={icons.history}/>"History"</a>
    <a class="button primary" href="/lessons/{number}/revise">
      <Icon name={icons.pencil}/>"Revise"
    </a>
  </header>
  if @shown.number != @latest.number {
    <div class="alert warning superseded" role="status">
      <p>
        "This is revision {@shown.number}. It has been superseded by revision {@latest.number} ({parts.signed(@latest.saved)}). "
        if @is_corrected { <strong>"Its wording has since been corrected. "</strong> }
        <a href="/lessons/{number}" on.click={@opened = @latest}>"Read the newest"</a>
      </p>
    </div>
  }
  <div class="with-aside">
    <div class="stack">
      <Sheet lesson={@lesson} revision={@shown} since={@base.number}/>
      <PageTurner number={number} contents={@contents}/>
    </div>
    <aside class="stack">
      <Distribution number={number} standings={@standings} reading={@shown.number}/>
      if not @earlier.is_empty() {
        <Comparison
          earlier={@earlier}
          base={@base}
          shown={@shown}
          standings={@standings}
          on.choose={@since = value}
        />
      }
    </aside>
  </div>
}

fn pinned_to(standings: [Standing], revision: Int) -> List<Text> {
  standings.filter(it => it.mark?.revision == revision).map(it => Text(it.class.name))
}

view Distribution(number: Int, standings: [Standing], reading: Int) {
  <div class="card distribution">
    <h2>"Who has had it"</h2>
    if standings.is_empty() {
      <p class="muted">"There are no classes in the register yet."</p>
    }
    <ul class="list">
      for standing in standings key standing.class.id {
        class = standing.class
        <li>
          <a class="class-tag" href="/classes/{class.id}">{class.name}</a>
          <span class="muted">{parts.whose(class)}</span>
          <MarkCell class={class} lesson={number} mark={standing.mark} reading={reading}/>
        </li>
      }
    </ul>
  </div>
}

view Comparison(
  earlier: [Revision],
  base: Revision,
  shown: Revision,
  standings: [Standing],
  on.choose: Int,
) {
  <div class="card stack">
    <h2>"What the bars mark"</h2>
    <select aria-label="Compare with" value={base.number} on.change={on.choose(value)}>
      for revision in earlier {
        names = pinned_to(standings, revision.number)
        <option value={revision.number}>
          "Changes since rev {revision.number}"
          if not names.is_empty() { " ({names.join(", ")})" }
        </option>
      }
    </select>
    <Changes before={base.plan} after={shown.plan}/>
  </div>
}

view PageTurner(number: Int, contents: [Listing]) {
  <nav class="row" aria-label="Other lessons">
    if contents.last_where(other => other.number < number) is some(previous) {
      <a class="back" href="/lessons/{previous.number}">
        <Icon name={icons.arrow_left}/>"{previous.number}. {previous.title}"
      </a>
    }
    if contents.first_where(other => other.number > number) is some(next) {
      <a class="back end" href="/lessons/{next.number}">
        "{next.number}. {next.title}"<Icon name={icons.arrow_right}/>
      </a>
    }
  </nav>
}
