// The manual's table of contents.
import locale
import ../../src/lessons { Listing }
import ./layout { Shell }

view ContentsScreen() at "/" in Shell {
  live contents = await Server.lessons.contents()

  <title>"Manual"</title>
  <header>
    <hgroup><p class="eyebrow">"Workshop manual"</p><h1>"Contents"</h1></hgroup>
  </header>
  if @contents.is_empty() {
    <p class="empty">"The manual has no lessons yet."</p>
  } else {
    <ol class="contents paper">
      for lesson in @contents { <ContentsLine lesson={lesson}/> }
    </ol>
  }
}

view ContentsLine(lesson: Listing) {
  <li>
    <span class="numeral">"{lesson.number}"</span>
    <a href="/lessons/{lesson.number}">{lesson.title}</a>
    <span class="rev">"Rev {lesson.revision}"</span>
    <p class="muted">{lesson.aim}</p>
    <small class="muted">"{lesson.revised.name}, {locale.moment_date(lesson.revised.at)}"</small>
  </li>
}
