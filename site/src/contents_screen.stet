// The manual's table of contents.
import icons { Icon }
import ../../src/lessons { Listing }
import ./layout { Shell }
import ./parts { RevisionStamp }

view ContentsScreen() at "/lessons" in Shell {
  live contents = await Server.lessons.contents()

  <title>"Manual"</title>
  <header>
    <hgroup><p class="eyebrow">"Workshop manual"</p><h1>"Contents"</h1></hgroup>
    <a class="button primary" href="/lessons/new"><Icon name={icons.plus}/>"New lesson"</a>
  </header>
  if @contents.is_empty() {
    <p class="empty">"The manual has no lessons yet."</p>
  } else {
    <ol class="contents paper">
      for lesson in @contents { <ContentsLine lesson={lesson}/> }
    </ol>
  }
}

view ContentsLine(lesson: Listing) {
  <li>
    <span class="numeral">"{lesson.number}"</span>
    <a href="/lessons/{lesson.number}">{lesson.title}</a>
    <span><RevisionStamp number={lesson.revision}/></span>
    <p class="muted">{lesson.aim}</p>
    <small class="muted">{parts.signed(lesson.revised)}</small>
  </li>
}
