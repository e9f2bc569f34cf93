// Every class, with how far it has got.
import icons { Icon }
import ../../src/classes
import ../../src/lessons { Listing }
import ../../src/progress { ClassRecord }
import ./layout { Shell }
import ./parts

view ClassesScreen() at "/classes" in Shell {
  live records = await Server.progress.register()
  live contents = await Server.lessons.contents()
  live all = await Server.classes.list()
  live archived = @all.filter(class => class.is_archived)

  <title>"Classes"</title>
  <header>
    <hgroup><p class="eyebrow">"Woodwork"</p><h1>"Classes"</h1></hgroup>
    <form
      class="row"
      on.submit={
        _ = await Server.classes.add(form)
        form.reset()
      }
    >
      <div>
        <input name="name" aria-label="New class" placeholder="A class that you teach" required/>
      </div>
      <button class="primary"><Icon name={icons.plus}/>"Add class"</button>
    </form>
  </header>
  if @records.is_empty() {
    <p class="empty">"Add each class that you teach, and it gets a column in the register."</p>
  }
  <ul class="cards">
    for record in @records key record.class.id { <ClassCard record={record} contents={@contents}/> }
  </ul>
  if not @archived.is_empty() {
    <section>
      <h2>"Archived"</h2>
      <ul class="list">
        for class in @archived {
          <li><a href="/classes/{class.id}">"{class.name} · {class.teacher}"</a></li>
        }
      </ul>
    </section>
  }
}

view ClassCard(record: ClassRecord, contents: [Listing]) {
  live class = record.class
  live outstanding = parts.count_owed(record)
  live next = contents.first_where(lesson => not record.marks.any(it => it.lesson == lesson.number))

  <li class="card stack">
    <div class="row">
      <a class="class-tag" href="/classes/{@class.id}">{@class.name}</a>
      <span class="muted">{parts.whose(@class)}</span>
      if @outstanding > 0 {
        <span class="standing red end"><Icon name={icons.flag}/>"{@outstanding} to go over"</span>
      }
    </div>
    <div class="ruler" role="img" aria-label="{record.marks.size} of {contents.size} taught">
      for lesson in contents {
        mark = parts.mark_for(record, lesson.number)
        <span class.taught={mark is not none} class.behind={mark?.outstanding.is_empty() == false}>
          "{lesson.number}"
        </span>
      }
    </div>
    if @next is some(lesson) { <p class="next">"Next: {lesson.number}. {lesson.title}"</p> }
  </li>
}
