// The register, which has a row for each lesson and a column for each class.
import fields
import icons { Icon }
import extra/data_table
import ../../src/account
import ../../src/corrections
import ../../src/lessons { Listing }
import ../../src/progress { ClassRecord }
import ./catching_up { ToGoOver }
import ./layout { Shell }
import ./mark_cell { MarkCell }
import ./parts { RevisionStamp }
import ./sample_form { SampleForm }

view RegisterScreen(edit only_mine: Bool = false) at "/" in Shell {
  live me = await Server.account.me()
  live contents = await Server.lessons.contents()
  live records = await Server.progress.register()
  live every_correction = await Server.corrections.list()
  live mine = @records.filter(record => record.class.is_mine)
  live others = @records.filter(record => not record.class.is_mine)

  <title>"Register"</title>
  <header>
    <hgroup><p class="eyebrow">"Woodwork"</p><h1>"Register"</h1></hgroup>
    if not @mine.is_empty() and not @others.is_empty() {
      <label>
        <input type="checkbox" role="switch" checked={edit @only_mine}/>"Only my classes"
      </label>
    }
  </header>
  if @contents.is_empty() {
    <div class="empty">
      <p>"The register fills in as lessons are written and classes are taught."</p>
      <a class="button primary" href="/lessons/new">
        <Icon name={icons.plus}/>"Write the first lesson"
      </a>
    </div>
    if @me.is_head { <SampleForm/> }
  } else {
    if not @mine.is_empty() {
      <ToGoOver class_ids={@mine.map(record => record.class.id)} all={@every_correction}/>
    } else {
      <p class="muted">
        "You have no classes. To mark one taught, "<a href="/classes">"add it"</a>" first."
      </p>
    }
    <RegisterTable contents={@contents} records={if @only_mine { @mine } else { @mine + @others }}/>
  }
}

data Line { number: Int, title: Text, revision: Int }

Line is fields.Fields

view RegisterTable(contents: [Listing], records: [ClassRecord]) {
  live lines =
    contents.map(it => Line { number: it.number, title: it.title, revision: it.revision })
  live table = data_table.table(@lines, line => "{line.number}", columns(records), is_paged: false)

  <data_table.Table
    table={@table}
    label="Lessons by class"
    class="register paper pin-first"
    cards={false}
  >
    view header(_, column) {
      <th scope="col">
        if records.first_where(it => it.class.id == column.field) is some(record) {
          <a href="/classes/{record.class.id}">{record.class.name}</a>
          <small>{parts.whose(record.class)}</small>
        } else {
          {column.label}
        }
      </th>
    }
    view cell(line, field) {
      if records.first_where(it => it.class.id == field) is some(record) {
        <MarkCell
          class={record.class}
          lesson={line.number}
          mark={parts.mark_for(record, line.number)}
        />
      } else if field == "revision" {
        <RevisionStamp number={line.revision}/>
      } else {
        <parts.LessonLink number={line.number} title={line.title}/>
      }
    }
  </data_table.Table>
}

// A class's column is known by the class's id.
fn columns(records: [ClassRecord]) -> List<data_table.Column> {
  var all: List<data_table.Column> = [
    data_table.column("title", "Lesson", cell_class: "wrap"),
    data_table.column("revision", "Newest", has_data: false),
  ]
  for record in records {
    all.push(data_table.column(record.class.id, record.class.name, has_data: false))
  }

  all
}
