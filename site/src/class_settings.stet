// Renaming a class, archiving it, and handing it to another teacher.
import calls
import editing { Draft }
import widgets/dialog
import ../../src/account
import ../../src/classes { Class }
import ../../src/people { Person }

// `owed` is how many corrections the class has still to go over.
pub view ClassSettings(class: Class, owed: Int) {
  live me = Server.account.me()

  <div class="card stack class-settings">
    <h2>"Settings"</h2>
    <RenameForm class={class}/>
    if @me?.is_head == true { <HandOverForm class={class}/> }
    if class.is_archived {
      <button on.click={await Server.classes.set_archived(class.id, false)}>
        "Return to the register"
      </button>
    } else {
      <button on.click={await archive(class, owed)}>"Archive this class…"</button>
    }
  </div>
}

fn archive(class: Class, owed: Int) {
  warning = if owed > 0 {
    "It still owes {owed.with_noun("correction", "corrections")}. "
  } else {
    ""
  }

  detail = "{warning}It leaves the register, and its corrections stop being counted. They stay on its page, and you can bring it back."
  if await dialog.confirm("Archive {class.name}?", detail, accept: "Archive") {
    await Server.classes.set_archived(class.id, true)
  }
}

view RenameForm(class: Class) {
  var draft = Draft.of(class.name)

  <form edits={edit @draft} key={class.id} on.submit={await Server.classes.rename(class.id, form)}>
    <div><input aria-label="Class name" value={edit @draft} required/></div>
    <button>"Rename"</button>
  </form>
}

view HandOverForm(class: Class) {
  live everyone = Server.people.list()
  live decision = calls.deciding_on(class.teacher_id)

  <form
    on.submit={
      await Server.classes.hand_over(class.id, @decision.seen, form)
      form.reset()
    }
  >
    <div>
      <select name="teacher_id" aria-label="New teacher" required>
        <option value="">"Choose a teacher"</option>
        for person in @everyone else [] if can_take(person, class) {
          <option value={person.id}>{person.name}</option>
        }
      </select>
    </div>
    <button>"Hand over"</button>
  </form>
}

fn can_take(person: Person, class: Class) -> Bool {
  person.id != class.teacher_id and not person.is_invited and not person.is_disabled
}
