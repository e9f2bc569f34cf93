// Loading the sample lessons, classes and accounts.
import calls
import time
import server/backend { After, Staff, Tx }
import server/members { PasswordHash }
import ../share/history { Assessment }
import ../share/plans { Plan, Step, Steps }
import ./names
import ./revisions
import ./sample/manual
import ./sample/story { Act, Rewording, Teacher }
import ./state { Class, LogEntry, Note, Revision, Stamp, State, Teaching, database }

export query can_load(_: Staff, db: State) -> Bool { db.is_blank() }

// The head chooses the teachers' password, so no server has accounts that a stranger could guess.
export mutation load(_: Staff, password: Text) -> After<Sample, ()> {
  After(Sample { password: members.hash_password(password, database) })
}

data Sample { password: PasswordHash }

Sample is backend.Change {
  fn save(self, _: Staff, edit db: State, edit tx: Tx) {
    if not db.is_blank() {
      fail calls.invalid("The sample can only go into an empty register.")
    }

    // The story is the same every time, so its test shows all that a proof would. The rules are
    // still checked before it's saved.
    tx.skip_proof()
    ruth = add_teacher(edit db, edit tx, :ruth, @password)
    dev = add_teacher(edit db, edit tx, :dev, @password)
    moira = add_teacher(edit db, edit tx, :moira, @password)
    for (days_ago, teacher, act) in story.acts {
      user_id = match teacher {
        :ruth => ruth
        :dev => dev
        :moira => moira
      }

      perform(edit db, tx.new_id(), act, Stamp { user_id, at: school_afternoon(tx.now, days_ago) })
    }
  }
}

// Returns their account's id.
fn add_teacher(edit db: State, edit tx: Tx, teacher: Teacher, password: PasswordHash) -> Text {
  id = members.add_account(edit tx, "{teacher.name}@example.com", password, database).id
  names.add_numbered(edit db, id, teacher.full_name)
  id
}

fn school_afternoon(now: Moment, school_days_ago: Int) -> Moment {
  var at = time.date(now).start_of_day() + 15h
  for _ in 0..school_days_ago {
    at -= 24h
    while time.date(at).weekday() is not 1..=5 { at -= 24h }
  }

  at
}

fn perform(edit db: State, entry_id: Str, act: Act, made: Stamp) {
  match act {
    :writes(lesson) =>
      db.revisions.insert((lesson, 1), Revision.first(manual.first_issues[lesson - 1], made))
    :improves(lesson, note, rewording) | :corrects(lesson, note, rewording) => {
      latest = db.latest_number(lesson)
      previous = db.revisions.get((lesson, latest)) else panic("it hasn't been written")
      plan = reworded(previous.plan, rewording)
      assessment: Assessment = if act is :corrects(_, _, _) { 1 } else { none }
      revisions.append(edit db, lesson, latest, Revision(plan, note, assessment, made))
    }
    :takes_on(name) => db.classes.insert(name, Class { name, teacher_id: made.user_id })
    :teaches(class, lesson) => {
      (revision, taught_on) = (db.latest_number(lesson), time.date(made.at))
      if not db.revisions.has((lesson, revision)) { panic("it hasn't been written") }
      db.teachings.insert((class, lesson), Teaching { revision, taught_on, marked: made })
      db.logbook.insert((class, entry_id), LogEntry {
        event: :taught(lesson, revision, taught_on),
        made,
      })
    }
    :goes_over(class, lesson, correction) => {
      var teaching = db.teachings.get((class, lesson)) else panic("it hasn't been taught")
      since = db.wrong_since(lesson, correction)
      if not db.would_owe(class, lesson, correction, since) { panic("it isn't owed") }
      teaching.catch_ups[correction] = made
      db.teachings.put((class, lesson), teaching)
      db.logbook.insert((class, entry_id), LogEntry { event: :went_over(lesson, correction), made })
    }
  }
}

fn reworded(plan: Plan, rewording: Rewording) -> Plan {
  match rewording {
    :tools(tools) => Plan { ..plan, tools }
    :safety(safety) => Plan { ..plan, safety }
    :step(position, text) => {
      id = plan.steps[position - 1].id
      steps = plan.steps.map(step => if step.id == id { Step { id, text } } else { step })
      Plan { ..plan, steps: Steps.of(steps) else panic("the ids are as they were") }
    }
  }
}
