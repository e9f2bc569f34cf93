// How far the classes have got, for the whole register, for one class and for one lesson.
import server/backend { User }
import ./classes { Class }
import ./marks { Mark }
import ./state { State }

// `marks` has one for each lesson that the class has had.
pub data ClassRecord { class: Class, marks: List<Mark> }

// `mark` is none if the class hasn't had the lesson.
pub data Standing { class: Class, mark: Mark? }

export query register(user: User, db: State) -> List<ClassRecord> {
  claim succeeds
  claim if succeeds and db.is_valid() {
    every it in result { is_faithful(db, user, it) and not it.class.is_archived }
  }

  claim if succeeds {
    every id: Text {
      if db.classes.row(id)?.is_archived == false {
        any it in result { it.class.id == id }
      }
    }
  }

  classes.current(db, user).map(class => record(db, user, class))
}

export query of_class(user: User, db: State, id: Text) -> ClassRecord {
  claim succeeds == (db.classes.row(id) is not none)
  claim if succeeds and db.is_valid() { result.class.id == id and is_faithful(db, user, result) }

  record(db, user, classes.find(db, user, id))
}

export query of_lesson(user: User, db: State, lesson: Int) -> List<Standing> {
  claim succeeds and every it in result {
    classes.is_faithful(db, user, it.class) and marks.is_faithful(db, it.class.id, lesson, it.mark)
  }

  claim if succeeds {
    every id: Text {
      if db.classes.row(id)?.is_archived == false {
        any it in result { it.class.id == id }
      }
    }
  }

  classes.current(db, user)
    .map(class => Standing { class, mark: marks.find(db, user, class.id, lesson) })
}

// How many corrections the user has to go over, counting each once for each of their classes.
export query my_outstanding(user: User, db: State) -> Int {
  // It's 0 only if there's nothing to go over.
  claim succeeds
  claim every id: Text, lesson: Int, number: Int {
    if succeeds
        and db.is_valid()
        and db.owes(id, lesson, number)
        and db.classes.row(id) is some(class)
        and class.teacher_id == user.id
        and not class.is_archived {
      result > 0
    }
  }

  // No class is left with wording that's known to be wrong, however it came by it, and its teacher
  // told that there's nothing to do.
  claim every id: Text, lesson: Int, wrong: Int, number: Int {
    if succeeds
        and db.is_valid()
        and db.classes.row(id) is some(class)
        and class.teacher_id == user.id
        and not class.is_archived
        and db.teachings.row((id, lesson)) is some(mark)
        and (mark.revision == wrong or mark.catch_ups.has(wrong))
        and db.assessment(lesson, number) is some(since)
        and since <= wrong < number {
      result > 0 or mark.catch_ups.has(number)
    }
  }

  mine = classes.current(db, user).filter(class => class.is_mine)
  mine.map(class => count_owed(db, user, class)).sum()
}

fn count_owed(db: State, user: User, class: Class) -> Int {
  proved require classes.is_faithful(db, user, class)
  claim succeeds and result >= 0
  claim every lesson: Int, number: Int {
    if succeeds and db.is_valid() and db.owes(class.id, lesson, number) { result > 0 }
  }

  record(db, user, class).marks.sum(mark => mark.outstanding.size)
}

// Whether `shown` has a true mark for each lesson that the class has had, and no others.
pub spec fn is_faithful(db: State, user: User, shown: ClassRecord) -> Bool {
  id = shown.class.id
  classes.is_faithful(db, user, shown.class)
    and every mark in shown.marks { marks.is_faithful(db, id, mark.lesson, mark) }
    and every lesson: Int {
      if db.teachings.row((id, lesson)) is not none {
        any mark in shown.marks { mark.lesson == lesson }
      }
    }
}

pub fn record(db: State, user: User, class: Class) -> ClassRecord {
  proved require classes.is_faithful(db, user, class)
  claim succeeds and result.class == class and is_faithful(db, user, result)

  keys = db.teachings.keys_in(:under(class.id))
  ClassRecord { class, marks: keys.filter_map(key => marks.find(db, user, class.id, key.1)) }
}
