// How far the classes have got, for the whole register, for one class and for one lesson.
import server/backend { User }
import ./classes { Class }
import ./marks { Mark }
import ./state { State }

// `marks` has one for each lesson that the class has had.
pub data ClassRecord { class: Class, marks: List<Mark> }

// `mark` is none if the class hasn't had the lesson.
pub data Standing { class: Class, mark: Mark? }

// Leaves out the archived classes.
export query register(user: User, db: State) -> List<ClassRecord> {
  classes.all(db, user).filter(class => not class.is_archived).map(class => record(db, user, class))
}

export query of_class(user: User, db: State, id: Text) -> ClassRecord {
  record(db, user, classes.find(db, user, id))
}

// Leaves out the archived classes.
export query of_lesson(user: User, db: State, lesson: Int) -> List<Standing> {
  current = classes.all(db, user).filter(class => not class.is_archived)
  current.map(class => Standing { class, mark: marks.find(db, user, class.id, lesson) })
}

fn record(db: State, user: User, class: Class) -> ClassRecord {
  ClassRecord {
    class,
    marks: db.lesson_numbers().filter_map(lesson => marks.find(db, user, class.id, lesson)),
  }
}
