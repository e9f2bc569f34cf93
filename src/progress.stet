// How far the classes have got, for the whole register, for one class and for one lesson.
import server/backend { User }
import ./classes { Class }
import ./marks { Mark }
import ./state { State }

// `marks` has one for each lesson that the class has had.
pub data ClassRecord { class: Class, marks: List<Mark> }

// `mark` is none if the class hasn't had the lesson.
pub data Standing { class: Class, mark: Mark? }

export query register(user: User, db: State) -> List<ClassRecord> {
  classes.current(db, user).map(class => record(db, user, class))
}

export query of_class(user: User, db: State, id: Text) -> ClassRecord {
  record(db, user, classes.find(db, user, id))
}

export query of_lesson(user: User, db: State, lesson: Int) -> List<Standing> {
  classes.current(db, user)
    .map(class => Standing { class, mark: marks.find(db, user, class.id, lesson) })
}

// How many corrections the user has to go over, counting each once for each of their classes.
export query my_outstanding(user: User, db: State) -> Int {
  mine = classes.current(db, user).filter(class => class.is_mine)
  mine.sum(class => record(db, user, class).marks.sum(mark => mark.outstanding.size))
}

fn record(db: State, user: User, class: Class) -> ClassRecord {
  ClassRecord {
    class,
    marks: db.lesson_numbers().filter_map(lesson => marks.find(db, user, class.id, lesson)),
  }
}
