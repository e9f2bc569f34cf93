import tasks
import server/scenarios { TestClient, anonymous, wait }
import ./account { signed_in }
import ./main { play }
import ./people { id_of }
import ./revisions { department, rewrite }
import ./classes
import ./progress

with scenarios

// A scene starts on the first of this month.
pub fn march(day: Int) -> time.Date { time.Date.of(2027, 3, day) else panic("not in March") }

pub fn teach(teacher: TestClient, class_id: Str, revision: Int, lesson: Int = 1) {
  teacher.send(Server.marks.mark_taught(class_id, lesson, revision, march(1)))
}

// Adds a class that has been taught that revision of lesson 1, and returns its id.
pub fn taught_class(teacher: TestClient, name: Str, revision: Int) -> Text {
  id = teacher.send(Server.classes.add(name))
  teach(teacher, id, revision)
  id
}

pub fn marks_of(teacher: TestClient, class_id: Str) -> List<Mark> {
  teacher.send(Server.progress.of_class(class_id)).marks
}

test "a class is pinned to the revision that it received, whatever is saved before or after" {
  play(() => {
    (ann, bo) = department()
    rewrite(bo, ["Gauge."], :correction)
    id = taught_class(ann, "7A", 1)
    rewrite(bo, ["Knife."])
    expect teach(ann, id, 3) fails e
      and e.message.contains("already marked as taught from revision 1")
    expect marks_of(bo, id).map(mark => "{mark.revision} {mark.marked.name}") == ["1 ann"]
  })
}

test "only a class's own teacher can mark it or take a mark back" {
  play(() => {
    (ann, bo) = department()
    (taught, untaught) = (taught_class(ann, "7A", 1), ann.send(Server.classes.add("7B")))
    taking_back = Server.marks.take_back(taught, Seen.of(marks_of(ann, taught)[0]))
    for other in [bo, signed_in("admin")] {
      expect teach(other, untaught, 1) fails e and e.message.contains("own teacher")
      expect other.send(taking_back) fails e and e.message.contains("own teacher")
    }

    expect teach(anonymous(), untaught, 1) fails e and e.kind is :signed_out
    ann.send(taking_back)
    expect marks_of(ann, taught).is_empty()
  })
}

test "a class that's handed over keeps its marks, and only its new teacher can change them" {
  play(() => {
    ((ann, bo), head) = (department(), signed_in("admin"))
    id = taught_class(ann, "7A", 1)
    head.send(Server.classes.hand_over(id, Seen.of(id_of(head, "ann")), id_of(head, "bo")))
    taking_back = Server.marks.take_back(id, Seen.of(marks_of(bo, id)[0]))
    expect ann.send(taking_back) fails e and e.kind is :forbidden
    bo.send(taking_back)
  })
}

test "an outdated screen can't take back a newer mark" {
  play(() => {
    (ann, bo) = department()
    rewrite(bo, ["Gauge."])
    id = taught_class(ann, "7A", 1)
    taking_back = Server.marks.take_back(id, Seen.of(marks_of(ann, id)[0]))
    ann.send(taking_back)
    teach(ann, id, 2)
    expect ann.send(taking_back) fails e and e.code == "changed_elsewhere"
  })
}

test "a mark may be for a past day, but not a future one or one before its revision" {
  play(() => {
    (ann, bo) = department()
    id = ann.send(Server.classes.add("7A"))
    wait(72h)
    rewrite(bo, ["Gauge."])
    expect ann.send(Server.marks.mark_taught(id, 1, 2, march(5))) fails e
      and e.message.contains("hasn't come yet")
    expect ann.send(Server.marks.mark_taught(id, 1, 2, march(2))) fails e
      and e.message.contains("hadn't been written")
    expect teach(ann, id, 3) fails e and e.message == "Lesson 1 has no revision 3."
    ann.send(Server.marks.mark_taught(id, 1, 1, march(2)))
    expect marks_of(ann, id)[0].taught_on == march(2)
  })
}

test "a day is accepted if it's possible in any time zone, or was before the plan was typed in" {
  late_evening = march(9).start_of_day() + 22h
  check_day(march(10), 2, issued: late_evening, now: late_evening)
  check_day(march(9), 2, issued: late_evening + 4h, now: late_evening + 4h)
  check_day(march(1), 1, issued: late_evening, now: late_evening)
  expect check_day(march(1), 2, issued: late_evening, now: late_evening) fails _
}

test "if two devices mark a class at once, one mark stands" {
  play(() => {
    (ann, bo) = department()
    rewrite(bo, ["Gauge."])
    id = ann.send(Server.classes.add("7A"))
    simulate(only: [], () => {
      replies =
        tasks.map_index(2, i => ann.post_call(Server.marks.mark_taught(id, 1, i + 1, march(1))))
      expect replies.count(reply => reply.status() == 200) == 1
      expect replies[marks_of(ann, id)[0].revision - 1].status() == 200
    })
  })
}
