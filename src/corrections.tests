import calls { Seen }
import tasks
import server/scenarios { TestClient, kill, start }
import ./account { signed_in }
import ./lessons { plan_of }
import ./main { play }
import ./marks { marks_of, taught_class, teach }
import ./revisions { department, rewrite }

with scenarios

// Gives a line for each correction, such as "1.3: 7A! 8B", where "!" is an outstanding one.
fn summary(teacher: TestClient) -> List<Text> {
  teacher.send(Server.corrections.list()).map(correction => {
    names =
      correction.classes.map(it => " {it.class.name}{if it.is_outstanding { "!" } else { "" }}")
    "{correction.lesson}.{correction.revision.number}:{names.join("")}"
  })
}

test "a correction appears against just the classes that had that lesson before it" {
  play(() => {
    (ann, bo) = department()
    _ = ann.send(Server.lessons.add(plan_of(["Plane."])))
    teach(ann, ann.send(Server.classes.add("Had lesson 2")), 1, lesson: 2)
    _ = taught_class(ann, "7A", 1)
    rewrite(bo, ["Two."], :correction)
    _ = taught_class(bo, "8B", 2)
    rewrite(bo, ["Three."])
    rewrite(ann, ["Four."], :correction)
    _ = taught_class(bo, "9C", 4)
    expect summary(ann) == ["1.4: 7A! 8B!", "1.2: 7A!"]
  })
}

test "going over a correction clears just that one, for just that class, and lasts" {
  play(() => {
    (ann, bo) = department()
    (id, _) = (taught_class(ann, "7A", 1), taught_class(ann, "7B", 1))
    rewrite(bo, ["Two."], :correction)
    rewrite(bo, ["Three."], :correction)
    ann.send(Server.corrections.go_over(id, 1, 3))
    kill()
    start([])
    expect summary(bo) == ["1.3: 7A 7B!", "1.2: 7A! 7B!"]
    ann.send(Server.corrections.go_over(id, 1, 2))
    ann.send(Server.corrections.take_back(id, 1, 3))
    expect summary(bo) == ["1.3: 7A! 7B!", "1.2: 7A 7B!"]
  })
}

test "only a class's own teacher can record a catch-up or take one back" {
  play(() => {
    (ann, bo) = department()
    id = taught_class(ann, "7A", 1)
    rewrite(bo, ["Two."], :correction)
    for other in [bo, signed_in("admin")] {
      expect other.send(Server.corrections.go_over(id, 1, 2)) fails e and e.kind is :forbidden
      expect other.send(Server.corrections.take_back(id, 1, 2)) fails e and e.kind is :forbidden
    }
  })
}

test "a class can't be caught up on what it was taught, an improvement, or a future correction" {
  play(() => {
    (ann, bo) = department()
    rewrite(bo, ["Two."], :correction)
    id = taught_class(ann, "7A", 2)
    rewrite(bo, ["Three."])
    for number in 2..=4 {
      expect ann.send(Server.corrections.go_over(id, 1, number)) fails e
        and e.message.contains("has missed")
    }

    expect ann.send(Server.corrections.go_over(id, 2, 2)) fails e
      and e.message.contains("isn't marked")
  })
}

test "a restore doesn't clear a correction, and a mark that's made again starts afresh" {
  play(() => {
    (ann, bo) = department()
    id = taught_class(ann, "7A", 1)
    rewrite(bo, ["Two."], :correction)
    bo.send(Server.revisions.restore(1, 1, Seen.of(2), "Back.", :correction))
    expect summary(ann) == ["1.3: 7A!", "1.2: 7A!"]
    ann.send(Server.corrections.go_over(id, 1, 3))
    ann.send(Server.marks.take_back(id, Seen.of(marks_of(ann, id)[0])))
    teach(ann, id, 2)
    expect summary(ann) == ["1.3: 7A!", "1.2:"]
  })
}

test "a correction that's saved while classes are being marked and caught up isn't missed" {
  play(() => {
    (ann, bo) = department()
    (behind, untaught) = (taught_class(ann, "7A", 1), ann.send(Server.classes.add("7B")))
    rewrite(bo, ["Two."], :correction)
    simulate(only: [], () => {
      _ = tasks.map_index(3, i => match i {
        0 => rewrite(bo, ["Three."], :correction)
        1 => teach(ann, untaught, 2)
        else => ann.send(Server.corrections.go_over(behind, 1, 2))
      })

      expect summary(ann) == ["1.3: 7A! 7B!", "1.2: 7A"]
    })
  })
}
