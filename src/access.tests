import calls { Edit, Seen }
import server/access_test { Customer }
import server/scenarios { TestClient, anonymous }
import server/two_worlds
import ./account { joined, signed_in }
import ./classes
import ./corrections
import ./lessons { plan_of }
import ./main { play }
import ./marks { marks_of, teach }
import ./people { id_of, invited }
import ./progress
import ./reassessments
import ./revisions { rewrite }
import ./sample

// This fails if a user can see or change what's another's, or use what's only for staff. It finds
// each export by itself. The list has what teachers are meant to share.
test "each route keeps users apart" with scenarios {
  set_time_limit(5m)
  access_test.run(play, set_up_users, [
    :shared("/_calls/reset/*"),
    :shared("/_calls/lessons/*"),
    :shared("/_calls/revisions/* /_calls/reassessments/*"),
    :shared("/_calls/classes/list /_calls/classes/logbook"),
    :shared("/_calls/progress/*"),
    :shared("/_calls/corrections/list /_calls/corrections/would_owe"),
    :shared_input("/_calls/marks/mark_taught /_calls/corrections/*", "lesson"),
  ])
}

// The test above lets a `:shared` route send anything. This one plays a scene twice, changing only
// a secret, and fails if any route then sends an outsider something different.
test "only the head can tell what a teacher's email address is" with scenarios {
  set_time_limit(5m)
  two_worlds.run(play, worlds => {
    (admin, (bo, _)) = (signed_in("admin"), invited("bo"))
    _ = worlds.secretly_either(
      owner: admin,
      outsiders: [bo, anonymous()],
      () => admin.post_call(Server.people.invite("Ann", "ann@example.com", :teacher)),
      () => admin.post_call(Server.people.invite("Ann", "amy@example.com", :teacher)),
    )

    use_every_mutation(bo, "bo")
    expect bo.send(Server.sample.load("a-password")) fails e and e.kind is :forbidden
  })
}

test "a visitor can read nothing, even of what teachers share" with scenarios {
  play(() => {
    signed_in("admin").send(Server.sample.load("a-password"))
    visitor = anonymous()
    replies = [
      visitor.post_call(Server.lessons.contents()),
      visitor.post_call(Server.lessons.get(1)),
      visitor.post_call(Server.classes.list()),
      visitor.post_call(Server.classes.logbook("7A")),
      visitor.post_call(Server.corrections.list()),
      visitor.post_call(Server.corrections.would_owe(2, 4, 1)),
      visitor.post_call(Server.progress.register()),
      visitor.post_call(Server.progress.of_class("7A")),
      visitor.post_call(Server.progress.of_lesson(1)),
    ]

    expect replies.all(reply => reply.status() == 401)
  })
}

// Makes the calls whose arguments the tests above can't find by themselves.
fn use_every_mutation(teacher: TestClient, name: Str) {
  lesson = teacher.send(Server.lessons.add(plan_of(["Saw."])))
  teacher.send(Server.revisions.check_began_from(lesson, 1))
  rewrite(teacher, ["Plane."], :correction, lesson)
  class_id = teacher.send(Server.classes.add("New"))
  _ = teacher.send(Server.classes.rename(class_id, Edit.of("New", name)))
  teach(teacher, class_id, 1, lesson)
  teacher.send(Server.corrections.go_over(class_id, lesson, 2))
  teacher.send(Server.corrections.take_back(class_id, lesson, 2))
  teacher.send(Server.reassessments.reassess(lesson, 2, Seen.of(0), "It was fine.", :improvement))
  teacher.send(Server.reassessments.reassess(lesson, 2, Seen.of(1), "It wasn't.", :correction))
  teacher.send(Server.marks.take_back(class_id, Seen.of(marks_of(teacher, class_id)[0])))
  teacher.send(Server.revisions.restore(lesson, 1, Seen.of(2), "Back.", :improvement))
  rewrite(teacher, ["Sand."], :correction, lesson)
  teacher.send(
    Server.reassessments.restore_and_withdraw(
      lesson,
      1,
      Seen.of(4),
      2,
      [2, 4],
      "Back.",
      :improvement,
    )
  )
}

// This lists what a visitor may use, so it covers any export that's added later.
const members_only =
  "/_calls/* except /_calls/account/sign_in /_calls/reset/* /_calls/session /_calls/sign_out"

// This is called for each of two users, on one server. If the test can't make an export work, it
// prints a line to add here, and a release waits for that.
fn set_up_users(name: Str) -> Customer {
  (teacher, signed_out, head) = (joined(name), joined("old-{name}"), signed_in("admin"))
  expect signed_out.post("/_calls/sign_out", "").status() == 204
  (leaver, leaver_id) = invited("left-{name}")
  (disabled, disabled_id) = invited("gone-{name}")
  head.send(Server.people.set_disabled(disabled_id, true))
  spare_class = teacher.send(Server.classes.add("spare {name}"))
  head.send(Server.classes.hand_over(spare_class, Seen.of(id_of(head, name)), leaver_id))
  use_every_mutation(teacher, name)
  Customer {
    people: [teacher],
    staff: [copy head],
    staff_only: ["/_calls/people/*", "/_calls/sample/*", "/_calls/classes/hand_over"],
    refused: [(signed_out, members_only), (disabled, members_only)],
    leavers: [(leaver, head.new_call(Server.people.set_disabled(leaver_id, true)))],
  }
}
