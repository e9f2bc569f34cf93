import server/scenarios { TestClient }
import ./account { signed_in }
import ./corrections { counts, summary }
import ./main { play }
import ./sample

with scenarios

// Makes a revision wrong since `since`, or withdraws its flag, from a form that showed `seen`
// reassessments.
fn send(
  teacher: TestClient,
  lesson: Int,
  number: Int,
  since: Int?,
  seen: Int = 0,
  reason: Note = "Second thoughts.",
) {
  kind: EditKind = if since is none { :improvement } else { :correction }
  teacher.send(
    Server.reassessments.reassess(lesson, number, Seen.of(seen), reason, kind, since else 1)
  )
}

test "a reassessment has to change a revision after the first, to something that's possible" {
  play(() => {
    (head, _) = sample.loaded()
    refusals: List<(Int, Int, Int?, Text)> = [
      (4, 2, none, "nothing to save"),
      (2, 3, 1, "nothing to save"),
      (4, 1, 1, "A first revision"),
      (4, 1, none, "A first revision"),
      (4, 2, 0, "an earlier revision"),
      (4, 2, 2, "an earlier revision"),
      (4, 3, 1, "no revision 3"),
      (9, 2, 1, "no lesson 9"),
    ]

    for (lesson, number, since, refusal) in refusals {
      expect send(head, lesson, number, since) fails e and e.message.contains(refusal)
    }

    expect counts() == [3, 2, 0]
  })
}

test "only its author or the head can narrow a correction, but anyone can widen it again" {
  play(() => {
    (head, ruth) = sample.loaded()
    (dev, moira) = (signed_in("dev"), signed_in("moira"))
    since: Int? = each(some(2), none)
    for other in [copy dev, moira] {
      expect send(other, 2, 3, since) fails e and e.kind is :forbidden
    }

    send(if each(true, false) { head } else { copy ruth }, 2, 3, since)
    expect counts() == if since is none { [1, 1, 0] } else { [2, 1, 0] }
    expect send(dev, 2, 3, 1) fails e and e.message == outdated
    send(dev, 2, 3, 1, seen: 1)
    expect counts() == [3, 2, 0] and summary(ruth).has("2.3: 7A! 7B! 7C 8A!")
  })
}
