import server/scenarios { TestClient }
import ./account { joined, signed_in }
import ./main { play }
import ./people { id_of, invited }

with scenarios

fn names(teacher: TestClient) -> List<Text> {
  teacher.send(Server.classes.list()).map(class => Text(class.name))
}

test "classes are listed by name, with their numbers in order" {
  play(() => {
    ann = joined("ann")
    _ = (ann.send(Server.classes.add("8B")), ann.send(Server.classes.add("10C")))
    _ = ann.send(Server.classes.add("7A"))
    expect names(ann) == ["7A", "8B", "10C"]
  })
}

test "a colleague can't rename, archive or take a class, but the head can" {
  play(() => {
    ((ann, ann_id), (bo, bo_id), head) = (invited("ann"), invited("bo"), signed_in("admin"))
    id = ann.send(Server.classes.add("7A"))
    renaming = Server.classes.rename(id, Edit.of("7A", "7Z"))
    archiving = Server.classes.set_archived(id, true)
    handing = Server.classes.hand_over(id, Seen.of(ann_id), bo_id)
    expect bo.send(renaming) fails e and e.kind is :forbidden
    expect bo.send(archiving) fails e and e.kind is :forbidden
    expect bo.send(handing) fails e and e.kind is :forbidden
    expect ann.send(handing) fails e and e.kind is :forbidden

    _ = head.send(renaming)
    head.send(archiving)
    head.send(handing)
    class = copy bo.send(Server.classes.list())[0]
    expect class.name == "7Z" and class.is_archived and class.is_mine and class.teacher == "bo"
    expect head.send(handing) fails e and e.message.contains("just been handed")
  })
}

test "a class is only handed to someone who can sign in" {
  play(() => {
    ((ann, ann_id), (_, bo_id), head) = (invited("ann"), invited("bo"), signed_in("admin"))
    id = ann.send(Server.classes.add("7A"))
    head.send(Server.people.set_disabled(bo_id, true))
    head.send(Server.people.invite("cy", "cy@example.com", :teacher))
    for teacher_id in [bo_id, id_of(head, "cy"), "nobody"] {
      expect head.send(Server.classes.hand_over(id, Seen.of(ann_id), teacher_id)) fails e
        and e.message == "Choose a teacher who can sign in."
    }
  })
}
