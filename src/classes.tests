import test_tabs { BrowserTab, css }
import server/scenarios { TestClient }
import ./account { joined, signed_in }
import ./corrections
import ./lessons { plan_of }
import ./main { play }
import ./marks { taught_class, teach }
import ./people { id_of, invited }
import ./revisions { department, rewrite }
import ./progress
import ./sample

with scenarios

fn names(teacher: TestClient) -> List<Text> {
  teacher.send(Server.classes.list()).map(class => Text(class.name))
}

test "classes are listed by name, with their numbers in order" {
  play(() => {
    ann = joined("ann")
    _ = (ann.send(Server.classes.add("8B")), ann.send(Server.classes.add("10C")))
    _ = ann.send(Server.classes.add("7A"))
    expect names(ann) == ["7A", "8B", "10C"]
  })
}

test "a colleague can't rename, archive or take a class, but the head can" {
  play(() => {
    ((ann, ann_id), (bo, bo_id), head) = (invited("ann"), invited("bo"), signed_in("admin"))
    id = ann.send(Server.classes.add("7A"))
    renaming = Server.classes.rename(id, Edit.of("7A", "7Z"))
    archiving = Server.classes.set_archived(id, true)
    handing = Server.classes.hand_over(id, Seen.of(ann_id), bo_id)
    expect bo.send(renaming) fails e and e.kind is :forbidden
    expect bo.send(archiving) fails e and e.kind is :forbidden
    expect bo.send(handing) fails e and e.kind is :forbidden
    expect ann.send(handing) fails e and e.kind is :forbidden

    _ = head.send(renaming)
    head.send(archiving)
    head.send(handing)
    class = copy bo.send(Server.classes.list())[0]
    expect class.name == "7Z" and class.is_archived and class.is_mine and class.teacher == "bo"
    expect head.send(handing) fails e and e.message.contains("just been handed")
  })
}

test "a class is only handed to someone who can sign in" {
  play(() => {
    ((ann, ann_id), (_, bo_id), head) = (invited("ann"), invited("bo"), signed_in("admin"))
    id = ann.send(Server.classes.add("7A"))
    head.send(Server.people.set_disabled(bo_id, true))
    head.send(Server.people.invite("cy", "cy@example.com", :teacher))
    for teacher_id in [bo_id, id_of(head, "cy"), "nobody"] {
      expect head.send(Server.classes.hand_over(id, Seen.of(ann_id), teacher_id)) fails e
        and e.message == "Choose a teacher who can sign in."
    }
  })
}

// ## Through the page

test "a class's page has its own marks and corrections, and no buttons for a colleague"
    with test_tabs {
  play(() => {
    (ann, bo) = department()
    _ = ann.send(Server.lessons.add(plan_of(["Plane."])))
    (id, _) = (taught_class(ann, "7A", 1), taught_class(ann, "7B", 1))
    rewrite(bo, ["Two."], :correction)
    tab = bo.open_tab("/classes/{id}")
    expect tab.texts(css("h2")) == ["1 correction to go over", "1 of 2 lessons taught", "Logbook"]
    expect tab.texts(css(".mark")) == ["Rev 1 Mar 1 1 to go over", "Not yet"]
    expect tab.count(css("main button")) == 0
  })
}

test "the logbook keeps a mark and a catch-up that were taken back" with test_tabs {
  play(() => {
    ((ann, bo), head) = (department(), signed_in("admin"))
    rewrite(bo, ["Two."])
    (id, _) = (taught_class(ann, "7A", 2), taught_class(ann, "7B", 1))
    rewrite(bo, ["Three."], :correction)
    for _ in 0..2 { ann.send(Server.corrections.go_over(id, 1, 3)) }
    ann.send(Server.corrections.take_back(id, 1, 3))
    tab = ann.open_tab("/classes/{id}")
    tab.click("Take back the mark for lesson 1")
    tab.click("Take it back")
    expect tab.texts(css(".mark")) == ["Mark taught"]

    head.send(Server.classes.hand_over(id, Seen.of(id_of(head, "ann")), id_of(head, "bo")))
    tab.reload()
    expect tab.texts(css(".logbook span")) == [
      "Handed the class to bo",
      "Took back the mark for lesson 1, rev 2",
      "Took back the catch-up for lesson 1, rev 3",
      "Went over the correction in lesson 1, rev 3",
      "Taught lesson 1 from rev 2 on Mar 1",
    ]
  })
}

test "the list of classes shows how far each has got" with test_tabs {
  play(() => {
    (ann, bo) = department()
    _ = ann.send(Server.lessons.add(plan_of(["Plane."], "Planing")))
    _ = ann.send(Server.lessons.add(plan_of(["Glue."], "Gluing")))
    teach(ann, taught_class(ann, "7A", 1), 1, lesson: 3)
    rewrite(bo, ["Two."], :correction, lesson: 3)
    rewrite(bo, ["Three."], :correction, lesson: 3)
    tab = bo.open_tab("/classes")
    tab.type("New class", "8B")
    tab.click("Add class")
    expect tab.texts(css(".cards .muted")) == ["ann", "Your class"]
    expect tab.texts(css(".taught")) == ["1", "3"] and tab.texts(css(".behind")) == ["3"]
    expect tab.texts(css(".standing")) == ["2 to go over"]
    expect tab.texts(css(".next")) == ["Next: 2. Planing", "Next: 1. Marking out"]
  })
}

test "a teacher renames and archives a class, and the head hands it over" with test_tabs {
  play(() => {
    (ann, bo) = department()
    address = "/classes/{ann.send(Server.classes.add("7A"))}"
    tab = ann.open_tab(address)
    expect not tab.is_visible("Hand over")
    tab.type("Class name", "8A")
    tab.click("Rename")
    tab.click("Archive this class…")
    tab.click("Archive")
    tab.click("Classes")
    expect tab.is_visible("8A · ann") and tab.count(css(".class-tag")) == 0

    office = signed_in("admin").open_tab(address)
    office.click("Return to the register")
    office.type("New teacher", id_of(signed_in("admin"), "bo"))
    office.click("Hand over")
    expect bo.send(Server.progress.register())[0].class.is_mine
  })
}

// The number of lines in each of the sample's logbooks, from 7A to 8C.
pub fn logbook_sizes(teacher: TestClient) -> List<Int> {
  ["7A", "7B", "7C", "8A", "8B", "8C"].map(id => Int(teacher.send(Server.classes.logbook(id)).size))
}

pub fn newest_line(tab: BrowserTab, class_id: Str) -> Text {
  tab.visit("/classes/{class_id}")
  tab.texts(css(".logbook li"))[0]
}

pub fn mark_shown(tab: BrowserTab, class_id: Str, lesson: Int) -> Text {
  tab.visit("/classes/{class_id}")
  tab.texts(css(".class-lessons .mark"))[lesson - 1]
}

pub fn tabs_of(open: Int, left: Int, settled: Int) -> List<Text> {
  ["Still to go over ({open})", "Left with archived classes ({left})", "Settled ({settled})"]
}

// Opens Corrections, and reads its tabs.
pub fn tabs_in(tab: BrowserTab) -> List<Text> {
  tab.visit("/corrections")
  tab.texts(css("[role=tab]"))
}

test "archiving a class settles nothing that it owes, and its logbook says who did it"
    with test_tabs {
  set_time_limit(120s)
  play(() => {
    (head, ruth) = sample.loaded()
    (office, ruths) = (head.open_tab("/corrections"), ruth.open_tab("/corrections"))
    expect tabs_in(ruths) == tabs_of(3, 0, 1) and ruths.texts(css(".tally")) == ["3"]
    office.visit("/classes/7A")
    office.click("Archive this class…")
    expect office.has_text(css("dialog"), "It still owes 2 corrections.")
    office.click("Archive")

    expect tabs_in(ruths) == tabs_of(2, 1, 1) and ruths.texts(css(".tally")) == ["1"]
    ruths.click("Left with archived classes (1)")
    expect ruths.texts(css(".entry .numeral")) == ["5"]
    head.send(Server.classes.set_archived("7A", true))
    ruths.visit("/classes/7A")
    expect ruths.count(css(".logbook li")) == 8
    expect ruths.texts(css(".logbook span"))[0] == "Archived the class"
    expect ruths.texts(css(".logbook small"))[0] == "Head of department, Mar 1, 2027"

    ruths.click("Return to the register")
    expect ruths.count(css(".logbook li")) == 9
    expect ruths.texts(css(".logbook span"))[0] == "Returned the class to the register"
    expect ruths.texts(css(".logbook small"))[0] == "Ruth Okafor, Mar 1, 2027"
    expect tabs_in(ruths) == tabs_of(3, 0, 1) and ruths.texts(css(".tally")) == ["3"]
  })
}

test "going over a correction with an archived class settles it" with test_tabs {
  play(() => {
    (head, ruth) = sample.loaded()
    head.send(Server.classes.set_archived("7A", true))
    tab = ruth.open_tab("/classes/7A")
    tab.click("Go over lesson 5 revision 2 with 7A")
    tab.click("We've gone over it")
    expect tabs_in(tab) == tabs_of(2, 0, 2)
  })
}

test "the question before archiving counts the corrections that are still owed, if any"
    with test_tabs {
  play(() => {
    (ann, bo) = department()
    (id, _) = (taught_class(ann, "7A", 1), taught_class(ann, "7B", 1))
    for step in ["Two.", "Three."] { rewrite(bo, [step], :correction) }
    ann.send(Server.corrections.go_over(id, 1, 2))
    tab = ann.open_tab("/classes/{id}")
    tab.click("Archive this class…")
    expect tab.has_text(css("dialog"), "It still owes 1 correction.")

    ann.send(Server.corrections.go_over(id, 1, 3))
    tab.reload()
    tab.click("Archive this class…")
    expect tab.has_text(css("dialog"), "Archive 7A?") and not tab.has_text(css("dialog"), "owes")
  })
}
