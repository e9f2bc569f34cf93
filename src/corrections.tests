import calls { Seen }
import tasks
import test_tabs { BrowserTab, css }
import server/scenarios { TestClient, wait }
import ./account { signed_in }
import ./classes { mark_shown }
import ./lessons { plan_of }
import ./main { play, restart }
import ./marks { march, marks_of, taught_class, teach }
import ./progress
import ./restoring { restore_revision }
import ./revisions { department, revise_plan, rewrite, type_edit }
import ./sample

with scenarios

// Gives a line for each correction, such as "1.3: 7A! 8B", where "!" is an outstanding one.
pub fn summary(teacher: TestClient) -> List<Text> {
  teacher.send(Server.corrections.list()).map(correction => {
    names =
      correction.classes.map(it => " {it.class.name}{if it.is_outstanding { "!" } else { "" }}")
    "{correction.lesson}.{correction.revision.number}:{names.join("")}"
  })
}

// Lists the corrections as the page does, as in "1.3".
pub fn order(teacher: TestClient) -> List<Text> {
  summary(teacher).map(line => Text(line.cut(':').0))
}

test "a correction appears against just the classes that had that lesson before it" {
  play(() => {
    (ann, bo) = department()
    _ = ann.send(Server.lessons.add(plan_of(["Plane."])))
    teach(ann, ann.send(Server.classes.add("Had lesson 2")), 1, lesson: 2)
    _ = taught_class(ann, "7A", 1)
    rewrite(bo, ["Two."], :correction)
    _ = taught_class(bo, "8B", 2)
    rewrite(bo, ["Three."])
    rewrite(ann, ["Four."], :correction)
    _ = taught_class(bo, "9C", 4)
    expect summary(ann) == ["1.4: 7A! 8B!", "1.2: 7A!"]
  })
}

test "a correction covers the revisions since it was wrong, and earlier ones that read the same" {
  play(() => {
    (ann, bo) = department()
    for steps in [["Two.", "Saw."], ["Three.", "Saw."], [" Measure.", "Saw. "], ["Five.", "Saw."]] {
      rewrite(bo, steps)
    }

    ids = [1, 2, 3, 4, 5].map(revision => taught_class(ann, "Had{revision}", revision))
    rewrite(bo, ["Six."], :correction, wrong_since: 3)
    restore_revision(bo, 1, 2, wrong_since: 5)
    _ = taught_class(ann, "Had7", 7)
    expect summary(ann) == ["1.7: Had5!", "1.6: Had1! Had3! Had4! Had5!"]
    expect ann.send(Server.corrections.go_over(ids[1], 1, 6)) fails e
      and e.message.contains("has missed")
    ann.send(Server.corrections.go_over(ids[0], 1, 6))
    expect summary(ann)[1] == "1.6: Had1 Had3! Had4! Had5!"
  })
}

test "a correction covers a class that went over an earlier revision which reads the same" {
  play(() => {
    (ann, bo) = department()
    (id, _) = (taught_class(ann, "7A", 1), taught_class(ann, "7B", 1))
    rewrite(bo, ["Two."], :correction)
    ann.send(Server.corrections.go_over(id, 1, 2))
    for step in ["Three.", " Two."] { rewrite(bo, [step]) }
    rewrite(bo, ["Five."], :correction, wrong_since: 4)
    expect summary(ann) == ["1.5: 7A!", "1.2: 7A 7B!"]
    ann.send(Server.corrections.go_over(id, 1, 5))
    rewrite(bo, ["Six."], :correction, wrong_since: 5)
    ann.send(Server.corrections.take_back(id, 1, 2))
    expect summary(ann) == ["1.6: 7A!", "1.5:", "1.2: 7A! 7B!"]
  })
}

test "going over a correction clears just that one, for just that class, and lasts" {
  play(() => {
    (ann, bo) = department()
    (id, _) = (taught_class(ann, "7A", 1), taught_class(ann, "7B", 1))
    rewrite(bo, ["Two."], :correction)
    rewrite(bo, ["Three."], :correction)
    ann.send(Server.corrections.go_over(id, 1, 3))
    restart()
    expect summary(bo) == ["1.3: 7A 7B!", "1.2: 7A! 7B!"]
    ann.send(Server.corrections.go_over(id, 1, 2))
    ann.send(Server.corrections.take_back(id, 1, 3))
    expect summary(bo) == ["1.3: 7A! 7B!", "1.2: 7A 7B!"]
  })
}

test "only a class's own teacher can record a catch-up or take one back" {
  play(() => {
    (ann, bo) = department()
    id = taught_class(ann, "7A", 1)
    rewrite(bo, ["Two."], :correction)
    for other in [bo, signed_in("admin")] {
      expect other.send(Server.corrections.go_over(id, 1, 2)) fails e and e.kind is :forbidden
      expect other.send(Server.corrections.take_back(id, 1, 2)) fails e and e.kind is :forbidden
    }
  })
}

test "a class can't be caught up on what it was taught, an improvement, or a future correction" {
  play(() => {
    (ann, bo) = department()
    rewrite(bo, ["Two."], :correction)
    id = taught_class(ann, "7A", 2)
    rewrite(bo, ["Three."])
    for number in 2..=4 {
      expect ann.send(Server.corrections.go_over(id, 1, number)) fails e
        and e.message.contains("has missed")
    }

    expect ann.send(Server.corrections.go_over(id, 2, 2)) fails e
      and e.message.contains("isn't marked")
  })
}

test "a restore doesn't clear a correction, and a mark that's made again starts afresh" {
  play(() => {
    (ann, bo) = department()
    id = taught_class(ann, "7A", 1)
    rewrite(bo, ["Two."], :correction)
    restore_revision(bo, 1, 1, wrong_since: 1)
    expect summary(ann) == ["1.3: 7A!", "1.2: 7A!"]
    ann.send(Server.corrections.go_over(id, 1, 3))
    ann.send(Server.marks.take_back(id, Seen.of(marks_of(ann, id)[0])))
    teach(ann, id, 2)
    expect summary(ann) == ["1.3: 7A!", "1.2:"]
  })
}

test "a correction that's saved while classes are being marked and caught up isn't missed" {
  play(() => {
    (ann, bo) = department()
    (behind, untaught) = (taught_class(ann, "7A", 1), ann.send(Server.classes.add("7B")))
    rewrite(bo, ["Two."], :correction)
    simulate(only: [], () => {
      _ = tasks.map_index(3, i => match i {
        0 => rewrite(bo, ["Three."], :correction)
        1 => teach(ann, untaught, 2)
        else => ann.send(Server.corrections.go_over(behind, 1, 2))
      })

      expect summary(ann) == ["1.3: 7A! 7B!", "1.2: 7A"]
    })
  })
}

test "what's sent for a correction doesn't grow with the number of others" {
  play(() => {
    (ann, bo) = department()
    _ = taught_class(ann, "7A", 1)
    rewrite(bo, ["Two."], :correction)
    alone = ann.send(Server.corrections.list())[0].classes
    rewrite(bo, ["Three."], :correction)
    expect ann.send(Server.corrections.list())[1].classes == alone
  })
}

// The counts beside Corrections for the sample's Ruth, Dev and Moira.
pub fn counts() -> List<Int> {
  ["ruth", "dev", "moira"].map(name => signed_in(name).send(Server.progress.my_outstanding()))
}

// The size of each reply that tells a teacher about lessons or classes.
fn reply_sizes(teacher: TestClient, class_id: Str) -> List<Int> {
  replies = [
    teacher.post_call(Server.corrections.list()),
    teacher.post_call(Server.lessons.contents()),
    teacher.post_call(Server.lessons.get(1)),
    teacher.post_call(Server.classes.logbook(class_id)),
    teacher.post_call(Server.progress.register()),
    teacher.post_call(Server.progress.of_class(class_id)),
    teacher.post_call(Server.progress.of_lesson(1)),
  ]
  expect replies.all(reply => reply.status() == 200)
  replies.map(reply => reply.body.size)
}

// The history is never trimmed, so a reply that outgrew it would one day fail for good.
test "no reply grows faster than the history" {
  set_time_limit(120s)
  play(() => {
    (ann, bo) = department()
    (level, _) = (taught_class(ann, "7A", 1), taught_class(ann, "7B", 1))
    var sizes = List<List<Int>>()
    for number in 2..=30 {
      rewrite(bo, ["Way {number}."], :correction)
      ann.send(Server.corrections.go_over(level, 1, number))
      if number % 10 == 0 { sizes.push(reply_sizes(ann, level)) }
    }

    // Times aren't all written with as many digits, so this allows a few bytes for each correction.
    for i in 0..sizes[0].size {
      expect sizes[2][i] - sizes[1][i] <= sizes[1][i] - sizes[0][i] + 40
    }
  })
}

// ## Through the page

test "a teacher goes over a correction from her list, and her colleague sees it" with test_tabs {
  set_time_limit(120s)
  play(() => {
    (ann, bo) = department()
    _ = (taught_class(ann, "7A", 1), taught_class(bo, "8B", 1))
    rewrite(bo, ["Measure twice.", "Saw."], :correction)
    _ = taught_class(ann, "7B", 2)
    rewrite(bo, ["Measure thrice.", "Saw."], :correction)
    (anns, bos) = (ann.open_tab("/"), bo.open_tab("/corrections"))
    expect anns.texts(css(".tally")) == ["3"] and bos.texts(css(".tally")) == ["2"]
    expect anns.texts(css(".to-go-over .class-tag")) == ["7A", "7A", "7B"]
    expect not bos.is_visible("Go over lesson 1 revision 2 with 7A")

    anns.click("Go over lesson 1 revision 2 with 7A")
    expect anns.texts(css("dialog ins")) == ["twice"]
      and anns.has_text(css("dialog"), "revised again")
    anns.click("We've gone over it")
    expect anns.is_visible("2 corrections to go over") and anns.count(css("dialog")) == 0
    wait(5s)
    expect bos.texts(css("ins")) == ["thrice", "twice"] and bos.texts(css("del")) == ["twice"]
    expect bos.texts(css(".affected .class-tag")) == ["7A", "7B", "8B", "7A", "8B"]
    expect bos.texts(css(".entry:last-child .standing")) == ["Caught up", "To go over"]
    expect bos.texts(css(".affected small"))[1] == "ann · had rev 2 on Mar 1"
  })
}

test "a correction is left with an archived class once the others are caught up, until that's undone"
    with test_tabs {
  play(() => {
    (ann, bo) = department()
    (id, gone) = (taught_class(ann, "7A", 1), taught_class(ann, "7Z", 1))
    ann.send(Server.classes.set_archived(gone, true))
    rewrite(bo, ["Two."], :correction)
    ann.send(Server.corrections.go_over(id, 1, 2))
    tab = ann.open_tab("/corrections")
    expect tab.is_visible("Every class in the register is caught up.")
      and tab.count(css(".tally")) == 0
    tab.click("Left with archived classes (1)")
    expect tab.texts(css(".standing")) == ["Caught up", "To go over"]
    tab.click("Undo going over lesson 1 revision 2 with 7A")
    expect tab.texts(css("[role=tab]"))
      == ["Still to go over (1)", "Left with archived classes (0)", "Settled (0)"]
  })
}

test "a lesson's history lists the classes under its own corrections" with test_tabs {
  play(() => {
    (ann, bo) = department()
    _ = (taught_class(ann, "7A", 1), ann.send(Server.lessons.add(plan_of(["Plane."]))))
    rewrite(bo, ["Two."], :correction)
    rewrite(bo, ["Two."], :correction, lesson: 2)
    tab = bo.open_tab("/lessons/1/history")
    expect tab.texts(css(".affected .class-tag")) == ["7A"]
    tab.visit("/lessons/2/history")
    expect tab.is_visible("No class was taught the old wording.")
  })
}

test "the page goes over, and undoes, just the class, lesson and revision that were chosen"
    with test_tabs {
  play(() => {
    (ann, bo) = department()
    _ = ann.send(Server.lessons.add(plan_of(["Plane."])))
    for name in ["7A", "7B"] { teach(ann, taught_class(ann, name, 1), 1, lesson: 2) }
    for lesson in 1..=2 {
      for step in ["Two.", "Three.", "Four."] { rewrite(bo, [step], :correction, lesson) }
    }

    tab = ann.open_tab("/corrections")
    tab.click("Go over lesson 2 revision 3 with 7B")
    tab.click("We've gone over it")
    expect summary(ann).filter(line => not line.ends_with("7A! 7B!")) == ["2.3: 7A! 7B"]
    tab.click("Undo going over lesson 2 revision 3 with 7B")
    expect summary(ann).count(line => line.ends_with("7A! 7B!")) == 6
  })
}

test "a correction reaches just the classes that learned the plan since it was wrong"
    with test_tabs {
  set_time_limit(120s)
  play(() => {
    (_, ruth) = sample.loaded()
    expect counts() == [3, 2, 0]
    tab = signed_in("dev").open_tab("/lessons/2/revise")
    tab.type("Step 5", "Set the gauge from the board itself.")
    tab.type("What changed, and why", "Boards vary.")
    tab.click("Correction")
    expect tab.texts(css(".wrong-since label")) == [
      "Rev 1 Dev Patel, Jan 8, 2027 First issue.",
      "Rev 2 · Correction Moira Lindsay, Jan 27, 2027 We left nothing for the saw cut, so the sides would all come out short.",
      "Rev 3 · Correction Ruth Okafor, Feb 22, 2027 Lines squared from an untrue edge don't meet. That's why so many boxes rock.",
    ]

    expect tab.is_checked("Wrong since revision 1")
    expect tab.has_text(css("aside"), "So far, that's 7A, 7B, 7C, 8A, and 8B.")
    if each(true, false) {
      tab.click("Issue revision")
      expect counts() == [5, 4, 1]
      return
    }

    tab.click("Wrong since revision 2")
    expect tab.has_text(css("aside"), "So far, that's 7A, 7B, 7C, 8A, and 8B.")
    tab.click("Issue revision")
    expect counts() == [5, 4, 1]
    expect summary(ruth)[..3] == ["2.4: 7A! 7B! 7C! 8A! 8B!", "5.2: 7A!", "2.3: 7A! 7B! 7C 8A!"]

    signed_in("moira").send(Server.marks.mark_taught("8C", 2, 1, march(1)))
    expect marks_of(ruth, "8C")[1].outstanding == [2, 3]
    for address in ["/corrections", "/lessons/2/history"] {
      tab.visit(address)
      expect tab.texts(css(".since"))[..2] == ["Wrong since rev 2", "Wrong since rev 1"]
      expect tab.texts(css(".entry:first-child .class-tag")) == ["7A", "7B", "7C", "8A", "8B"]
    }
  })
}

test "a correction reaches a class whose wording was restored, and warns only those it covers"
    with test_tabs {
  set_time_limit(120s)
  play(() => {
    (_, ruth) = sample.loaded()
    restore_revision(signed_in("dev"), 4, 1)
    tab = ruth.open_tab("/lessons/4/revise")
    type_edit(tab, "Gauge 66 mm.", "Too narrow.", "Correction")
    tab.click("Wrong since revision 3")
    expect tab.has_text(css("aside"), "So far, that's 7A.")
    tab.click("Issue revision")
    expect summary(ruth)[0] == "4.4: 7A!"

    for (number, is_covered) in [(1, true), (2, false), (3, true)] {
      tab.visit("/lessons/4?revision={number}")
      expect tab.has_text(css(".superseded"), "since been corrected") == is_covered
      tab.visit("/lessons/4/history")
      tab.click("Restore revision {number}")
      warning = "This wording is from before the correction in revision 4: Too narrow."
      expect tab.count(css("dialog .alert")) == if is_covered { 1 } else { 0 }
      expect tab.is_visible(warning) == is_covered
      tab.click("Cancel")
    }
  })
}

test "a restore says since when the plan was wrong, and its form names archived classes too"
    with test_tabs {
  play(() => {
    (ann, bo) = department()
    rewrite(bo, ["Two."])
    (_, gone) = (taught_class(ann, "7A", 1), taught_class(ann, "7Z", 2))
    ann.send(Server.classes.set_archived(gone, true))
    tab = ann.open_tab("/lessons/1/history")
    tab.click("Restore revision 1")
    tab.type("What changed, and why", "It was right the first time.")
    tab.click("Correction")
    tab.click("Wrong since revision 2")
    expect tab.has_text(css("dialog"), "So far, that's 7Z (archived).")
    tab.click("Restore")
    expect summary(ann) == ["1.3: 7Z!"]
  })
}

test "after a reload, the editor still has its \"wrong since\", and names the same classes"
    with test_tabs {
  play(() => {
    (ann, bo) = department()
    rewrite(bo, ["Two."])
    _ = (taught_class(ann, "7A", 1), taught_class(ann, "7B", 2))
    tab = ann.open_tab("/lessons/1/revise")
    type_edit(tab, "Three.", "Two was wrong.", "Correction")
    tab.click("Wrong since revision 2")
    tab.reload()
    expect tab.is_checked("Wrong since revision 2") and tab.has_text(css("aside"), "that's 7B.")
    tab.click("Issue revision")
    expect summary(ann) == ["1.3: 7B!"]
  })
}

// Returns Dev's editor, ready to correct the 3 mm of waste that revision 2 of Marking out brought
// in.
pub fn widening_the_waste(wrong_since: Int) -> BrowserTab {
  tab = signed_in("dev").open_tab("/lessons/2/revise")
  tab.type("Step 3", tab.value("Step 3").replace("3 mm", "5 mm"))
  tab.type("What changed, and why", "3 mm is too little for the saw cut.")
  tab.click("Correction")
  tab.click("Wrong since revision {wrong_since}")
  tab
}

test "a correction reaches the classes that learned the mistake in a catch-up" with test_tabs {
  set_time_limit(120s)
  play(() => {
    (_, ruth) = sample.loaded()
    tab = widening_the_waste(2)
    expect tab.has_text(css("aside"), "So far, that's 7A, 7B, 7C, 8A, and 8B.")
    tab.click("Issue revision")
    expect summary(ruth)[0] == "2.4: 7A! 7B! 7C! 8A! 8B!" and counts() == [5, 4, 1]

    moira = signed_in("moira")
    teach(moira, "8C", 1, lesson: 2)
    expect marks_of(ruth, "8C")[1].outstanding == [2, 3]
    moira.send(Server.corrections.go_over("8C", 2, 2))
    expect marks_of(ruth, "8C")[1].outstanding == [3, 4]
    moira.send(Server.corrections.take_back("8C", 2, 2))
    expect marks_of(ruth, "8C")[1].outstanding == [2, 3]
    expect ruth.send(Server.classes.logbook("8C")).size == 4
  })
}

test "a class that's listed only because of a catch-up is shown with it" with test_tabs {
  set_time_limit(120s)
  play(() => {
    (_, ruth) = sample.loaded()
    tab = widening_the_waste(2)
    tab.click("Issue revision")
    ruth.send(Server.corrections.go_over("7A", 2, 4))
    for address in ["/corrections", "/lessons/2/history"] {
      tab.visit(address)
      expect tab.texts(css(".entry:first-child .affected small")) == [
        "Ruth Okafor · had rev 1 on Jan 21, went over rev 2",
        "Dev Patel · had rev 1 on Jan 25, went over rev 2",
        "Moira Lindsay · had rev 2 on Jan 29",
        "Ruth Okafor · had rev 2 on Feb 9",
        "Dev Patel · had rev 3 on Feb 24",
      ]

      expect tab.count(css("small"), showing: "went over") == 2
    }

    for address in ["/", "/classes/7B"] {
      tab.visit(address)
      expect tab.texts(css(".to-go-over small")).filter(it => it.contains("went over")) == [
        "Corrected in rev 4 by Dev Patel, Mar 1, 2027 · they had rev 1 on Jan 25, went over rev 2",
      ]
    }
  })
}

test "of several catch-ups, the earliest revision is named, and none is if the pin is covered" {
  play(() => {
    (ann, bo) = department()
    id = taught_class(ann, "7A", 1)
    for step in ["Two.", "Three.", "Four."] { rewrite(bo, [step], :correction) }
    for number in [4, 2, 3] { ann.send(Server.corrections.go_over(id, 1, number)) }
    (source, since, named) = each<(Int, Int, Int?)>(
      (3, 2, some(2)),
      (3, 3, some(3)),
      (2, 3, some(2)),
      (3, 5, some(3)),
      (1, 2, none),
    )
    restore_revision(bo, 1, source)
    rewrite(bo, ["Six."], :correction, wrong_since: since)
    expect ann.send(Server.corrections.list())[0].classes[0].went_over == named
  })
}

test "a catch-up counts before a correction or after it, but owing that revision doesn't"
    with test_tabs {
  set_time_limit(120s)
  play(() => {
    (_, ruth) = sample.loaded()
    tab = widening_the_waste(3)
    expect tab.has_text(css("aside"), "So far, that's 7C and 8B.")
    tab.click("Issue revision")
    expect summary(ruth)[0] == "2.4: 7C! 8B!" and counts() == [3, 3, 1]
    ruth.send(Server.corrections.go_over("8A", 2, 3))
    expect summary(ruth)[0] == "2.4: 7C! 8A! 8B!" and counts() == [3, 3, 1]
  })
}

test "a class is caught up in whichever order it goes over two corrections of one step"
    with test_tabs {
  set_time_limit(120s)
  play(() => {
    _ = sample.loaded()
    dev = signed_in("dev")
    revise_plan(dev, 3, :correction, plan => { plan.steps[2].text = "Start in a knife wall." })
    tab = dev.open_tab("/classes/7B")
    tab.click("Go over lesson 3 revision 3 with 7B")
    expect tab.count(css("dialog .alert")) == 0
    tab.click("We've gone over it")
    expect mark_shown(tab, "7B", 3) == "Rev 1 Feb 1 1 to go over"

    tab.click("Go over lesson 3 revision 2 with 7B")
    expect tab.has_text(css("dialog .alert"), "The plan has been revised again since.")
    expect tab.attribute(css("dialog .alert a"), "href") == "/lessons/3?since=1"
    tab.click("We've gone over it")
    expect mark_shown(tab, "7B", 3) == "Rev 1 Feb 1 Caught up"
  })
}
