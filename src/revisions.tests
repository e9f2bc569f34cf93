import tasks
import test_tabs { BrowserTab, css }
import server/scenarios { TestClient, wait }
import ../share/plans { Passage, Step, Steps, max_steps }
import ./account { joined }
import ./lessons { plan_of }
import ./main { play, restart }
import ./sample

with scenarios

pub fn working_copy(teacher: TestClient, lesson: Int = 1) -> WorkingCopy {
  latest = copy (teacher.send(Server.lessons.get(lesson)).revisions.last() else panic("none"))
  WorkingCopy { revision: latest.number, plan: latest.plan }
}

// The two arguments in which a call takes an assessment.
pub fn as_sent(wrong_since: Assessment) -> (EditKind, Int) {
  if wrong_since is some(since) { (:correction, since) } else { (:improvement, 1) }
}

// The call that gives a copy these steps. Its note is the first step.
fn revising(
  from: WorkingCopy,
  steps: [Str],
  kind: EditKind = :improvement,
  lesson: Int = 1,
  wrong_since: Int = 1,
) -> calls.ExportCall<WorkingCopy> {
  typed = WorkingCopy {
    revision: from.revision,
    plan: plan_of(steps, from.plan.title),
    note: Note.of("Now: {steps[0]}"),
  }

  Server.revisions.revise(lesson, Edit.of(from, typed), kind, wrong_since)
}

pub fn rewrite(
  teacher: TestClient,
  steps: [Str],
  kind: EditKind = :improvement,
  lesson: Int = 1,
  wrong_since: Int = 1,
) {
  _ = teacher.send(revising(working_copy(teacher, lesson), steps, kind, lesson, wrong_since))
}

// Changes part of the newest plan, where `rewrite` replaces all of it.
pub fn revise_plan(
  teacher: TestClient,
  lesson: Int,
  kind: EditKind = :improvement,
  change: fn(edit Plan),
) {
  from = working_copy(teacher, lesson)
  var typed = WorkingCopy { ..from, note: "Why." }
  change(edit typed.plan)
  _ = teacher.send(Server.revisions.revise(lesson, Edit.of(from, typed), kind))
}

// Returns Ann and Bo, once Ann has written lesson 1.
pub fn department() -> (TestClient, TestClient) {
  ann = joined("ann")
  _ = ann.send(Server.lessons.add(plan_of(["Measure.", "Saw."])))
  (ann, joined("bo"))
}

test "each edit records its author, its time and its flag, and all survive a restart" {
  play(() => {
    (ann, bo) = department()
    first = copy ann.send(Server.lessons.get(1)).revisions[0]
    wait(2h)
    rewrite(bo, ["Measure twice.", "Saw."], :correction)
    rewrite(ann, ["Measure twice.", "Saw once."])
    restart()

    history = ann.send(Server.lessons.get(1)).revisions
    expect history.map(it => "{it.number} {it.saved.name} {it.is_correction()}")
      == ["1 ann false", "2 bo true", "3 ann false"]
    expect history[0] == first and history[1].plan == plan_of(["Measure twice.", "Saw."])
    expect 2h <= history[1].saved.at - first.saved.at < 2h + 1m
  })
}

test "an edit from an outdated copy is refused, even if the wording has been changed back" {
  play(() => {
    (ann, bo) = department()
    anns_edit = revising(working_copy(ann), ["Guess."])
    rewrite(bo, ["Measure twice.", "Saw."])
    expect ann.send(anns_edit) fails e and e.message == outdated
    rewrite(bo, ["Measure.", "Saw."])
    expect ann.send(anns_edit) fails e and e.message == outdated
    expect working_copy(ann).revision == 3
  })
}

test "of three teachers who save from the same copy at once, exactly one succeeds" {
  play(() => {
    (ann, bo) = department()
    (from, teachers) = (working_copy(ann), [copy ann, bo, joined("cy")])
    simulate(only: [], () => {
      replies = tasks.map_index(3, i => teachers[i].post_call(revising(from, ["Way {i}."])))
      winner = replies.find_where(reply => reply.status() == 200) else panic("nobody saved")
      expect replies.count(reply => reply.status() == 200) == 1
      expect working_copy(ann) == WorkingCopy { revision: 2, plan: plan_of(["Way {winner}."]) }
    })
  })
}

test "an edit is saved once, even if the server crashes or its disk fails" {
  play(() => {
    (ann, _) = department()
    (same_call, call) =
      (ann.with_header("idempotency-key", "k1"), revising(working_copy(ann), ["Plane."]))
    _ = simulate(() => same_call.post_call(call))
    _ = same_call.send(call)
    expect working_copy(ann) == WorkingCopy { revision: 2, plan: plan_of(["Plane."]) }
  })
}

test "an edit that changes no wording is refused, and so is one to a missing lesson" {
  play(() => {
    (ann, _) = department()
    from = working_copy(ann)
    expect ann.send(revising(from, ["Measure. ", "Saw."], :correction)) fails e
      and e.message.contains("already reads")
    expect ann.send(revising(from, ["Plane."], lesson: 2)) fails e
      and e.message == "There's no lesson 2."
  })
}

test "the largest plan that's allowed can be revised" {
  play(() => {
    (ann, _) = department()
    for letter in ["🪚", "🔨"] {
      step = letter.repeat(1_000)
      passage = Passage.of(letter.repeat(2_000)) else panic("too long")
      plan = Plan {
        ..plan_of(List.filled(max_steps, step[..])),
        aim: passage,
        tools: passage,
        safety: passage,
      }

      revise_plan(ann, 1, typed => { typed = plan })
      expect working_copy(ann).plan == plan
    }
  })
}

test "a change to any part of a plan counts, but a step's id doesn't" {
  plan = plan_of(["Saw."])
  expect plan.reads_like(Plan { ..plan, steps: [Step { id: 9, text: "Saw." }] })
  expect not plan.reads_like(
    each(
      Plan { ..plan, title: "New" },
      Plan { ..plan, aim: "New" },
      Plan { ..plan, tools: "New" },
      Plan { ..plan, safety: "New" },
      plan_of(["Saw.", "Saw."]),
    )
  )
}

test "no kind of space at either end of a passage is a change of wording" {
  padded = each("Saw.\u{a0}", "\u{3000}Saw.", "\u{feff}Saw.\n")
  expect plan_of(["Saw."]).reads_like(plan_of([padded]))
}

test "a correction is refused unless it's wrong since an earlier revision" {
  play(() => {
    (_, ruth) = sample.loaded()
    for since in [0, 4, -1, Int.max_value()] {
      expect rewrite(ruth, ["Gauge."], :correction, lesson: 2, wrong_since: since) fails e
        and e.message.contains("an earlier revision")
      expect ruth.send(
        Server.revisions.restore(2, 1, Seen.of(3), "Back.", :correction, since)
      ) fails e and e.message.contains("an earlier revision")
    }

    expect working_copy(ruth, 2).revision == 3
  })
}

// ## The editor

// Fills in the editor, so that a new wording of step 1 is ready to be issued.
pub fn type_edit(
  tab: BrowserTab,
  step: Str,
  note: Str = "It's more exact.",
  kind: Str = "Improvement",
) {
  tab.type("Step 1", step)
  tab.type("What changed, and why", note)
  tab.click(kind)
}

// Opens a lesson's editor in a new tab, and fills it in.
pub fn editing_tab(teacher: TestClient, lesson: Int = 1) -> BrowserTab {
  tab = teacher.open_tab("/lessons/{lesson}")
  tab.click("Revise")
  type_edit(tab, "Measure carefully.", "They rush.", "Correction")
  tab
}

test "an edit is previewed, and is issued once whatever the network does" with test_tabs {
  play(() => {
    (ann, _) = department()
    tab = editing_tab(ann)
    expect tab.texts(css("ins")) == ["carefully"]
    tab.set_network(each(:ok, :lost_request(1), :lost_reply(1)))
    tab.click("Issue revision")
    wait(45s)
    expect tab.texts(css(".step span")) == ["Measure carefully.", "Saw."]
    expect ann.send(Server.lessons.get(1)).revisions.map(it => it.is_correction()) == [false, true]
  })
}

test "an edit isn't issued until its author says whether it's a correction" with test_tabs {
  play(() => {
    (ann, _) = department()
    tab = ann.open_tab("/lessons/1/revise")
    tab.type("Step 1", "Measure carefully.")
    tab.type("What changed, and why", "They rush.")
    tab.click("Issue revision")
    expect tab.count(css(".field-error")) == 1 and working_copy(ann).revision == 1
    tab.click("Improvement")
    tab.click("Issue revision")
    expect not ann.send(Server.lessons.get(1)).revisions[1].is_correction()
  })
}

test "an edit isn't issued without a note, or with one that's too long" with test_tabs {
  play(() => {
    (ann, _) = department()
    (tab, from) = (editing_tab(ann), working_copy(ann))
    for note in ["", " ", "x".repeat(501)] {
      tab.type("What changed, and why", note)
      tab.click("Issue revision")
      expect tab.count(css(".field-error")) == 1
    }

    typed = WorkingCopy { ..from, plan: plan_of(["Plane."]) }
    expect ann.send(Server.revisions.revise(1, Edit.of(from, typed), :improvement)) fails e
      and e.message == "Say what changed and why."
    expect working_copy(ann) == from
  })
}

test "steps that two teachers add at once are both kept" with test_tabs {
  play(() => {
    (ann, bo) = department()
    (anns, bos) = (editing_tab(ann), editing_tab(bo))
    for (tab, step) in [(anns, "Sand."), (bos, "Wax.")] {
      tab.click("Add a step")
      tab.type("Step 3", step)
    }

    bos.click("Issue revision")
    wait(5s)
    anns.click("Issue revision")
    expect working_copy(ann).revision == 2
    anns.click("Issue revision")
    expect working_copy(ann).plan.steps.map(it => Text(it.text)).sorted()
      == ["Measure carefully.", "Sand.", "Saw.", "Wax."]
  })
}

// ## The history

test "the history shows each edit's author, flag, and wording before and after" with test_tabs {
  play(() => {
    (ann, bo) = department()
    rewrite(bo, ["Measure twice.", "Saw."], :correction)
    rewrite(ann, ["Measure thrice.", "Saw."])
    tab = ann.open_tab("/lessons/1")
    tab.click("History")
    expect tab.texts(css(".entry .rev")) == ["Rev 3", "Rev 2 · Correction", "Rev 1"]
    expect tab.texts(css(".author")) == ["ann", "bo", "ann"]
    expect tab.texts(css(".note"))
      == ["Now: Measure thrice.", "Now: Measure twice.", "First issue."]
    expect tab.texts(css("ins")) == ["thrice", "twice"] and tab.texts(css("del")) == ["twice"]
  })
}

test "the history shows a line that has moved from one step to another" with test_tabs {
  play(() => {
    (ann, bo) = department()
    rewrite(bo, ["Measure.\nCramp it.", "Saw."])
    rewrite(bo, ["Measure.", "Cramp it.\nSaw."], :correction)
    tab = ann.open_tab("/lessons/1/history")
    expect not tab.is_visible("No wording differs.")
    expect tab.has_text(css(".is-correction .changes"), "Cramp it.")
  })
}

test "a step that's rewritten in place shows once, with its old and new wording" with test_tabs {
  play(() => {
    (_, ruth) = sample.loaded()
    (address, entry) =
      each(("/lessons/2/history", ".entry:nth-child(2)"), ("/corrections?pile=settled", ".entry"))
    tab = ruth.open_tab(address)
    expect not tab.is_visible("Step removed") and not tab.is_visible("Step added")
    expect tab.texts(css("{entry} .prose-label")) == ["Step 3"]
    expect tab.texts(css("{entry} del"))
      == ["Mark all four lengths end to end, so that one line serves two pieces."]
    expect tab.texts(css("{entry} ins"))
      == ["Mark all four lengths, leaving 3 mm of waste between pieces for the saw cut."]
  })
}

test "a step that's removed and another that's added show as just that" with test_tabs {
  play(() => {
    (_, ruth) = sample.loaded()
    revise_plan(ruth, 2, plan => {
      plan.steps = Steps.of([Step { id: 99, text: "Sharpen your pencil." }] + plan.steps[..5])
        else panic("bad steps")
    })

    tab = ruth.open_tab("/lessons/2/history")
    expect tab.texts(css(".entry:first-child .changes")) == [
      "Step added Step 1 Sharpen your pencil. Step removed Step 6 Hatch the waste, and have a partner check before you cut.",
    ]
  })
}
