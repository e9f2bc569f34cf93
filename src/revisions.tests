import tasks
import test_tabs { BrowserTab, css }
import server/scenarios { TestClient, kill, start, wait }
import ../share/plans { Passage, Step, Steps, max_steps }
import ./account { joined, sign_in_by_form, signed_in }
import ./lessons { plan_of }
import ./main { play }
import ./sample

with scenarios

pub fn working_copy(teacher: TestClient, lesson: Int = 1) -> WorkingCopy {
  latest = copy (teacher.send(Server.lessons.get(lesson)).revisions.last() else panic("none"))
  WorkingCopy { revision: latest.number, plan: latest.plan }
}

// The call that gives a copy these steps. Its note is the first step.
fn revising(
  from: WorkingCopy,
  steps: [Str],
  kind: EditKind = :improvement,
  lesson: Int = 1,
  wrong_since: Int = 1,
) -> calls.ExportCall<WorkingCopy> {
  typed = WorkingCopy {
    revision: from.revision,
    plan: plan_of(steps, from.plan.title),
    note: Note.of("Now: {steps[0]}"),
  }

  Server.revisions.revise(lesson, Edit.of(from, typed), kind, wrong_since)
}

pub fn rewrite(
  teacher: TestClient,
  steps: [Str],
  kind: EditKind = :improvement,
  lesson: Int = 1,
  wrong_since: Int = 1,
) {
  _ = teacher.send(revising(working_copy(teacher, lesson), steps, kind, lesson, wrong_since))
}

// Returns Ann and Bo, once Ann has written lesson 1.
pub fn department() -> (TestClient, TestClient) {
  ann = joined("ann")
  _ = ann.send(Server.lessons.add(plan_of(["Measure.", "Saw."])))
  (ann, joined("bo"))
}

test "each edit records its author, its time and its flag, and all survive a restart" {
  play(() => {
    (ann, bo) = department()
    first = copy ann.send(Server.lessons.get(1)).revisions[0]
    wait(2h)
    rewrite(bo, ["Measure twice.", "Saw."], :correction)
    rewrite(ann, ["Measure twice.", "Saw once."])
    kill()
    start([])

    history = ann.send(Server.lessons.get(1)).revisions
    expect history.map(it => "{it.number} {it.saved.name} {it.is_correction()}")
      == ["1 ann false", "2 bo true", "3 ann false"]
    expect history[0] == first and history[1].plan == plan_of(["Measure twice.", "Saw."])
    expect 2h <= history[1].saved.at - first.saved.at < 2h + 1m
  })
}

test "an edit from an outdated copy is refused, even if the wording has been changed back" {
  play(() => {
    (ann, bo) = department()
    anns_edit = revising(working_copy(ann), ["Guess."])
    rewrite(bo, ["Measure twice.", "Saw."])
    expect ann.send(anns_edit) fails e and e.message == outdated
    rewrite(bo, ["Measure.", "Saw."])
    expect ann.send(anns_edit) fails e and e.message == outdated
    expect working_copy(ann).revision == 3
  })
}

test "of three teachers who save from the same copy at once, exactly one succeeds" {
  play(() => {
    (ann, bo) = department()
    (from, teachers) = (working_copy(ann), [copy ann, bo, joined("cy")])
    simulate(only: [], () => {
      replies = tasks.map_index(3, i => teachers[i].post_call(revising(from, ["Way {i}."])))
      winner = replies.find_where(reply => reply.status() == 200) else panic("nobody saved")
      expect replies.count(reply => reply.status() == 200) == 1
      expect working_copy(ann) == WorkingCopy { revision: 2, plan: plan_of(["Way {winner}."]) }
    })
  })
}

test "an edit is saved once, even if the server crashes or its disk fails" {
  play(() => {
    (ann, _) = department()
    (same_call, call) =
      (ann.with_header("idempotency-key", "k1"), revising(working_copy(ann), ["Plane."]))
    _ = simulate(() => same_call.post_call(call))
    _ = same_call.send(call)
    expect working_copy(ann) == WorkingCopy { revision: 2, plan: plan_of(["Plane."]) }
  })
}

test "an edit that changes no wording is refused, and so is one to a missing lesson" {
  play(() => {
    (ann, _) = department()
    from = working_copy(ann)
    expect ann.send(revising(from, ["Measure. ", "Saw."], :correction)) fails e
      and e.message.contains("already reads")
    expect ann.send(revising(from, ["Plane."], lesson: 2)) fails e
      and e.message == "There's no lesson 2."
  })
}

test "the largest plan that's allowed can be revised" {
  play(() => {
    (ann, _) = department()
    for letter in ["🪚", "🔨"] {
      (from, step) = (working_copy(ann), letter.repeat(1_000))
      passage = Passage.of(letter.repeat(2_000)) else panic("too long")
      plan = Plan {
        ..plan_of(List.filled(max_steps, step[..])),
        aim: passage,
        tools: passage,
        safety: passage,
      }

      typed = WorkingCopy { ..from, plan, note: "Longer." }
      _ = ann.send(Server.revisions.revise(1, Edit.of(from, typed), :improvement))
      expect working_copy(ann).plan == plan
    }
  })
}

test "a change to any part of a plan counts, but a step's id doesn't" {
  plan = plan_of(["Saw."])
  expect plan.reads_like(Plan { ..plan, steps: [Step { id: 9, text: "Saw." }] })
  expect not plan.reads_like(
    each(
      Plan { ..plan, title: "New" },
      Plan { ..plan, aim: "New" },
      Plan { ..plan, tools: "New" },
      Plan { ..plan, safety: "New" },
      plan_of(["Saw.", "Saw."]),
    )
  )
}

test "no kind of space at either end of a passage is a change of wording" {
  padded = each("Saw.\u{a0}", "\u{3000}Saw.", "\u{feff}Saw.\n")
  expect plan_of(["Saw."]).reads_like(plan_of([padded]))
}

test "a correction is refused unless it's wrong since an earlier revision" {
  play(() => {
    (_, ruth) = sample.loaded()
    for since in [0, 4, -1, Int.max_value()] {
      expect rewrite(ruth, ["Gauge."], :correction, lesson: 2, wrong_since: since) fails e
        and e.message.contains("an earlier revision")
      expect ruth.send(
        Server.revisions.restore(2, 1, Seen.of(3), "Back.", :correction, since)
      ) fails e and e.message.contains("an earlier revision")
    }

    expect working_copy(ruth, 2).revision == 3
  })
}

// ## Through the page

test "the history shows each edit's author, flag, and wording before and after" with test_tabs {
  play(() => {
    (ann, bo) = department()
    rewrite(bo, ["Measure twice.", "Saw."], :correction)
    rewrite(ann, ["Measure thrice.", "Saw."])
    tab = ann.open_tab("/lessons/1")
    tab.click("History")
    expect tab.texts(css(".entry .rev")) == ["Rev 3", "Rev 2 · Correction", "Rev 1"]
    expect tab.texts(css(".author")) == ["ann", "bo", "ann"]
    expect tab.texts(css(".note"))
      == ["Now: Measure thrice.", "Now: Measure twice.", "First issue."]
    expect tab.texts(css("ins")) == ["thrice", "twice"] and tab.texts(css("del")) == ["twice"]
  })
}

test "the history shows a line that has moved from one step to another" with test_tabs {
  play(() => {
    (ann, bo) = department()
    rewrite(bo, ["Measure.\nCramp it.", "Saw."])
    rewrite(bo, ["Measure.", "Cramp it.\nSaw."], :correction)
    tab = ann.open_tab("/lessons/1/history")
    expect not tab.is_visible("No wording differs.")
    expect tab.has_text(css(".is-correction .changes"), "Cramp it.")
  })
}

test "a step that's rewritten in place shows once, with its old and new wording" with test_tabs {
  play(() => {
    (_, ruth) = sample.loaded()
    (address, entry) =
      each(("/lessons/2/history", ".entry:nth-child(2)"), ("/corrections?pile=settled", ".entry"))
    tab = ruth.open_tab(address)
    expect not tab.is_visible("Step removed") and not tab.is_visible("Step added")
    expect tab.texts(css("{entry} .prose-label")) == ["Step 3"]
    expect tab.texts(css("{entry} del"))
      == ["Mark all four lengths end to end, so that one line serves two pieces."]
    expect tab.texts(css("{entry} ins"))
      == ["Mark all four lengths, leaving 3 mm of waste between pieces for the saw cut."]
  })
}

test "a step that's removed and another that's added show as just that" with test_tabs {
  play(() => {
    (_, ruth) = sample.loaded()
    from = working_copy(ruth, 2)
    steps = Steps.of([Step { id: 99, text: "Sharpen your pencil." }] + from.plan.steps[..5])
      else panic("bad steps")
    typed = WorkingCopy { ..from, plan: Plan { ..from.plan, steps }, note: "Why." }
    _ = ruth.send(Server.revisions.revise(2, Edit.of(from, typed), :improvement))
    tab = ruth.open_tab("/lessons/2/history")
    expect tab.texts(css(".entry:first-child .changes")) == [
      "Step added Step 1 Sharpen your pencil. Step removed Step 6 Hatch the waste, and have a partner check before you cut.",
    ]
  })
}

// Returns a tab in which step 1 has been reworded, and is ready to be issued.
fn editing_tab(teacher: TestClient) -> BrowserTab {
  tab = teacher.open_tab("/lessons/1")
  tab.click("Revise")
  tab.type("Step 1", "Measure carefully.")
  tab.type("What changed, and why", "They rush.")
  tab.click("Correction")
  tab
}

test "an edit is previewed, and is issued once whatever the network does" with test_tabs {
  play(() => {
    (ann, _) = department()
    tab = editing_tab(ann)
    expect tab.texts(css("ins")) == ["carefully"]
    tab.set_network(each(:ok, :lost_request(1), :lost_reply(1)))
    tab.click("Issue revision")
    wait(45s)
    expect tab.texts(css(".step span")) == ["Measure carefully.", "Saw."]
    expect ann.send(Server.lessons.get(1)).revisions.map(it => it.is_correction()) == [false, true]
  })
}

test "an edit isn't issued until its author says whether it's a correction" with test_tabs {
  play(() => {
    (ann, _) = department()
    tab = ann.open_tab("/lessons/1/revise")
    tab.type("Step 1", "Measure carefully.")
    tab.type("What changed, and why", "They rush.")
    tab.click("Issue revision")
    expect tab.count(css(".field-error")) == 1 and working_copy(ann).revision == 1
    tab.click("Improvement")
    tab.click("Issue revision")
    expect not ann.send(Server.lessons.get(1)).revisions[1].is_correction()
  })
}

test "an edit isn't issued without a note, or with one that's too long" with test_tabs {
  play(() => {
    (ann, _) = department()
    (tab, from) = (editing_tab(ann), working_copy(ann))
    for note in ["", " ", "x".repeat(501)] {
      tab.type("What changed, and why", note)
      tab.click("Issue revision")
      expect tab.count(css(".field-error")) == 1
    }

    typed = WorkingCopy { ..from, plan: plan_of(["Plane."]) }
    expect ann.send(Server.revisions.revise(1, Edit.of(from, typed), :improvement)) fails e
      and e.message == "Say what changed and why."
    expect working_copy(ann) == from
  })
}

type Overtaking = while_typing | while_sending | before_a_reload

test "an outdated edit is refused, with the typing kept and the colleague's change shown"
    with test_tabs {
  play(() => {
    (ann, bo) = department()
    (tab, when) =
      (editing_tab(ann), each(Overtaking.while_typing, :while_sending, :before_a_reload))
    if when == :while_sending {
      tab.set_network(:late_request(2s))
      tab.click("Issue revision")
    }

    rewrite(bo, ["Measure twice.", "Saw gently."], :correction)
    wait(10s)
    tab.set_network(:ok)
    if when == :before_a_reload { tab.reload() }
    if when != :while_sending { tab.click("Issue revision") }

    expect working_copy(ann).revision == 2 and tab.count(css(".form-error")) == 1
    expect tab.value("Step 1") == "Measure carefully."
    expect tab.value("What changed, and why") == "They rush."
    expect tab.texts(css(".overtaken .author")) == ["bo"]
    expect tab.texts(css(".overtaken ins")) == ["twice", "gently"]

    // Keeping her own step doesn't undo Bo's change to the other.
    if when == :before_a_reload { tab.click("Issue revision") }
    tab.click("Keep mine")
    tab.click("Issue revision")
    expect working_copy(ann).plan == plan_of(["Measure carefully.", "Saw gently."])
  })
}

test "typing that's taken up again later can't overwrite a colleague's edit unseen" with test_tabs {
  play(() => {
    (ann, bo) = department()
    tab = editing_tab(ann)
    tab.click("Manual")
    rewrite(bo, ["Measure.", "Saw gently."], :correction)
    tab.visit("/lessons/1")
    tab.click("Revise")
    expect tab.value("Step 1") == "Measure carefully."
    expect tab.texts(css(".overtaken ins")) == ["gently"]
    tab.type("What changed, and why", "They rush.")
    tab.click("Improvement")
    tab.click("Issue revision")
    expect working_copy(ann).revision == 2
    tab.click("Issue revision")
    expect working_copy(ann).plan == plan_of(["Measure carefully.", "Saw gently."])
  })
}

fn sign_out(tab: BrowserTab) {
  tab.click("Account")
  tab.click("Sign out")
}

test "typing that's kept through a sign-out is still refused once it's outdated" with test_tabs {
  set_time_limit(120s)
  play(() => {
    (ann, bo) = department()
    tab = editing_tab(ann)
    sign_out(tab)
    rewrite(bo, ["Measure.", "Saw gently."], :correction)
    sign_in_by_form(tab, "ann", "a-password")
    tab.visit("/lessons/1/revise")
    expect tab.value("Step 1") == "Measure carefully."
    tab.type("What changed, and why", "They rush.")
    tab.click("Improvement")
    tab.click("Issue revision")
    expect working_copy(bo).revision == 2 and tab.texts(css(".overtaken ins")) == ["gently"]
  })
}

type Absence =
  | another_screen
  | closed_tab
  | signed_out
  | colleague_at_the_computer
  | tab_that_was_already_open

// Has Ann leave the typing in `tab`, and returns the tab in which she takes it up again.
fn come_back(ann: TestClient, tab: BrowserTab, absence: Absence, meanwhile: fn()) -> BrowserTab {
  editor = "/lessons/1/revise"
  match absence {
    :another_screen => {
      tab.click("Manual")
      meanwhile()
      tab.back()
    }
    :closed_tab => {
      tab.close()
      meanwhile()
      return ann.open_tab(editor)
    }
    :signed_out | :colleague_at_the_computer => {
      sign_out(tab)
      meanwhile()
      if absence == :colleague_at_the_computer {
        sign_in_by_form(tab, "bo", "a-password")
        tab.visit(editor)
        expect not tab.screen().contains("carefully") and not tab.screen().contains("They rush.")
        sign_out(tab)
      }

      sign_in_by_form(tab, "ann", "a-password")
      tab.visit(editor)
    }
    :tab_that_was_already_open => {
      other = ann.open_tab(editor)
      tab.close()
      meanwhile()
      wait(5s)
      other.click("Continue here")
      return other
    }
  }

  tab
}

test "however typing is taken up again, it's refused once if it's outdated, and only then"
    with test_tabs {
  set_time_limit(5m)
  (absence, is_outdated) = (Absence.all[each(0..5)], each(true, false))
  play(() => {
    (ann, bo) = department()
    rewrite(bo, ["Measure.", "Saw well."])
    tab = come_back(ann, editing_tab(ann), absence, () => {
      if is_outdated { rewrite(bo, ["Measure.", "Saw gently."], :correction) }
    })

    expect tab.value("What changed, and why") == "They rush."
    tab.click("Improvement")
    if is_outdated {
      tab.click("Issue revision")
      expect working_copy(bo).revision == 3 and tab.texts(css(".overtaken ins")) == ["gently"]
    }

    tab.click("Issue revision")
    sawing = if is_outdated { "Saw gently." } else { "Saw well." }
    expect working_copy(bo).plan == plan_of(["Measure carefully.", sawing])
    expect bo.send(Server.lessons.get(1)).latest().note == "They rush."
  })
}

type DoublePress = mouse | enter | finger

test "however typing became outdated, no double press gets past its refusal" with test_tabs {
  set_time_limit(5m)
  (absence, press) = (Absence.all.get(each(0..6)), DoublePress.all[each(0..3)])
  play(() => {
    (ann, bo) = department()
    var tab = editing_tab(ann)
    if absence is some(away) {
      tab = come_back(ann, tab, away, () => rewrite(bo, ["Measure.", "Saw gently."]))
    } else {
      rewrite(bo, ["Measure.", "Saw gently."])
    }

    wait(5s)
    tab.click("Improvement")
    match press {
      :mouse => tab.double_click("Issue revision")
      :enter => {
        tab.focus("Title")
        for _ in 0..2 { tab.press("enter") }
      }
      :finger => {
        tab.resize(1280, 2000)  // So that nothing scrolls, and both taps land in one place.
        for _ in 0..2 { tab.tap("Issue revision") }
      }
    }

    wait(3s)
    expect working_copy(bo).revision == 2 and tab.count(css(".form-error")) == 1
    tab.click("Issue revision")

    // A refusal can put the focus in the step that changed, where a second Enter adds a new line.
    expect working_copy(bo).plan.reads_like(plan_of(["Measure carefully.", "Saw gently."]))
  })
}

test "a press that doesn't reach the server doesn't count as the refusal" with test_tabs {
  play(() => {
    (ann, bo) = department()
    tab = come_back(ann, editing_tab(ann), :another_screen, () => {
      rewrite(bo, ["Measure.", "Saw gently."])
    })

    tab.click("Improvement")
    tab.set_network(:offline)
    tab.click("Issue revision")
    wait(1m)
    tab.set_network(:ok)
    wait(1m)
    issue_after_refusal(tab, bo, ["gently"])
  })
}

test "typing whose revision the device has forgotten is taken to be outdated" with test_tabs {
  play(() => {
    (ann, bo) = department()
    tab = editing_tab(ann)
    tab.click("Manual")
    expect tab.stored(:unsent, "typing at /lessons/1/revise began from") == "1"
    tab.store(:unsent, "typing at /lessons/1/revise began from", none)
    rewrite(bo, ["Measure.", "Saw gently."], :correction)

    // An earlier build kept this, which any tab could have overwritten.
    tab.store(:unsent, "revising lesson 1 from", each(none, some("2")))
    tab.back()
    tab.click("Issue revision")
    expect working_copy(bo).revision == 2 and tab.texts(css(".overtaken ins")) == ["gently"]
  })
}

// Has a colleague reword one step of the sample's lesson 2, in a browser of their own.
fn reword_step(name: Str, step: Int, text: Str) {
  tab = signed_in(name).open_tab("/lessons/2/revise")
  tab.type("Step {step}", text)
  tab.type("What changed, and why", "It's clearer.")
  tab.click("Improvement")
  tab.click("Issue revision")
  wait(5s)
}

test "Discard removes the notice, and starts the teacher from the newest revision" with test_tabs {
  set_time_limit(120s)
  play(() => {
    (_, ruth) = sample.loaded()
    (tab, first_step) =
      (ruth.open_tab("/lessons/2/revise"), working_copy(ruth, 2).plan.steps[0].text)
    tab.type("Step 1", "Choose a face.")
    tab.click("Manual")
    reword_step("dev", 2, "Square a line.")
    tab.visit("/lessons/2/revise")
    tab.click("Discard")
    expect tab.count(css(".overtaken")) == 0
    expect tab.value("Step 1") == first_step and tab.value("Step 2") == "Square a line."

    tab.type("Step 3", "Mark the lengths.")
    tab.type("What changed, and why", "It's shorter.")
    tab.click("Improvement")
    is_overtaken = each(false, true)
    if is_overtaken { reword_step("moira", 5, "Set the gauge.") }
    tab.click("Issue revision")
    newest = ruth.send(Server.lessons.get(2)).latest()
    expect newest.number == 5
    if is_overtaken {
      expect newest.saved.name == "Moira Lindsay" and tab.value("Step 3") == "Mark the lengths."
      expect tab.texts(css(".overtaken .author")) == ["Moira Lindsay"]
    } else {
      expect newest.plan.steps[..3].map(it => Text(it.text))
        == [first_step, "Square a line.", "Mark the lengths."]
    }
  })
}

pub fn type_edit(tab: BrowserTab, step: Str) {
  tab.type("Step 1", step)
  tab.type("What changed, and why", "It's more exact.")
  tab.click("Improvement")
}

// Expects one refusal, which shows that these words were added, and then the edit to be issued.
fn issue_after_refusal(tab: BrowserTab, teacher: TestClient, added: [Str]) {
  before = working_copy(teacher).revision
  tab.click("Issue revision")
  expect working_copy(teacher).revision == before
  expect tab.texts(css(".overtaken ins")) == added.map(word => Text(word))
  tab.click("Issue revision")
  expect working_copy(teacher).revision == before + 1
}

test "however outdated typing comes back, discarding it leaves nothing to refuse" with test_tabs {
  set_time_limit(5m)
  absence = Absence.all[each(0..5)]
  play(() => {
    (ann, bo) = department()
    tab = come_back(ann, editing_tab(ann), absence, () => rewrite(bo, ["Measure up.", "Plane."]))
    tab.click("Discard")
    expect tab.count(css(".overtaken")) == 0 and tab.value("Step 1") == "Measure up."
    expect not tab.is_checked("Correction") and not tab.screen().contains("They rush.")
    type_edit(tab, "Gauge.")
    tab.click("Issue revision")
    expect working_copy(bo).plan == plan_of(["Gauge.", "Plane."])
  })
}

// Typing that's waiting has a Discard too, which follows its "Continue here".
pub fn own_discard() -> Text { css("button:not(button + button)", text: "Discard") }

type Refusal =
  | revised_while_away
  | revised_while_open
  | revised_while_sending
  | unchanged
  | long_note

test "no refusal outlasts the typing that it was about" with test_tabs {
  set_time_limit(5m)
  (refusal, has_other_typing) = (Refusal.all[each(0..5)], each(false, true))
  play(() => {
    (ann, bo) = department()
    other = ann.open_tab("/lessons/1/revise")
    if has_other_typing { other.type("Aim", "Keep this.") }
    tab = editing_tab(ann)  // A reload brings back the newest typing, so this comes second.
    other.close()

    if refusal == :unchanged { tab.type("Step 1", "Measure.") }
    if refusal == :long_note { tab.type("What changed, and why", "x".repeat(501)) }
    if refusal == :revised_while_away { rewrite(bo, ["Measure.", "Saw gently."]) }
    tab.reload()
    expect tab.value("Aim") == ""
    tab.click("Improvement")
    if refusal == :revised_while_open { rewrite(bo, ["Measure.", "Saw gently."]) }
    wait(5s)
    if refusal == :revised_while_sending { tab.set_network(:late_request(2s)) }
    tab.click("Issue revision")
    if refusal == :revised_while_sending { rewrite(bo, ["Measure.", "Saw gently."]) }
    wait(10s)

    messages = css(".form-error, .field-error")
    expect tab.count(messages) > 0
    tab.click(own_discard())
    expect tab.count(messages) == 0 and tab.value("Step 1") == "Measure."
    expect tab.value("Aim") == if has_other_typing { "Keep this." } else { "" }
  })
}

type Interruption = before_typing | after_typing | while_away

test "after Discard, an edit is refused once if there's a newer revision, and only then"
    with test_tabs {
  set_time_limit(5m)
  (when, is_outdated) = (Interruption.all[each(0..3)], each(true, false))
  play(() => {
    (ann, bo) = department()
    tab = come_back(ann, editing_tab(ann), :another_screen, () => {
      rewrite(bo, ["Measure.", "Saw well."])
    })

    tab.click("Discard")
    if when != :before_typing { type_edit(tab, "Gauge.") }
    if when == :while_away { tab.click("Manual") }
    if is_outdated { rewrite(bo, ["Measure.", "Saw gently."]) }
    wait(5s)
    if when == :while_away { tab.visit("/lessons/1/revise") }
    if when != :after_typing { type_edit(tab, "Gauge.") }

    if is_outdated { issue_after_refusal(tab, bo, ["gently"]) } else { tab.click("Issue revision") }
    expect working_copy(bo).plan.steps[0].text == "Gauge."
  })
}

test "discarding one tab's typing doesn't pass off another's as up to date" with test_tabs {
  play(() => {
    (ann, bo) = department()
    (first, second) = (editing_tab(ann), ann.open_tab("/lessons/1/revise"))
    type_edit(second, "Gauge.")
    first.close()
    rewrite(bo, ["Measure.", "Saw gently."])
    second.reload()

    // Each has a Discard. Once this tab's typing has gone, the other's takes its place.
    second.click(css("button:first-of-type", text: "Discard"))
    if each(false, true) { second.reload() }
    expect second.value("Step 1") == "Measure carefully."
    type_edit(second, "Measure carefully.")
    issue_after_refusal(second, bo, ["gently"])
  })
}

test "outdated typing isn't taken to be discarded when the session ends" with test_tabs {
  play(() => {
    (ann, bo) = department()
    tab = come_back(ann, editing_tab(ann), :another_screen, () => {
      rewrite(bo, ["Measure.", "Saw gently."])
    })

    expect ann.post("/_calls/sign_out", "").status() == 204
    wait(1m)
    sign_in_by_form(tab, "ann", "a-password")
    type_edit(tab, "Measure carefully.")
    issue_after_refusal(tab, bo, ["gently"])
  })
}

test "the note is kept through a sign-out, for its author alone, until the edit is over"
    with test_tabs {
  set_time_limit(120s)
  play(() => {
    (_, ruth) = sample.loaded()
    (editor, note) = ("/lessons/2/revise", "What changed, and why")
    tab = ruth.open_tab(editor)
    first_step = tab.value("Step 1")
    tab.type("Step 1", "Choose a face.")
    tab.type(note, "They rush.")
    sign_out(tab)

    sign_in_by_form(tab, "dev", "a-password")
    tab.visit(editor)
    expect tab.value("Step 1") == first_step and not tab.screen().contains("They rush.")
    expect tab.value(note) == ""
    sign_out(tab)

    sign_in_by_form(tab, "ruth", "a-password")
    tab.visit(editor)
    expect tab.value("Step 1") == "Choose a face." and tab.value(note) == "They rush."
    if each(true, false) {
      tab.click("Improvement")
      tab.click("Issue revision")
      expect tab.has_text(css(".sheet footer"), "They rush.")
      tab.click("Revise")
    } else {
      tab.click("Discard")
    }

    expect tab.value(note) == ""
    tab.reload()
    expect tab.value(note) == ""
  })
}

// The boxes are counted, so one that's added later has to be listed here.
test "each box of the editor is kept through a sign-out, even if it's the only one typed in"
    with test_tabs {
  set_time_limit(5m)
  play(() => {
    (ann, _) = department()
    (tab, boxes) =
      (ann.open_tab("/lessons/1/revise"), "form :is(textarea, input:not([type=radio]))")
    labels = [
      "Title",
      "Aim",
      "Tools and materials",
      "Caution",
      "Step 1",
      "Step 2",
      "What changed, and why",
    ]
    expect tab.count(css(boxes)) == labels.size
    for label in labels {
      was = tab.value(label)
      tab.type(label, "Typed.")
      sign_out(tab)
      sign_in_by_form(tab, "ann", "a-password")
      tab.visit("/lessons/1/revise")
      expect tab.value(label) == "Typed."
      tab.click("Discard")
      expect tab.value(label) == was
    }
  })
}

test "steps that two teachers add at once are both kept" with test_tabs {
  play(() => {
    (ann, bo) = department()
    (anns, bos) = (editing_tab(ann), editing_tab(bo))
    for (tab, step) in [(anns, "Sand."), (bos, "Wax.")] {
      tab.click("Add a step")
      tab.type("Step 3", step)
    }

    bos.click("Issue revision")
    wait(5s)
    anns.click("Issue revision")
    expect working_copy(ann).revision == 2
    anns.click("Issue revision")
    expect working_copy(ann).plan.steps.map(it => Text(it.text)).sorted()
      == ["Measure carefully.", "Sand.", "Saw.", "Wax."]
  })
}

// ## Refusing outdated typing, in the sample's lesson 2

const lesson_2_editor = "/lessons/2/revise"
const devs_step = "Mark all four lengths, leaving 5 mm of waste between pieces for the saw cut."

fn dev_corrects_step_3() {
  dev = signed_in("dev")
  from = working_copy(dev, 2)
  var steps: List<Step> = copy from.plan.steps
  steps[2].text = devs_step
  plan = Plan { ..from.plan, steps: Steps.of(steps) else panic("bad steps") }
  typed = WorkingCopy { ..from, plan, note: "The new saws cut wider." }
  _ = dev.send(Server.revisions.revise(2, Edit.of(from, typed), :correction))
}

// Ruth types, leaves for the manual, and comes back ready to issue it.
fn resumed_tab(ruth: TestClient, meanwhile: fn()) -> BrowserTab {
  tab = ruth.open_tab(lesson_2_editor)
  type_edit(tab, "Choose a face.")
  tab.click("Manual")
  meanwhile()
  tab.back()
  tab.click("Improvement")
  tab
}

// Expects Ruth's typing to have been refused and kept, and one more press to issue both changes.
fn issue_over_devs_change(tab: BrowserTab, ruth: TestClient) {
  wait(3s)
  expect working_copy(ruth, 2).revision == 4
    and tab.has_text(css(".form-error"), "Nothing was saved")
  expect tab.value("Step 1") == "Choose a face."
  expect tab.value("What changed, and why") == "It's more exact."
  expect tab.texts(css(".overtaken :is(.author, ins)")) == ["Dev Patel", "5"]
  tab.click("Issue revision")
  saved = working_copy(ruth, 2)
  expect saved.revision == 5
  expect saved.plan.steps[0].text == "Choose a face." and saved.plan.steps[2].text == devs_step
}

test "a double click on resumed typing counts as one press" with test_tabs {
  set_time_limit(120s)
  is_outdated = each(true, false)
  play(() => {
    (_, ruth) = sample.loaded()
    tab = resumed_tab(ruth, () => if is_outdated { dev_corrects_step_3() })
    tab.double_click("Issue revision")
    if is_outdated {
      issue_over_devs_change(tab, ruth)
    } else {
      wait(3s)
      expect working_copy(ruth, 2).revision == 4 and tab.address() == "/lessons/2"
    }
  })
}

test "typing in a tab that had fallen behind is refused, though another tab had caught up"
    with test_tabs {
  set_time_limit(120s)
  play(() => {
    (_, ruth) = sample.loaded()
    first = ruth.open_tab(lesson_2_editor)
    first.hide()
    wait(10m)
    dev_corrects_step_3()
    tab = ruth.open_tab(lesson_2_editor)
    tab.click("Manual")

    first.set_network(:offline)
    first.show()
    expect first.value("Step 3") != devs_step
    type_edit(first, "Choose a face.")
    first.close()
    tab.set_network(:ok)
    tab.visit(lesson_2_editor)

    expect tab.texts(css(".overtaken .rev")) == ["Rev 4 · Correction"]
    tab.click("Improvement")
    tab.click("Issue revision")
    issue_over_devs_change(tab, ruth)
  })
}

test "Discard takes the refusal away with the notice" with test_tabs {
  set_time_limit(120s)
  play(() => {
    (_, ruth) = sample.loaded()
    tab = resumed_tab(ruth, () => dev_corrects_step_3())
    tab.click("Issue revision")
    expect tab.has_text(css(".form-error"), "Read the change at the top of the page")
    tab.click("Discard")
    expect tab.count(css(".overtaken, .form-error")) == 0
    for i, step in working_copy(ruth, 2).plan.steps {
      expect tab.value("Step {i + 1}") == step.text
    }

    type_edit(tab, "Pick a face.")
    tab.click("Issue revision")
    saved = working_copy(ruth, 2)
    expect saved.revision == 5 and saved.plan.steps[0].text == "Pick a face."
  })
}
