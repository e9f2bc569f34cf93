// The editor keeps what's typed, and refuses it once if it's outdated. discarding.tests has what
// happens when it's thrown away, and two_tabs.tests mixes the two at random.
import test_tabs { BrowserTab, css }
import server/scenarios { TestClient, wait }
import ../share/plans { Plan, Step, StepText, Steps }
import ./account { sign_in_by_form, signed_in }
import ./lessons { plan_of }
import ./main { play }
import ./revisions {
  WorkingCopy, department, editing_tab, revise_plan, rewrite, type_edit, working_copy,
}
import ./sample

with scenarios

fn sign_out(tab: BrowserTab) {
  tab.click("Account")
  tab.click("Sign out")
}

// Reads the wording of each step in the form.
pub fn steps_in(tab: BrowserTab) -> List<Text> {
  List.filled_by(tab.count(css(".step-field")), i => tab.value("Step {i + 1}"))
}

pub type Absence =
  | another_screen
  | closed_tab
  | signed_out
  | colleague_at_the_computer
  | tab_that_was_already_open

// Has a teacher leave the typing in `tab`, and returns the tab in which she takes it up again. Only
// Ann can be away by signing out.
pub fn come_back(
  teacher: TestClient,
  tab: BrowserTab,
  absence: Absence,
  meanwhile: fn(),
) -> BrowserTab {
  editor = tab.address()
  match absence {
    :another_screen => {
      tab.click("Manual")
      meanwhile()
      tab.back()
    }
    :closed_tab => {
      tab.close()
      meanwhile()
      return teacher.open_tab(editor)
    }
    :signed_out | :colleague_at_the_computer => {
      sign_out(tab)
      meanwhile()
      if absence == :colleague_at_the_computer {
        sign_in_by_form(tab, "bo", "a-password")
        tab.visit(editor)
        expect not tab.screen().contains("carefully") and not tab.screen().contains("They rush.")
        sign_out(tab)
      }

      sign_in_by_form(tab, "ann", "a-password")
      tab.visit(editor)
    }
    :tab_that_was_already_open => {
      other = teacher.open_tab(editor)
      tab.close()
      meanwhile()
      wait(5s)
      other.click("Continue here")
      return other
    }
  }

  tab
}

// Expects one press to be refused with the typing kept, and the next to issue it over the newest
// revision. `shown` is the author and the added words that the notice has, and `typed` is step 1.
pub fn issue_after_refusal(
  tab: BrowserTab,
  teacher: TestClient,
  shown: [Str],
  lesson: Int = 1,
  typed: StepText = "Measure carefully.",
  refusal: Str = "Nothing was saved",
  is_double_click: Bool = false,
) {
  (newest, note) = (working_copy(teacher, lesson), tab.value("What changed, and why"))
  if is_double_click {
    tab.double_click("Issue revision")
    wait(3s)
  } else {
    tab.click("Issue revision")
  }

  expect working_copy(teacher, lesson) == newest
  expect tab.has_text(css(".form-error"), refusal)
  expect tab.value("Step 1") == typed and tab.value("What changed, and why") == note
  expect tab.texts(css(".outdated :is(.author, ins)")) == shown.map(it => Text(it))

  tab.click("Issue revision")
  var both = WorkingCopy { ..newest, revision: newest.revision + 1 }
  both.plan.steps[0].text = typed
  expect working_copy(teacher, lesson) == both
}

const devs_step: StepText =
  "Mark all four lengths, leaving 5 mm of waste between pieces for the saw cut."

// For the sample's lesson 2, whose step 3 says 3 mm.
pub fn widen_the_waste(edit plan: Plan) { plan.steps[2].text = devs_step }

// ## Keeping typing

test "the note is kept through a sign-out, for its author alone, until the edit is over"
    with test_tabs {
  set_time_limit(120s)
  play(() => {
    (_, ruth) = sample.loaded()
    (editor, note) = ("/lessons/2/revise", "What changed, and why")
    tab = ruth.open_tab(editor)
    first_step = tab.value("Step 1")
    tab.type("Step 1", "Choose a face.")
    tab.type(note, "They rush.")
    sign_out(tab)

    sign_in_by_form(tab, "dev", "a-password")
    tab.visit(editor)
    expect tab.value("Step 1") == first_step and not tab.screen().contains("They rush.")
    expect tab.value(note) == ""
    sign_out(tab)

    sign_in_by_form(tab, "ruth", "a-password")
    tab.visit(editor)
    expect tab.value("Step 1") == "Choose a face." and tab.value(note) == "They rush."
    if each(true, false) {
      tab.click("Improvement")
      tab.click("Issue revision")
      expect tab.has_text(css(".sheet footer"), "They rush.")
      tab.click("Revise")
    } else {
      tab.click("Discard")
    }

    expect tab.value(note) == ""
    tab.reload()
    expect tab.value(note) == ""
  })
}

// The boxes are counted, so one that's added later has to be listed here.
test "each box of the editor is kept through a sign-out, even if it's the only one typed in"
    with test_tabs {
  set_time_limit(5m)
  play(() => {
    (ann, _) = department()
    (tab, boxes) =
      (ann.open_tab("/lessons/1/revise"), "form :is(textarea, input:not([type=radio]))")
    labels = [
      "Title",
      "Aim",
      "Tools and materials",
      "Caution",
      "Step 1",
      "Step 2",
      "What changed, and why",
    ]
    expect tab.count(css(boxes)) == labels.size
    for label in labels {
      was = tab.value(label)
      tab.type(label, "Typed.")
      sign_out(tab)
      sign_in_by_form(tab, "ann", "a-password")
      tab.visit("/lessons/1/revise")
      expect tab.value(label) == "Typed."
      tab.click("Discard")
      expect tab.value(label) == was
    }
  })
}

// ## Refusing outdated typing

type Timing = while_typing | while_sending | before_a_reload

test "an outdated edit is refused, with the typing kept and the colleague's change shown"
    with test_tabs {
  play(() => {
    (ann, bo) = department()
    (tab, when) = (editing_tab(ann), each(Timing.while_typing, :while_sending, :before_a_reload))
    if when == :while_sending {
      tab.set_network(:late_request(2s))
      tab.click("Issue revision")
    }

    rewrite(bo, ["Measure twice.", "Saw gently."], :correction)
    wait(10s)
    tab.set_network(:ok)
    if when == :before_a_reload { tab.reload() }
    if when != :while_sending { tab.click("Issue revision") }

    expect working_copy(ann).revision == 2 and tab.count(css(".form-error")) == 1
    expect tab.value("Step 1") == "Measure carefully."
    expect tab.value("What changed, and why") == "They rush."
    expect tab.texts(css(".outdated .author")) == ["bo"]
    expect tab.texts(css(".outdated ins")) == ["twice", "gently"]

    // Keeping her own step doesn't undo Bo's change to the other.
    if when == :before_a_reload { tab.click("Issue revision") }
    tab.click("Keep mine")
    tab.click("Issue revision")
    expect working_copy(ann).plan == plan_of(["Measure carefully.", "Saw gently."])
  })
}

test "typing that's taken up again later can't overwrite a colleague's edit unseen" with test_tabs {
  play(() => {
    (ann, bo) = department()
    tab = editing_tab(ann)
    tab.click("Manual")
    rewrite(bo, ["Measure.", "Saw gently."], :correction)
    tab.visit("/lessons/1")
    tab.click("Revise")
    expect tab.value("Step 1") == "Measure carefully."
    expect tab.texts(css(".outdated ins")) == ["gently"]
    tab.type("What changed, and why", "They rush.")
    tab.click("Improvement")
    tab.click("Issue revision")
    expect working_copy(ann).revision == 2
    tab.click("Issue revision")
    expect working_copy(ann).plan == plan_of(["Measure carefully.", "Saw gently."])
  })
}

test "typing that's kept through a sign-out is still refused once it's outdated" with test_tabs {
  set_time_limit(120s)
  play(() => {
    (ann, bo) = department()
    tab = editing_tab(ann)
    sign_out(tab)
    rewrite(bo, ["Measure.", "Saw gently."], :correction)
    sign_in_by_form(tab, "ann", "a-password")
    tab.visit("/lessons/1/revise")
    expect tab.value("Step 1") == "Measure carefully."
    tab.type("What changed, and why", "They rush.")
    tab.click("Improvement")
    tab.click("Issue revision")
    expect working_copy(bo).revision == 2 and tab.texts(css(".outdated ins")) == ["gently"]
  })
}

test "however typing is taken up again, it's refused once if it's outdated, and only then"
    with test_tabs {
  set_time_limit(5m)
  (absence, is_outdated) = (Absence.all[each(0..5)], each(true, false))
  play(() => {
    (ann, bo) = department()
    rewrite(bo, ["Measure.", "Saw well."])
    tab = come_back(ann, editing_tab(ann), absence, () => {
      if is_outdated { rewrite(bo, ["Measure.", "Saw gently."], :correction) }
    })

    expect tab.value("What changed, and why") == "They rush."
    tab.click("Improvement")
    if is_outdated {
      tab.click("Issue revision")
      expect working_copy(bo).revision == 3 and tab.texts(css(".outdated ins")) == ["gently"]
    }

    tab.click("Issue revision")
    sawing = if is_outdated { "Saw gently." } else { "Saw well." }
    expect working_copy(bo).plan == plan_of(["Measure carefully.", sawing])
    expect bo.send(Server.lessons.get(1)).latest().note == "They rush."
  })
}

type DoublePress = mouse | enter | finger

test "however typing became outdated, no double press gets past its refusal" with test_tabs {
  set_time_limit(5m)
  (absence, press) = (Absence.all.get(each(0..6)), DoublePress.all[each(0..3)])
  play(() => {
    (ann, bo) = department()
    var tab = editing_tab(ann)
    if absence is some(away) {
      tab = come_back(ann, tab, away, () => rewrite(bo, ["Measure.", "Saw gently."]))
    } else {
      rewrite(bo, ["Measure.", "Saw gently."])
    }

    wait(5s)
    tab.click("Improvement")
    match press {
      :mouse => tab.double_click("Issue revision")
      :enter => {
        tab.focus("Title")
        for _ in 0..2 { tab.press("enter") }
      }
      :finger => {
        tab.resize(1280, 2000)  // So that nothing scrolls, and both taps land in one place.
        for _ in 0..2 { tab.tap("Issue revision") }
      }
    }

    wait(3s)
    expect working_copy(bo).revision == 2 and tab.count(css(".form-error")) == 1
    tab.click("Issue revision")

    // A refusal can put the focus in the step that changed, where a second Enter adds a new line.
    expect working_copy(bo).plan.reads_like(plan_of(["Measure carefully.", "Saw gently."]))
  })
}

test "a press that doesn't reach the server doesn't count as the refusal" with test_tabs {
  play(() => {
    (ann, bo) = department()
    tab = come_back(ann, editing_tab(ann), :another_screen, () => {
      rewrite(bo, ["Measure.", "Saw gently."])
    })

    tab.click("Improvement")
    tab.set_network(:offline)
    tab.click("Issue revision")
    wait(1m)
    tab.set_network(:ok)
    wait(1m)
    issue_after_refusal(tab, bo, ["bo", "gently"])
  })
}

test "typing whose revision the device has forgotten is taken to be outdated" with test_tabs {
  play(() => {
    (ann, bo) = department()
    tab = editing_tab(ann)
    tab.click("Manual")
    expect tab.stored(:unsent, "typing at /lessons/1/revise began from") == "1"
    tab.store(:unsent, "typing at /lessons/1/revise began from", none)
    rewrite(bo, ["Measure.", "Saw gently."], :correction)

    // An earlier build kept this, which any tab could have overwritten.
    tab.store(:unsent, "revising lesson 1 from", each(none, some("2")))
    tab.back()
    tab.click("Issue revision")
    expect working_copy(bo).revision == 2 and tab.texts(css(".outdated ins")) == ["gently"]
  })
}

test "a double click on resumed typing counts as one press" with test_tabs {
  set_time_limit(120s)
  is_outdated = each(true, false)
  play(() => {
    (_, ruth) = sample.loaded()
    tab = come_back(ruth, editing_tab(ruth, 2), :another_screen, () => {
      if is_outdated {
        revise_plan(signed_in("dev"), 2, :correction, widen_the_waste)
      }
    })

    tab.click("Improvement")
    if is_outdated {
      issue_after_refusal(tab, ruth, ["Dev Patel", "5"], lesson: 2, is_double_click: true)
    } else {
      tab.double_click("Issue revision")
      wait(3s)
      expect working_copy(ruth, 2).revision == 4 and tab.address() == "/lessons/2"
    }
  })
}

test "typing in a tab that had fallen behind is refused, though another tab had caught up"
    with test_tabs {
  set_time_limit(120s)
  play(() => {
    (_, ruth) = sample.loaded()
    editor = "/lessons/2/revise"
    first = ruth.open_tab(editor)
    first.hide()
    wait(10m)
    revise_plan(signed_in("dev"), 2, :correction, widen_the_waste)
    tab = ruth.open_tab(editor)
    tab.click("Manual")

    first.set_network(:offline)
    first.show()
    expect first.value("Step 3") != devs_step
    type_edit(first, "Choose a face.")
    first.close()
    tab.set_network(:ok)
    tab.visit(editor)

    expect tab.texts(css(".outdated .rev")) == ["Rev 4 · Correction"]
    tab.click("Improvement")
    issue_after_refusal(tab, ruth, ["Dev Patel", "5"], lesson: 2, typed: "Choose a face.")
  })
}

// ## Limits that README.md gives

test "typing that adds a step is refused twice if a colleague has added one, and both are kept"
    with test_tabs {
  set_time_limit(120s)
  play(() => {
    (_, ruth) = sample.loaded()
    tab = ruth.open_tab("/lessons/2/revise")
    tab.click("Add a step")
    tab.type("Step 7", "Sign your board.")
    tab.type("What changed, and why", "They get mixed up.")
    _ = come_back(ruth, tab, :another_screen, () => revise_plan(signed_in("dev"), 2, plan => {
      plan.steps =
        Steps.of(plan.steps + [Step { id: 99, text: "Rack the knives." }]) else panic("bad steps")
    }))

    tab.click("Improvement")
    for _ in 0..2 {
      tab.click("Issue revision")
      expect working_copy(ruth, 2).revision == 4
    }

    tab.click("Issue revision")
    saved = ruth.send(Server.lessons.get(2)).latest()
    expect saved.number == 5 and saved.note == "They get mixed up."
    expect tab.texts(css(".step"))[6..] == ["2.7 Rack the knives.", "2.8 Sign your board."]
  })
}

test "typing is only listed if a colleague has removed a step that it changed" with test_tabs {
  set_time_limit(120s)
  play(() => {
    (_, ruth) = sample.loaded()
    tab = editing_tab(ruth, 2)
    tab.type("Step 3", "Mark the lengths.")
    _ = come_back(ruth, tab, :another_screen, () => revise_plan(signed_in("dev"), 2, plan => {
      plan.steps = Steps.of(plan.steps[..2] + plan.steps[3..]) else panic("bad steps")
    }))

    expect tab.texts(css(".outdated :is(.rev, .author)")) == ["Rev 4", "Dev Patel"]
    devs_steps = working_copy(ruth, 2).plan.steps.map(it => Text(it.text))
    expect devs_steps.size == 5 and steps_in(tab) == devs_steps
    expect tab.value("What changed, and why") == ""
    screen = tab.screen()
    listed = screen.cut_text("These couldn't be put back:").1 else ""
    expect ["Measure carefully.", "Mark the lengths.", "They rush."].all(it => listed.contains(it))
  })
}
