// Throwing away the editor's typing, and starting afresh.
import test_tabs { css }
import server/scenarios { wait }
import ./account { sign_in_by_form, signed_in }
import ./lessons { plan_of }
import ./main { play }
import ./revisions { department, editing_tab, revise_plan, rewrite, type_edit, working_copy }
import ./sample
import ./typing { Absence, come_back, issue_after_refusal, steps_in, widen_the_waste }

with scenarios

// Typing that's waiting has a Discard too, which follows its "Continue here".
pub fn own_discard() -> Text { css("button:not(button + button)", text: "Discard") }

test "Discard removes the notice, and starts the teacher from the newest revision" with test_tabs {
  set_time_limit(120s)
  play(() => {
    (_, ruth) = sample.loaded()
    (tab, first_step) =
      (ruth.open_tab("/lessons/2/revise"), working_copy(ruth, 2).plan.steps[0].text)
    tab.type("Step 1", "Choose a face.")
    tab.click("Manual")
    revise_plan(signed_in("dev"), 2, plan => { plan.steps[1].text = "Square a line." })
    wait(5s)
    tab.visit("/lessons/2/revise")
    tab.click("Discard")
    expect tab.count(css(".outdated")) == 0
    expect tab.value("Step 1") == first_step and tab.value("Step 2") == "Square a line."

    tab.type("Step 3", "Mark the lengths.")
    tab.type("What changed, and why", "It's shorter.")
    tab.click("Improvement")
    is_outdated = each(false, true)
    if is_outdated {
      revise_plan(signed_in("moira"), 2, plan => { plan.steps[4].text = "Set the gauge." })
      wait(5s)
    }

    tab.click("Issue revision")
    newest = ruth.send(Server.lessons.get(2)).latest()
    expect newest.number == 5
    if is_outdated {
      expect newest.saved.name == "Moira Lindsay" and tab.value("Step 3") == "Mark the lengths."
      expect tab.texts(css(".outdated .author")) == ["Moira Lindsay"]
    } else {
      expect newest.plan.steps[..3].map(it => Text(it.text))
        == [first_step, "Square a line.", "Mark the lengths."]
    }
  })
}

test "Discard takes the refusal away with the notice" with test_tabs {
  set_time_limit(120s)
  play(() => {
    (_, ruth) = sample.loaded()
    tab = come_back(ruth, editing_tab(ruth, 2), :another_screen, () => {
      revise_plan(signed_in("dev"), 2, :correction, widen_the_waste)
    })

    tab.click("Improvement")
    tab.click("Issue revision")
    expect tab.has_text(css(".form-error"), "Read the change at the top of the page")
    tab.click("Discard")
    expect tab.count(css(".outdated, .form-error")) == 0
    expect steps_in(tab) == working_copy(ruth, 2).plan.steps.map(it => Text(it.text))

    type_edit(tab, "Pick a face.")
    tab.click("Issue revision")
    saved = working_copy(ruth, 2)
    expect saved.revision == 5 and saved.plan.steps[0].text == "Pick a face."
  })
}

test "Cancel after a refusal leaves nothing behind for the next edit" with test_tabs {
  set_time_limit(120s)
  play(() => {
    (_, ruth) = sample.loaded()
    tab = come_back(ruth, editing_tab(ruth, 2), :another_screen, () => {
      revise_plan(signed_in("dev"), 2, :correction, widen_the_waste)
    })

    tab.click("Improvement")
    tab.click("Issue revision")
    expect tab.count(css(".form-error")) == 1
    tab.click("Cancel")
    expect tab.address() == "/lessons/2"

    tab.click("Revise")
    newest = working_copy(ruth, 2)
    expect newest.revision == 4 and steps_in(tab) == newest.plan.steps.map(it => Text(it.text))
    expect tab.value("What changed, and why") == ""
      and tab.count(css(".outdated, .form-error")) == 0
    type_edit(tab, "Pick a face.")
    tab.click("Issue revision")
    saved = working_copy(ruth, 2)
    expect saved.revision == 5 and saved.plan.steps[0].text == "Pick a face."
  })
}

test "however outdated typing comes back, discarding it leaves nothing to refuse" with test_tabs {
  set_time_limit(5m)
  absence = Absence.all[each(0..5)]
  play(() => {
    (ann, bo) = department()
    tab = come_back(ann, editing_tab(ann), absence, () => rewrite(bo, ["Measure up.", "Plane."]))
    tab.click("Discard")
    expect tab.count(css(".outdated")) == 0 and tab.value("Step 1") == "Measure up."
    expect not tab.is_checked("Correction") and not tab.screen().contains("They rush.")
    type_edit(tab, "Gauge.")
    tab.click("Issue revision")
    expect working_copy(bo).plan == plan_of(["Gauge.", "Plane."])
  })
}

type Refusal =
  | revised_while_away
  | revised_while_open
  | revised_while_sending
  | unchanged
  | long_note

test "no refusal outlasts the typing that it was about" with test_tabs {
  set_time_limit(5m)
  (refusal, has_other_typing) = (Refusal.all[each(0..5)], each(false, true))
  play(() => {
    (ann, bo) = department()
    other = ann.open_tab("/lessons/1/revise")
    if has_other_typing { other.type("Aim", "Keep this.") }
    tab = editing_tab(ann)  // A reload brings back the newest typing, so this comes second.
    other.close()

    if refusal == :unchanged { tab.type("Step 1", "Measure.") }
    if refusal == :long_note { tab.type("What changed, and why", "x".repeat(501)) }
    if refusal == :revised_while_away { rewrite(bo, ["Measure.", "Saw gently."]) }
    tab.reload()
    expect tab.value("Aim") == ""
    tab.click("Improvement")
    if refusal == :revised_while_open { rewrite(bo, ["Measure.", "Saw gently."]) }
    wait(5s)
    if refusal == :revised_while_sending { tab.set_network(:late_request(2s)) }
    tab.click("Issue revision")
    if refusal == :revised_while_sending { rewrite(bo, ["Measure.", "Saw gently."]) }
    wait(10s)

    messages = css(".form-error, .field-error")
    expect tab.count(messages) > 0
    tab.click(own_discard())
    expect tab.count(messages) == 0 and tab.value("Step 1") == "Measure."
    expect tab.value("Aim") == if has_other_typing { "Keep this." } else { "" }
  })
}

type Interruption = before_typing | after_typing | while_away

test "after Discard, an edit is refused once if there's a newer revision, and only then"
    with test_tabs {
  set_time_limit(5m)
  (when, is_outdated) = (Interruption.all[each(0..3)], each(true, false))
  play(() => {
    (ann, bo) = department()
    tab = come_back(ann, editing_tab(ann), :another_screen, () => {
      rewrite(bo, ["Measure.", "Saw well."])
    })

    tab.click("Discard")
    if when != :before_typing { type_edit(tab, "Gauge.") }
    if when == :while_away { tab.click("Manual") }
    if is_outdated { rewrite(bo, ["Measure.", "Saw gently."]) }
    wait(5s)
    if when == :while_away { tab.visit("/lessons/1/revise") }
    if when != :after_typing { type_edit(tab, "Gauge.") }

    if is_outdated {
      // Stet has its own words for typing that's in the form when a revision arrives.
      refusal = if when == :after_typing { "That wasn't saved" } else { "Nothing was saved" }
      issue_after_refusal(tab, bo, ["bo", "gently"], typed: "Gauge.", refusal: refusal)
    } else {
      tab.click("Issue revision")
    }

    expect working_copy(bo).plan.steps[0].text == "Gauge."
  })
}

test "discarding one tab's typing doesn't pass off another's as up to date" with test_tabs {
  play(() => {
    (ann, bo) = department()
    (first, second) = (editing_tab(ann), ann.open_tab("/lessons/1/revise"))
    type_edit(second, "Gauge.")
    first.close()
    rewrite(bo, ["Measure.", "Saw gently."])
    second.reload()

    // Each has a Discard. Once this tab's typing has gone, the other's takes its place.
    second.click(css("button:first-of-type", text: "Discard"))
    if each(false, true) { second.reload() }
    expect second.value("Step 1") == "Measure carefully."
    type_edit(second, "Measure carefully.")
    issue_after_refusal(second, bo, ["bo", "gently"])
  })
}

test "outdated typing isn't taken to be discarded when the session ends" with test_tabs {
  play(() => {
    (ann, bo) = department()
    tab = come_back(ann, editing_tab(ann), :another_screen, () => {
      rewrite(bo, ["Measure.", "Saw gently."])
    })

    expect ann.post("/_calls/sign_out", "").status() == 204
    wait(1m)
    sign_in_by_form(tab, "ann", "a-password")
    type_edit(tab, "Measure carefully.")
    issue_after_refusal(tab, bo, ["bo", "gently"])
  })
}
