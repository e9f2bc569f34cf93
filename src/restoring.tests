// Restoring a revision, with and without withdrawing the corrections that cover it.
import test_tabs { BrowserTab, css }
import server/scenarios { TestClient, wait }
import ./account { signed_in }
import ./classes { logbook_sizes, newest_line, tabs_in, tabs_of }
import ./corrections { counts, order, summary }
import ./lessons { bars_in }
import ./main { play, restart }
import ./marks { teach }
import ./reassessments { assessments_in, reassess_revision, undo_kerf_catch_ups }
import ./revisions { as_sent, department, outdated, rewrite, working_copy }
import ./sample

with scenarios

// Restores a revision over the newest, with the box unticked.
pub fn restore_revision(
  teacher: TestClient,
  lesson: Int,
  source: Int,
  wrong_since: Assessment = none,
) {
  (kind, since) = as_sent(wrong_since)
  seen = Seen.of(working_copy(teacher, lesson).revision)
  teacher.send(Server.revisions.restore(lesson, source, seen, "Back.", kind, since))
}

test "a restore is refused from an outdated history, or if it would change nothing" {
  play(() => {
    (ann, bo) = department()
    rewrite(bo, ["Gauge."])
    rewrite(bo, ["Knife."], :correction)
    (source, seen, refusal) =
      each((1, 2, outdated), (3, 3, "already reads"), (4, 3, "no revision 4"))
    expect ann.send(
      Server.revisions.restore(1, source, Seen.of(seen), "Back.", :improvement)
    ) fails e and e.message.contains(refusal)
    expect working_copy(ann).revision == 3
  })
}

// The call that restores revision 1 of lesson 2, whose corrections are Moira's 2 and Ruth's 3.
pub fn restoring_over(
  warned_of: List<Int>,
  source: Int = 1,
  seen: Int = 3,
  seen_reassessments: Int = 0,
  wrong_since: Assessment = none,
) -> calls.ExportCall<()> {
  (kind, since) = as_sent(wrong_since)
  Server.reassessments.restore_and_withdraw(
    2,
    source,
    Seen.of(seen),
    seen_reassessments,
    warned_of,
    "Back.",
    kind,
    since,
  )
}

// For each revision of the lesson, how many times it has been reassessed.
fn reassessment_counts(teacher: TestClient, lesson: Int) -> List<Int> {
  teacher.send(Server.lessons.get(lesson)).revisions.map(it => Int(it.reassessments.size))
}

test "a restore that's refused withdraws nothing, and nor is it saved if a withdrawal is refused" {
  play(() => {
    (head, ruth) = sample.loaded()
    refusals: List<(calls.ExportCall<()>, Text)> = [
      (restoring_over([2, 3], seen: 2), "has been revised"),
      (restoring_over([2, 3], seen_reassessments: 1), "has been reassessed"),
      (restoring_over([2, 3], wrong_since: 4), "an earlier revision"),
      (restoring_over([], source: 3), "already reads"),
      (restoring_over([], source: 4), "no revision 4"),
      (restoring_over([3, 2], source: 2), "Revision 2 isn't a correction"),
      (restoring_over([2, 3, 3]), "Revision 3 isn't a correction"),
      (restoring_over([2, 3, 4], wrong_since: 1), "Revision 4 isn't a correction"),
    ]

    for (call, refusal) in refusals {
      expect head.send(call) fails e and e.message.contains(refusal)
    }

    for teacher in [copy ruth, signed_in("dev"), signed_in("moira")] {
      expect teacher.send(restoring_over([2, 3])) fails e and e.kind is :forbidden
    }

    expect reassessment_counts(ruth, 2) == [0, 0, 0] and counts() == [3, 2, 0]
    expect logbook_sizes(ruth) == [7, 5, 5, 3, 2, 1]
  })
}

test "a restore withdraws only the corrections that it names, and logs each for each class" {
  play(() => {
    (head, ruth) = sample.loaded()
    undo_kerf_catch_ups()
    is_both_named = each(false, true)
    head.send(restoring_over(if is_both_named { [2, 3] } else { [3] }))
    expect (reassessment_counts(ruth, 2), logbook_sizes(ruth))
      == if is_both_named {
        ([0, 1, 1, 0], [10, 8, 5, 4, 2, 1])
      } else {
        ([0, 0, 1, 0], [9, 7, 5, 4, 2, 1])
      }
  })
}

test "a restore and its withdrawals are saved together and once, through a crash or a disk fault" {
  set_time_limit(120s)
  play(() => {
    (head, ruth) = sample.loaded()
    (same_call, call) = (head.with_header("idempotency-key", "k1"), restoring_over([2, 3]))
    neither: (List<Int>, List<Int>) = ([0, 0, 0], [7, 5, 5, 3, 2, 1])
    both: (List<Int>, List<Int>) = ([0, 1, 1, 0], [8, 6, 5, 4, 2, 1])
    _ = simulate(() => same_call.post_call(call))
    expect [neither, copy both].has((reassessment_counts(ruth, 2), logbook_sizes(ruth)))
    same_call.send(call)
    expect (reassessment_counts(ruth, 2), logbook_sizes(ruth)) == both
  })
}

// ## Through the page

const box = "Withdraw these corrections too"
const jig_note = "The new jig allows for the cut."

// Returns a tab in which the form is filled in to restore that revision as an improvement.
fn restoring_tab(teacher: TestClient, lesson: Int, source: Int) -> BrowserTab {
  tab = teacher.open_tab("/lessons/{lesson}/history")
  tab.click("Restore revision {source}")
  tab.type("What changed, and why", jig_note)
  tab.click("Improvement")
  tab
}

// The numbers of the corrections that the form warns of.
fn warnings_in(tab: BrowserTab) -> List<Int> {
  tab.texts(css("dialog .alert.warning")).map(it => it.cut(':').0.cut_last(' ').1?.to_int() else 0)
}

test "restoring adds an entry, and warns that it undoes a correction" with test_tabs {
  play(() => {
    (ann, bo) = department()
    rewrite(bo, ["Gauge."], :correction)
    rewrite(bo, ["Knife."])
    (tab, before) = (ann.open_tab("/lessons/1/history"), ann.send(Server.lessons.get(1)).revisions)
    expect not tab.is_visible("Restore revision 3")
    tab.click("Restore revision 1")
    expect tab.texts(css("dialog del")) == ["Knife"]
    expect tab.texts(css("dialog ins")) == ["Measure", "Saw."]
    expect tab.texts(css("dialog .alert"))
      == ["This wording is from before the correction in revision 2: Now: Gauge."]
    tab.type("What changed, and why", "It was right the first time.")
    tab.click("Correction")
    tab.click("Restore")

    expect tab.texts(css(".entry .rev"))
      == ["Rev 4 · Correction", "Rev 3", "Rev 2 · Correction", "Rev 1"]
    expect tab.is_visible("Restores revision 1")
    after = ann.send(Server.lessons.get(1)).revisions
    expect after[..3] == before and after[3].plan == before[0].plan and after[3].saved.name == "ann"
  })
}

test "a restore that's a correction doesn't begin by calling its own wording wrong" with test_tabs {
  set_time_limit(120s)
  play(() => {
    (_, ruth) = sample.loaded()
    tab = restoring_tab(signed_in("dev"), 3, 1)
    tab.click(box)
    tab.click("Correction")
    expect tab.is_checked("Wrong since revision 2") and let_off_in(tab) == "7B will be let off."
    expect tab.has_text(css("dialog"), "So far, that's 7A, 7C, and 8A.")
    tab.click("Restore")
    expect summary(ruth).filter(it => it.starts_with("3.")) == ["3.3: 7A! 7C! 8A!"]
    expect counts() == [5, 1, 1]
    expect bars_in(tab, 3, since: 1).is_empty() and bars_in(tab, 3, since: 2) == ["3.3 red 3"]

    ruths = restoring_tab(ruth, 2, 2)
    ruths.click("Correction")
    expect ruths.is_checked("Wrong since revision 3")
    expect ruths.has_text(css("dialog"), "So far, that's 7C and 8B.")
    ruths.visit("/lessons/2/revise")
    ruths.click("Correction")
    expect ruths.is_checked("Wrong since revision 1")
  })
}

test "whichever revision is restored, its classes owe nothing for it unless that's chosen"
    with test_tabs {
  set_time_limit(120s)
  (source, is_widened) = (each(1, 2, 3), each(false, true))
  play(() => {
    (ann, bo) = department()
    for number in 1..=4 {
      if number > 1 { rewrite(bo, ["Way {number}."]) }
      teach(ann, ann.send(Server.classes.add("Had {number}")), number)
    }

    // Another revision's form leaves nothing behind.
    tab = restoring_tab(ann, 1, source % 3 + 1)
    tab.click("Cancel")
    tab.click("Restore revision {source}")
    tab.type("What changed, and why", jig_note)
    tab.click("Correction")
    if is_widened { tab.click("Wrong since revision {source}") }
    tab.click("Restore")

    owing = [1, 2, 3, 4].filter(it => it > source or (is_widened and it == source))
    expect summary(ann) == ["1.5:{owing.map(it => " Had {it}!").join("")}"]
  })
}

test "a class that was taught restored wording owes only the correction that follows it"
    with test_tabs {
  set_time_limit(120s)
  play(() => {
    (_, ruth) = sample.loaded()
    dev = signed_in("dev")
    restore_revision(dev, 5, 1)
    teach(dev, "8B", 3, lesson: 5)
    expect summary(ruth)[0] == "5.2: 7A!" and counts() == [3, 2, 0]

    tab = restoring_tab(dev, 5, 2)
    tab.click("Correction")
    expect warnings_in(tab).is_empty() and tab.is_checked("Wrong since revision 3")
    expect tab.has_text(css("dialog"), "So far, that's 7A and 8B.")
    tab.click("Restore")
    expect summary(ruth)[..2] == ["5.4: 7A! 8B!", "5.2: 7A!"] and counts() == [4, 3, 0]
  })
}

// ## The box that withdraws corrections

fn let_off_in(tab: BrowserTab) -> Text { tab.texts(css(".let-off")).join(" ") }

test "a ticked restore withdraws the correction, in the restorer's name and with their note"
    with test_tabs {
  set_time_limit(120s)
  is_restarted = each(false, true)
  play(() => {
    (_, ruth) = sample.loaded()
    tab = restoring_tab(signed_in("dev"), 3, 1)
    expect not tab.is_checked(box) and let_off_in(tab) == ""
    tab.click(box)
    expect let_off_in(tab) == "7B will be let off."
    tab.click("Restore")
    expect tab.count(css("dialog")) == 0
    if is_restarted { restart() }

    history = ruth.send(Server.lessons.get(3)).revisions
    expect history.size == 3 and history[2].plan == history[0].plan
    expect order(ruth) == ["5.2", "2.3", "2.2"] and counts() == [3, 1, 0]
    expect assessments_in(tab, 3) == [
      "Dev Patel issued this as a correction (wrong since rev 1).",
      "Dev Patel changed it from a correction (wrong since rev 1) to an improvement.",
      jig_note,
    ]

    expect logbook_sizes(ruth) == [7, 6, 5, 3, 2, 1]
    expect newest_line(tab, "7B")
      == "Let the class off the correction in lesson 3, rev 2 Dev Patel, Mar 1, 2027"
  })
}

test "an unticked restore withdraws nothing, and a form with no warning has no box" with test_tabs {
  play(() => {
    (_, ruth) = sample.loaded()
    tab = restoring_tab(signed_in("dev"), 3, 1)
    tab.click(box)
    tab.click(box)
    expect let_off_in(tab) == ""
    tab.click("Restore")
    expect reassessment_counts(ruth, 3) == [0, 0, 0]
    expect summary(ruth).has("3.2: 7A 7B!") and counts() == [3, 2, 0]
    expect not restoring_tab(ruth, 4, 1).is_visible(box)
  })
}

test "the box starts unticked, even if it was ticked when the form was last left" with test_tabs {
  play(() => {
    (head, _) = sample.loaded()
    tab = restoring_tab(head, 2, 2)
    tab.click(box)
    if each(false, true) { tab.reload() } else { tab.click("Cancel") }
    tab.click("Restore revision {each(1, 2)}")
    wait(5s)
    expect not tab.is_checked(box)
  })
}

test "a ticked restore can itself be a correction, which reaches the catch-ups that stay"
    with test_tabs {
  play(() => {
    (_, ruth) = sample.loaded()
    tab = restoring_tab(signed_in("dev"), 3, 1)
    tab.click(box)
    tab.click("Correction")
    tab.click("Wrong since revision 2")
    tab.click("Restore")
    expect summary(ruth).filter(it => it.starts_with("3.")) == ["3.3: 7A! 7C! 8A!"]
    expect counts() == [5, 1, 1]
  })
}

test "the head withdraws two corrections with one restore" with test_tabs {
  set_time_limit(120s)
  play(() => {
    (head, ruth) = sample.loaded()
    tab = restoring_tab(head, 2, 1)
    tab.click(box)
    expect warnings_in(tab) == [2, 3] and let_off_in(tab) == "7A, 7B, and 8A will be let off."
    tab.set_network(each(:ok, :lost_reply(1)))
    tab.click("Restore")
    wait(45s)
    expect tab.count(css("dialog")) == 0 and reassessment_counts(ruth, 2) == [0, 1, 1, 0]
    expect logbook_sizes(ruth) == [8, 6, 5, 4, 2, 1] and counts() == [1, 1, 0]
    expect order(ruth) == ["5.2", "3.2"] and tabs_in(tab) == tabs_of(2, 0, 0)
  })
}

test "a ticked restore lets off an archived class, and leaves a correction that it doesn't undo"
    with test_tabs {
  play(() => {
    (_, ruth) = sample.loaded()
    ruth.send(Server.classes.set_archived("8A", true))
    tab = restoring_tab(ruth, 2, 2)
    tab.click(box)
    expect warnings_in(tab) == [3]
      and let_off_in(tab) == "7A, 7B, and 8A (archived) will be let off."
    tab.click("Restore")
    expect order(ruth) == ["5.2", "3.2", "2.2"] and reassessment_counts(ruth, 2) == [0, 0, 1, 0]
    expect logbook_sizes(ruth)[3] == 5 and counts() == [1, 1, 0]
  })
}

test "a ticked restore leaves a correction that's wrong since a later revision" with test_tabs {
  set_time_limit(120s)
  play(() => {
    (head, ruth) = sample.loaded()
    reassess_revision(ruth, 2, 3, 2)
    tab = restoring_tab(head, 2, 1)
    tab.click(box)
    expect warnings_in(tab) == [2] and let_off_in(tab) == "No class will be let off."
    tab.click("Restore")
    expect tab.texts(css(".entry .rev")) == ["Rev 4", "Rev 3 · Correction", "Rev 2", "Rev 1"]
    expect summary(ruth).has("2.3: 7A! 7B! 7C 8A!") and counts() == [3, 2, 0]
    expect tab.texts(css(".affected small")).map(it => it.ends_with("went over rev 2"))
      == [true, true, false, false]
  })
}

test "the form names each class once and in order, and follows them as they catch up"
    with test_tabs {
  set_time_limit(120s)
  play(() => {
    (head, ruth) = sample.loaded()
    dev = signed_in("dev")
    tab = restoring_tab(head, 2, 1)
    tab.click(box)
    undo_kerf_catch_ups()
    ruth.send(Server.corrections.go_over("7A", 2, 3))
    _ = ruth.send(Server.classes.rename("8A", calls.Edit.of("8A", "7B")))
    wait(5s)
    expect let_off_in(tab) == "7A, 7B, and 7B will be let off."
    ruth.send(Server.corrections.go_over("7A", 2, 2))
    ruth.send(Server.corrections.go_over("8A", 2, 3))
    for number in [2, 3] { dev.send(Server.corrections.go_over("7B", 2, number)) }
    wait(5s)
    expect let_off_in(tab) == "No class will be let off."
    tab.click("Restore")
    expect reassessment_counts(ruth, 2) == [0, 1, 1, 0]
  })
}

test "the box is disabled unless the teacher may withdraw every correction, and says who may"
    with test_tabs {
  play(() => {
    (_, ruth) = sample.loaded()
    tab = restoring_tab(ruth, 2, 1)
    expect warnings_in(tab) == [2, 3] and tab.is_disabled(box)
    expect tab.texts(css("dialog div.choices small"))
      == ["Only Moira Lindsay or the head of department can withdraw revision 2's flag."]
    tab.click("Restore")
    expect reassessment_counts(ruth, 2) == [0, 0, 0, 0] and counts() == [3, 2, 0]
  })
}

// ## Outdated forms

test "a restore that a colleague's edit outdates is refused, with its note kept" with test_tabs {
  play(() => {
    (ann, bo) = department()
    rewrite(bo, ["Gauge."])
    tab = ann.open_tab("/lessons/1/history")
    tab.click("Restore revision 1")
    tab.type("What changed, and why", "It was simpler.")
    tab.click("Improvement")
    tab.set_network(:late_request(2s))
    tab.click("Restore")
    rewrite(bo, ["Knife."], :correction)
    wait(10s)
    tab.set_network(:ok)

    expect working_copy(ann).revision == 3 and tab.has_text(css("dialog"), outdated)
    expect tab.texts(css("dialog del")) == ["Knife"]
    tab.click("Restore")
    saved = ann.send(Server.lessons.get(1)).latest()
    expect saved.number == 4 and saved.note == "It was simpler." and not saved.is_correction()
  })
}

// Presses Restore, and has `change` get in first. Unless the press is already on its way, the page
// has drawn the change by then.
fn press_after(tab: BrowserTab, is_on_its_way: Bool, change: fn()) {
  // The page treats a change differently once it's ten minutes old.
  delay = if is_on_its_way { 10s } else { each(10s, 11m) }
  if is_on_its_way {
    tab.set_network(:late_request(2s))
    tab.click("Restore")
  }

  change()
  wait(delay)
  tab.set_network(:ok)
  if not is_on_its_way { tab.click("Restore") }
}

fn is_refused_with_note_kept(tab: BrowserTab) -> Bool {
  tab.count(css("dialog .form-error")) == 1
    and tab.value("What changed, and why") == jig_note
    and tab.is_checked("Improvement")
}

test "a ticked restore that an edit outdates is refused once, and withdraws nothing until then"
    with test_tabs {
  set_time_limit(120s)
  is_on_its_way = each(false, true)
  play(() => {
    (_, ruth) = sample.loaded()
    (dev, tab) = (signed_in("dev"), restoring_tab(signed_in("moira"), 5, 1))
    tab.click(box)
    expect tab.count(css(".outdated")) == 0
    press_after(tab, is_on_its_way, () => rewrite(dev, ["Pare."], lesson: 5))
    expect is_refused_with_note_kept(tab) and tab.is_checked(box) and summary(ruth)[0] == "5.2: 7A!"
    expect tab.texts(css(".outdated :is(.author, .note)")) == ["Dev Patel", "Now: Pare."]
    tab.click("Restore")
    expect reassessment_counts(ruth, 5) == [0, 1, 0, 0] and counts() == [2, 2, 0]
    expect logbook_sizes(ruth)[0] == 8
  })
}

test "a correction that's flagged while the form is open stops a restore once, but only if ticked"
    with test_tabs {
  set_time_limit(120s)
  (is_ticked, is_on_its_way) = (each(true, false), each(false, true))
  play(() => {
    (head, ruth) = sample.loaded()
    moira = signed_in("moira")
    reassess_revision(moira, 2, 2, none)
    tab = restoring_tab(head, 2, 1)
    expect warnings_in(tab) == [3]
    if is_ticked { tab.click(box) }
    press_after(
      tab,
      is_on_its_way,
      () => reassess_revision(moira, 2, 2, 1, seen: 1, reason: "They were short."),
    )
    if not is_ticked {
      expect tab.count(css("dialog")) == 0 and reassessment_counts(ruth, 2) == [0, 2, 0, 0]
      return
    }

    expect is_refused_with_note_kept(tab) and tab.is_checked(box) and warnings_in(tab) == [2, 3]
    expect tab.texts(css(".outdated p")) == ["Revision 2 was reassessed", "They were short."]
    expect reassessment_counts(ruth, 2) == [0, 2, 0] and counts() == [3, 2, 0]
    tab.click("Restore")
    expect reassessment_counts(ruth, 2) == [0, 3, 1, 0] and order(ruth) == ["5.2", "3.2"]
  })
}

test "a ticked restore is refused just once, whichever of the lesson's revisions have changed"
    with test_tabs {
  set_time_limit(120s)
  (is_revised_too, is_on_its_way) = (each(false, true), each(false, true))
  play(() => {
    (head, ruth) = sample.loaded()
    tab = restoring_tab(ruth, 2, 2)
    tab.click(box)

    // The form doesn't warn of revision 2, which also ends as it began.
    press_after(tab, is_on_its_way, () => {
      reassess_revision(head, 2, 2, none, reason: "No.")
      reassess_revision(head, 2, 2, 1, seen: 1, reason: "Yes.")
      if is_revised_too { rewrite(head, ["Gauge."], lesson: 2) }
    })

    expect is_refused_with_note_kept(tab) and tab.texts(css(".outdated .reason")) == ["No.", "Yes."]
    expect reassessment_counts(ruth, 2)[2] == 0
    tab.click("Restore")
    expect tab.count(css("dialog")) == 0 and reassessment_counts(ruth, 2)[..4] == [0, 2, 1, 0]
  })
}

test "a reassessment from before the tick stops the restore too, but another lesson's doesn't"
    with test_tabs {
  is_same_lesson = each(true, false)
  play(() => {
    (head, ruth) = sample.loaded()
    tab = restoring_tab(ruth, 2, 2)
    reassess_revision(head, if is_same_lesson { 2 } else { 3 }, 2, none)
    wait(5s)
    expect tab.count(css(".outdated")) == 0
    tab.click(box)
    tab.click("Restore")
    expect reassessment_counts(ruth, 2) == if is_same_lesson { [0, 1, 0] } else { [0, 0, 1, 0] }
  })
}

test "if a colleague withdraws it first, the box goes, and the restore is refused once"
    with test_tabs {
  set_time_limit(120s)
  is_on_its_way = each(false, true)
  play(() => {
    (head, ruth) = sample.loaded()
    tab = restoring_tab(signed_in("dev"), 3, 1)
    tab.click(box)
    press_after(
      tab,
      is_on_its_way,
      () => reassess_revision(head, 3, 2, none, reason: "It was fine."),
    )
    expect is_refused_with_note_kept(tab) and not tab.is_visible(box)
    expect tab.texts(css(".outdated .reason")) == ["It was fine."]
    tab.click("Restore")
    expect reassessment_counts(ruth, 3) == [0, 1, 0] and logbook_sizes(ruth)[1] == 6
  })
}

test "a tick doesn't withdraw a colleague's correction that came after it, and can be taken off"
    with test_tabs {
  set_time_limit(120s)
  is_on_its_way = each(false, true)
  play(() => {
    (_, ruth) = sample.loaded()
    tab = restoring_tab(signed_in("dev"), 3, 1)
    tab.click(box)
    press_after(tab, is_on_its_way, () => rewrite(ruth, ["Saw."], :correction, lesson: 3))
    expect is_refused_with_note_kept(tab) and tab.is_checked(box) and warnings_in(tab) == [2, 3]
    tab.click("Restore")
    expect tab.has_text(css("dialog .form-error"), "can withdraw the correction in revision 3")
    expect reassessment_counts(ruth, 3) == [0, 0, 0]
    tab.click(box)
    expect tab.is_disabled(box)
    tab.click("Restore")
    expect reassessment_counts(ruth, 3) == [0, 0, 0, 0]
  })
}

test "an edit that has stopped a restore doesn't stop it again if the box is then changed"
    with test_tabs {
  set_time_limit(120s)
  was_ticked = each(false, true)
  play(() => {
    (_, ruth) = sample.loaded()
    tab = restoring_tab(signed_in("dev"), 3, 1)
    if was_ticked { tab.click(box) }
    press_after(tab, false, () => rewrite(ruth, ["Saw."], lesson: 3))
    expect is_refused_with_note_kept(tab)
    tab.click(box)
    tab.click("Restore")
    expect reassessment_counts(ruth, 3) == [0, if was_ticked { 0 } else { 1 }, 0, 0]
  })
}

test "each further change stops a ticked restore once more" with test_tabs {
  set_time_limit(5m)
  play(() => {
    (head, ruth) = sample.loaded()
    tab = restoring_tab(head, 2, 2)
    tab.click(box)
    for turn in 0..3 {
      press_after(tab, false, () => {
        if turn == 1 {
          reassess_revision(head, 2, 2, none)
        } else {
          rewrite(ruth, ["Way {turn}."], lesson: 2)
        }
      })

      expect is_refused_with_note_kept(tab) and reassessment_counts(ruth, 2)[2] == 0
    }

    tab.click("Restore")
    expect reassessment_counts(ruth, 2) == [0, 1, 1, 0, 0, 0]
  })
}
