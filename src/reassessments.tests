import test_tabs { BrowserTab, css }
import server/scenarios { TestClient, anonymous, checkpoint, kill, start, wait }
import ./account { mailed_code, signed_in }
import ./classes { tabs_in, tabs_of }
import ./corrections { counts, summary, widening_the_waste }
import ./main { play, play_on }
import ./marks { teach }
import ./reset
import ./revisions { department, rewrite, working_copy }
import ./sample
import ./lessons { bars_in }

with scenarios

// Makes a revision wrong since `since`, or withdraws its flag, from a form that showed `seen`
// reassessments.
fn send(
  teacher: TestClient,
  lesson: Int,
  number: Int,
  since: Int?,
  seen: Int = 0,
  reason: Note = "Second thoughts.",
) {
  kind: EditKind = if since is none { :improvement } else { :correction }
  teacher.send(
    Server.reassessments.reassess(lesson, number, Seen.of(seen), reason, kind, since else 1)
  )
}

// Leaves 7A and 7B knowing only revision 1 of lesson 2, so that narrowing revision 3 lets them off.
fn undo_kerf_catch_ups() {
  signed_in("ruth").send(Server.corrections.take_back("7A", 2, 2))
  signed_in("dev").send(Server.corrections.take_back("7B", 2, 2))
}

test "a reassessment has to change a revision after the first, to something that's possible" {
  play(() => {
    (head, _) = sample.loaded()
    refusals: List<(Int, Int, Int?, Text)> = [
      (4, 2, none, "nothing to save"),
      (2, 3, 1, "nothing to save"),
      (4, 1, 1, "A first revision"),
      (4, 1, none, "A first revision"),
      (4, 2, 0, "an earlier revision"),
      (4, 2, 2, "an earlier revision"),
      (4, 3, 1, "no revision 3"),
      (9, 2, 1, "no lesson 9"),
    ]

    for (lesson, number, since, refusal) in refusals {
      expect send(head, lesson, number, since) fails e and e.message.contains(refusal)
    }

    expect counts() == [3, 2, 0]
  })
}

test "only its author or the head can narrow a correction, but anyone can widen it again" {
  play(() => {
    (head, ruth) = sample.loaded()
    (dev, moira) = (signed_in("dev"), signed_in("moira"))
    undo_kerf_catch_ups()
    since: Int? = each(some(2), none)
    for other in [copy dev, moira] {
      expect send(other, 2, 3, since) fails e and e.kind is :forbidden
    }

    send(if each(true, false) { head } else { copy ruth }, 2, 3, since)
    expect counts() == if since is none { [2, 2, 0] } else { [3, 2, 0] }
    expect send(dev, 2, 3, 1) fails e and e.message == outdated
    send(dev, 2, 3, 1, seen: 1)
    expect counts() == [4, 3, 0] and summary(ruth).has("2.3: 7A! 7B! 7C 8A!")
  })
}

test "corrections are ordered by when each last became one" {
  play(() => {
    (head, _) = sample.loaded()
    send(head, 4, 2, 1)
    wait(1m)
    rewrite(head, ["Sweep."], :correction)
    wait(1m)
    send(head, 2, 3, 2)
    expect order(head) == ["1.2", "4.2", "5.2", "2.3", "3.2", "2.2"]
    send(head, 4, 2, none, seen: 1)
    expect order(head) == ["1.2", "5.2", "2.3", "3.2", "2.2"]
    send(head, 4, 2, 1, seen: 2)
    expect order(head) == ["4.2", "1.2", "5.2", "2.3", "3.2", "2.2"]
  })
}

fn order(teacher: TestClient) -> List<Text> { summary(teacher).map(line => Text(line.cut(':').0)) }

// ## Through the page

// Reads how a lesson's revisions were issued and reassessed, if they have been.
fn assessments_in(tab: BrowserTab, lesson: Int) -> List<Text> {
  tab.visit("/lessons/{lesson}/history")
  tab.texts(css(".assessments :is(li:first-child, span, p)"))
}

// The number of lines in each of the sample's logbooks, from 7A to 8C.
fn logbook_sizes(teacher: TestClient) -> List<Int> {
  ["7A", "7B", "7C", "8A", "8B", "8C"].map(id => Int(teacher.send(Server.classes.logbook(id)).size))
}

fn newest_line(tab: BrowserTab, class_id: Str) -> Text {
  tab.visit("/classes/{class_id}")
  tab.texts(css(".logbook li"))[0]
}

fn mark_shown(tab: BrowserTab, class_id: Str, lesson: Int) -> Text {
  tab.visit("/classes/{class_id}")
  tab.texts(css(".class-lessons .mark"))[lesson - 1]
}

test "a withdrawn flag lets off an archived class and hides a catch-up, until it's flagged again"
    with test_tabs {
  set_time_limit(120s)
  is_restarted = each(false, true)
  play(() => {
    (head, ruth) = sample.loaded()
    tab = ruth.open_tab("/corrections")
    head.send(Server.classes.set_archived("7B", true))
    expect tabs_in(tab) == tabs_of(2, 1, 1)

    send(signed_in("dev"), 3, 2, none, reason: "It only read badly.")
    if is_restarted { restart() }
    expect tabs_in(tab) == tabs_of(2, 0, 1) and logbook_sizes(ruth)[..2] == [7, 7]
    expect newest_line(tab, "7B")
      == "Let the class off the correction in lesson 3, rev 2 Dev Patel, Mar 1, 2027"
    expect mark_shown(tab, "7A", 3) == "Rev 1 Jan 28" and mark_shown(tab, "7B", 3) == "Rev 1 Feb 1"
    expect assessments_in(tab, 3) == [
      "Dev Patel issued this as a correction (wrong since rev 1).",
      "Dev Patel changed it from a correction (wrong since rev 1) to an improvement.",
      "It only read badly.",
    ]

    expect tab.texts(css(".entry .rev")) == ["Rev 2", "Rev 1"] and tab.count(css(".affected")) == 0

    send(signed_in("moira"), 3, 2, 1, seen: 1)
    if is_restarted { restart() }
    expect summary(ruth)[0] == "3.2: 7A 7B!" and tabs_in(tab) == tabs_of(2, 1, 1)
    expect mark_shown(tab, "7A", 3) == "Rev 1 Jan 28 Caught up"
    expect logbook_sizes(ruth)[..2] == [7, 7] and assessments_in(tab, 3).size == 5
  })
}

fn restart() {
  kill()
  start([])
}

test "wherever a teacher is asked to go over one that was flagged later, she sees who did and why"
    with test_tabs {
  set_time_limit(120s)
  play(() => {
    (_, ruth) = sample.loaded()
    send(signed_in("moira"), 4, 2, 1, reason: "Without wax the plane sticks and jumps.")
    tab = ruth.open_tab(each("/", "/classes/7A", "/corrections"))
    flagged = "Flagged as a correction by Moira Lindsay, Mar 1, 2027: Without wax the plane sticks and jumps."
    expect tab.texts(css(".flagged")) == [flagged]
    expect tab.texts(css(".note:has(+ .flagged)"))
      == ["A rub of wax on the sole makes the plane much easier for the smaller pupils."]
    tab.click("Go over lesson 4 revision 2 with 7A")
    expect tab.texts(css("dialog .flagged")) == [flagged]
    expect tab.has_text(css("dialog .note"), "A rub of wax")
      and tab.has_text(css("dialog .changes"), "Candle stub")
    tab.click("We've gone over it")
    expect summary(ruth)[0] == "4.2: 7A"
  })
}

const wax_reason = "Without wax the plane sticks and jumps."

// Returns a tab in which the form is open for that revision, with a reason typed.
fn reassessing_tab(teacher: TestClient, lesson: Int, number: Int, reason: Str) -> BrowserTab {
  tab = teacher.open_tab("/lessons/{lesson}/history")
  tab.click("Reassess revision {number}")
  tab.type("Reason", reason)
  tab
}

fn forecast_in(tab: BrowserTab) -> Text { tab.texts(css(".forecast p")).join(" ") }

test "a colleague flags an improvement, which makes no revision and outdates no edit"
    with test_tabs {
  set_time_limit(120s)
  play(() => {
    (_, ruth) = sample.loaded()
    devs = signed_in("dev").open_tab("/lessons/4/revise")
    devs.type("Step 1", "Gauge 66 mm.")
    devs.type("What changed, and why", "It's safer.")
    devs.click("Improvement")

    tab = reassessing_tab(signed_in("moira"), 4, 2, wax_reason)
    expect not tab.is_visible("Reassess revision 1")
    expect forecast_in(tab) == "7A will begin to owe it. No class will be let off."
    tab.set_network(each(:ok, :lost_reply(1)))
    tab.click("Reassess")
    wait(45s)
    expect tab.count(css("dialog")) == 0 and summary(ruth)[0] == "4.2: 7A!"
    expect counts() == [4, 2, 0] and tabs_in(tab) == tabs_of(4, 0, 1)
    expect tab.has_text(css(".entry:first-child .flagged"), wax_reason)
    expect tab.has_text(css(".entry:first-child .changes"), "Candle stub")

    tab.visit("/lessons/4")
    expect tab.texts(css(".bar.red")) == ["2"]
    expect assessments_in(tab, 4) == [
      "Ruth Okafor issued this as an improvement.",
      "Moira Lindsay changed it from an improvement to a correction (wrong since rev 1).",
      wax_reason,
    ]

    expect tab.texts(css(".entry .rev")) == ["Rev 2 · Correction", "Rev 1"]
    devs.click("Issue revision")
    expect working_copy(ruth, 4).revision == 3
  })
}

test "the form refuses a reason that's blank or too long, and a choice that changes nothing"
    with test_tabs {
  play(() => {
    (_, ruth) = sample.loaded()
    tab = reassessing_tab(ruth, 4, 2, "")
    for reason in ["", " ", "x".repeat(501)] {
      tab.type("Reason", reason)
      tab.click("Reassess")
      expect tab.count(css(".field-error")) == 1
    }

    tab.type("Reason", "x".repeat(500))
    tab.click("Improvement")
    tab.click("Reassess")
    expect tab.has_text(css(".form-error"), "nothing to save") and counts() == [3, 2, 0]
    tab.click("Correction")
    tab.click("Reassess")
    expect counts() == [4, 2, 0]
  })
}

test "its author narrows a correction, having been told who's let off, and a colleague widens it"
    with test_tabs {
  set_time_limit(120s)
  play(() => {
    (head, ruth) = sample.loaded()
    devs = reassessing_tab(signed_in("dev"), 2, 3, "No need.")
    expect devs.is_disabled("Improvement") and devs.is_disabled("Wrong since revision 2")
    expect devs.has_text(css("dialog .alert"), "Only Ruth Okafor or the head")
    devs.click("Cancel")
    expect not reassessing_tab(head, 2, 3, "").is_disabled("Improvement")

    undo_kerf_catch_ups()
    sizes = logbook_sizes(ruth)
    tab = reassessing_tab(ruth, 2, 3, "The first wording did no harm.")
    expect not tab.is_visible("Wrong since revision 3")
    tab.click("Improvement")
    expect forecast_in(tab) == "No class will begin to owe it. 7A, 7B, and 8A will be let off."
    tab.click("Correction")
    tab.click("Wrong since revision 2")
    expect forecast_in(tab) == "No class will begin to owe it. 7A and 7B will be let off."
    tab.click("Reassess")
    expect summary(ruth).has("2.3: 7C 8A!") and counts() == [3, 2, 0]
    expect logbook_sizes(ruth) == [9, 7] + sizes[2..]
    for id in ["7A", "7B"] {
      expect newest_line(tab, id)
        == "Let the class off the correction in lesson 2, rev 3 Ruth Okafor, Mar 1, 2027"
    }

    wait(5s)
    devs.click("Reassess revision 3")
    expect devs.is_checked("Wrong since revision 2") and devs.value("Reason") == ""
    devs.click("Wrong since revision 1")
    expect forecast_in(devs) == "7A and 7B will begin to owe it. No class will be let off."
    devs.type("Reason", "Their boxes rock too.")
    devs.click("Reassess")
    expect counts() == [4, 3, 0]
    expect assessments_in(tab, 2)[1..] == [
      "Ruth Okafor changed it from a correction (wrong since rev 1) to a correction (wrong since rev 2).",
      "The first wording did no harm.",
      "Dev Patel changed it from a correction (wrong since rev 2) to a correction (wrong since rev 1).",
      "Their boxes rock too.",
    ]
  })
}

test "a form that colleagues overtake is refused once, with its reason kept and their entries shown"
    with test_tabs {
  set_time_limit(120s)
  play(() => {
    (head, ruth) = sample.loaded()
    (moira, tab) = (signed_in("moira"), reassessing_tab(ruth, 4, 2, "It does stick."))
    is_on_its_way = each(false, true)
    if is_on_its_way {
      tab.set_network(:late_request(2s))
      tab.click("Reassess")
    }

    send(moira, 4, 2, 1, reason: "It jumps.")
    send(head, 4, 2, none, seen: 1, reason: "It doesn't.")
    expect logbook_sizes(ruth)[0] == 8
    wait(10s)
    tab.set_network(:ok)
    if not is_on_its_way { tab.click("Reassess") }

    expect counts() == [3, 2, 0] and tab.count(css(".form-error")) == 1
    expect tab.value("Reason") == "It does stick."
    expect tab.texts(css(".overtaken strong")) == ["Moira Lindsay", "Head of department"]
    expect tab.texts(css(".overtaken .reason")) == ["It jumps.", "It doesn't."]
    tab.click("Reassess")
    expect counts() == [4, 2, 0] and assessments_in(tab, 4).last() == "It does stick."
  })
}

test "a new revision, or a reassessment of another, doesn't overtake the form" with test_tabs {
  play(() => {
    (head, ruth) = sample.loaded()
    tab = reassessing_tab(ruth, 4, 2, "It does stick.")
    rewrite(signed_in("dev"), ["Plane."], lesson: 4)
    if each(false, true) { send(head, 4, 3, 2) }
    wait(5s)
    tab.click("Reassess")
    expect summary(ruth)[0] == "4.2: 7A!"
  })
}

test "going over a correction that the class has just been let off is refused, with the reason"
    with test_tabs {
  set_time_limit(5m)
  address = each("/", "/classes/7B", "/corrections", "/lessons/2/history")
  (since, is_on_its_way) = each<(Int?, Bool)>((some(2), false), (none, false), (some(2), true))
  play(() => {
    (_, ruth) = sample.loaded()
    dev = signed_in("dev")
    undo_kerf_catch_ups()

    // So that nothing else is left on his list.
    send(signed_in("moira"), 2, 2, none)
    dev.send(Server.corrections.go_over("7B", 3, 2))
    tab = dev.open_tab(address)
    tab.click("Go over lesson 2 revision 3 with 7B")
    if is_on_its_way {
      tab.set_network(:late_request(2s))
      tab.click("We've gone over it")
    }

    send(ruth, 2, 3, since, reason: "It did no harm.")
    wait(10s)
    tab.set_network(:ok)
    if not is_on_its_way { tab.click("We've gone over it") }

    expect tab.has_text(css("dialog .form-error"), "Ruth Okafor has reassessed it: It did no harm.")
    tab.click("Not yet")
    expect not tab.is_visible("Go over lesson 2 revision 3 with 7B")
    send(dev, 2, 3, 1, seen: 1)
    expect summary(ruth).has("2.3: 7A! 7B! 7C 8A!")
  })
}

test "the refusal gives the reassessment that let that class off, and not a later one" {
  play(() => {
    (head, ruth) = sample.loaded()
    undo_kerf_catch_ups()
    send(ruth, 2, 3, 2, reason: "Only since the kerf.")
    send(head, 2, 3, none, seen: 1, reason: "Not at all.")
    for (id, reason) in [("7A", "Only since the kerf."), ("8A", "Not at all.")] {
      expect ruth.send(Server.corrections.go_over(id, 2, 3)) fails e and e.message.ends_with(reason)
    }
  })
}

test "if a correction rested on a catch-up, the refusal says which of them ended it"
    with test_tabs {
  set_time_limit(120s)
  play(() => {
    (_, ruth) = sample.loaded()
    send(ruth, 2, 3, 2, reason: "Only since the kerf.")
    dev = signed_in("dev")
    tab = dev.open_tab("/corrections")
    tab.click("Go over lesson 2 revision 3 with 7B")
    is_withdrawn = each(false, true)
    dev.send(Server.corrections.take_back("7B", 2, 2))
    if is_withdrawn {
      dev.send(Server.corrections.go_over("7B", 2, 2))
      send(ruth, 2, 3, none, seen: 1, reason: "Not at all.")
    }

    wait(5s)
    tab.click("We've gone over it")
    expect tab.has_text(
      css("dialog .form-error"),
      if is_withdrawn {
        "Ruth Okafor has reassessed it: Not at all."
      } else {
        "Dev Patel has taken back its catch-up on revision 2."
      },
    )
  })
}

test "a catch-up still counts once its own correction has been withdrawn" with test_tabs {
  set_time_limit(120s)
  is_restarted = each(false, true)
  play(() => {
    (_, ruth) = sample.loaded()
    ruth.send(Server.revisions.restore(3, 1, Seen.of(2), "It was right before.", :correction, 2))
    expect summary(ruth)[0] == "3.3: 7A! 7C! 8A!" and counts() == [5, 2, 1]

    tab = reassessing_tab(signed_in("dev"), 3, 2, "It was no better.")
    tab.click("Improvement")
    expect forecast_in(tab) == "No class will begin to owe it. 7B will be let off."
    tab.click("Reassess")
    if is_restarted { restart() }
    expect summary(ruth)[0] == "3.3: 7A! 7C! 8A!" and counts() == [5, 1, 1]
    expect logbook_sizes(ruth) == [7, 6, 5, 3, 2, 1]

    signed_in("moira").send(Server.corrections.go_over("7C", 3, 3))
    ruth.send(Server.corrections.go_over("8A", 3, 3))
    if is_restarted { restart() }
    expect summary(ruth)[0] == "3.3: 7A! 7C 8A" and tabs_in(tab) == tabs_of(3, 0, 1)
    expect tab.texts(css(".entry .numeral")) == ["3", "5", "2"]
    expect mark_shown(tab, "7A", 3) == "Rev 1 Jan 28 1 to go over"
  })
}

test "narrowing a correction doesn't let off a class that went over what it still covers"
    with test_tabs {
  set_time_limit(120s)
  play(() => {
    (_, ruth) = sample.loaded()
    is_undone = each(false, true)
    if is_undone {
      signed_in("dev").send(Server.corrections.take_back("7B", 2, 2))
    }

    tab = reassessing_tab(ruth, 2, 3, "The first wording did no harm.")
    tab.click("Wrong since revision 2")
    expect forecast_in(tab)
      == "No class will begin to owe it. {if is_undone { "7B" } else { "No class" }} will be let off."
    tab.click("Reassess")
    expect tab.count(css("dialog")) == 0 and counts() == [3, 2, 0]
    expect logbook_sizes(ruth) == [7, if is_undone { 7 } else { 5 }, 5, 3, 2, 1]
    if is_undone {
      expect newest_line(tab, "7B")
        == "Let the class off the correction in lesson 2, rev 3 Ruth Okafor, Mar 1, 2027"
    }
  })
}

test "undoing a catch-up ends what rested on it, and a withdrawal lets off those that remain"
    with test_tabs {
  set_time_limit(120s)
  play(() => {
    (_, ruth) = sample.loaded()
    widening_the_waste(2).click("Issue revision")
    ruth.send(Server.corrections.go_over("7A", 2, 4))
    expect counts()[0] == 4
    ruth.send(Server.corrections.take_back("7A", 2, 2))
    expect summary(ruth)[0] == "2.4: 7B! 7C! 8A! 8B!" and counts()[0] == 5
    ruth.send(Server.corrections.go_over("7A", 2, 2))
    expect summary(ruth)[0] == "2.4: 7A 7B! 7C! 8A! 8B!"
    expect logbook_sizes(ruth) == [10, 5, 5, 3, 2, 1]
    send(signed_in("dev"), 2, 4, none)
    expect logbook_sizes(ruth) == [10, 6, 6, 4, 3, 1] and counts() == [3, 2, 0]
  })
}

test "a catch-up that shows only in the logbook has no Undo, but goes if the mark is made again"
    with test_tabs {
  set_time_limit(120s)
  play(() => {
    (head, ruth) = sample.loaded()
    head.send(restoring_over([2, 3], wrong_since: 2))
    tab = ruth.open_tab("/lessons/2/history")
    expect summary(ruth)[0] == "2.4: 7A! 7B! 7C! 8A! 8B!"
      and tab.count(css("button", text: "Undo")) == 0
    tab.visit("/classes/7A")
    tab.click("Take back the mark for lesson 2")
    tab.click("Take it back")
    teach(ruth, "7A", 1, lesson: 2)
    expect summary(ruth)[0] == "2.4: 7B! 7C! 8A! 8B!"
  })
}

// ## Withdrawing while restoring

// The call that restores revision 1 of lesson 2, whose corrections are Moira's 2 and Ruth's 3.
fn restoring_over(
  warned_of: List<Int>,
  source: Int = 1,
  seen: Int = 3,
  seen_reassessments: Int = 0,
  wrong_since: Int? = none,
) -> calls.ExportCall<()> {
  kind: EditKind = if wrong_since is none { :improvement } else { :correction }
  Server.reassessments.restore_and_withdraw(
    2,
    source,
    Seen.of(seen),
    seen_reassessments,
    warned_of,
    "Back.",
    kind,
    wrong_since else 1,
  )
}

// For each revision of the lesson, how many times it has been reassessed.
fn reassessment_counts(teacher: TestClient, lesson: Int) -> List<Int> {
  teacher.send(Server.lessons.get(lesson)).revisions.map(it => Int(it.reassessments.size))
}

test "a restore that's refused withdraws nothing, and nor is it saved if a withdrawal is refused" {
  play(() => {
    (head, ruth) = sample.loaded()
    refusals: List<(calls.ExportCall<()>, Text)> = [
      (restoring_over([2, 3], seen: 2), "has been revised"),
      (restoring_over([2, 3], seen_reassessments: 1), "has been reassessed"),
      (restoring_over([2, 3], wrong_since: 4), "an earlier revision"),
      (restoring_over([], source: 3), "already reads"),
      (restoring_over([], source: 4), "no revision 4"),
      (restoring_over([3, 2], source: 2), "Revision 2 isn't a correction"),
      (restoring_over([2, 3, 3]), "Revision 3 isn't a correction"),
      (restoring_over([2, 3, 4], wrong_since: 1), "Revision 4 isn't a correction"),
    ]

    for (call, refusal) in refusals {
      expect head.send(call) fails e and e.message.contains(refusal)
    }

    for teacher in [copy ruth, signed_in("dev"), signed_in("moira")] {
      expect teacher.send(restoring_over([2, 3])) fails e and e.kind is :forbidden
    }

    expect reassessment_counts(ruth, 2) == [0, 0, 0] and counts() == [3, 2, 0]
    expect logbook_sizes(ruth) == [7, 5, 5, 3, 2, 1]
  })
}

test "a restore withdraws only the corrections that it names, and logs each for each class" {
  play(() => {
    (head, ruth) = sample.loaded()
    undo_kerf_catch_ups()
    is_both_named = each(false, true)
    head.send(restoring_over(if is_both_named { [2, 3] } else { [3] }))
    expect (reassessment_counts(ruth, 2), logbook_sizes(ruth))
      == if is_both_named {
        ([0, 1, 1, 0], [10, 8, 5, 4, 2, 1])
      } else {
        ([0, 0, 1, 0], [9, 7, 5, 4, 2, 1])
      }
  })
}

test "a restore and its withdrawals are saved together and once, through a crash or a disk fault" {
  set_time_limit(120s)
  play(() => {
    (head, ruth) = sample.loaded()
    (same_call, call) = (head.with_header("idempotency-key", "k1"), restoring_over([2, 3]))
    neither: (List<Int>, List<Int>) = ([0, 0, 0], [7, 5, 5, 3, 2, 1])
    both: (List<Int>, List<Int>) = ([0, 1, 1, 0], [8, 6, 5, 4, 2, 1])
    _ = simulate(() => same_call.post_call(call))
    expect [neither, copy both].has((reassessment_counts(ruth, 2), logbook_sizes(ruth)))
    same_call.send(call)
    expect (reassessment_counts(ruth, 2), logbook_sizes(ruth)) == both
  })
}

const box = "Withdraw these corrections too"
const jig_note = "The new jig allows for the cut."

// Returns a tab in which the form is filled in to restore that revision as an improvement.
fn restoring_tab(teacher: TestClient, lesson: Int, source: Int) -> BrowserTab {
  tab = teacher.open_tab("/lessons/{lesson}/history")
  tab.click("Restore revision {source}")
  tab.type("What changed, and why", jig_note)
  tab.click("Improvement")
  tab
}

// The numbers of the corrections that the form warns of.
fn warnings_in(tab: BrowserTab) -> List<Int> {
  tab.texts(css("dialog .alert.warning")).map(it => it.cut(':').0.cut_last(' ').1?.to_int() else 0)
}

fn let_off_in(tab: BrowserTab) -> Text { tab.texts(css(".let-off")).join(" ") }

test "a ticked restore withdraws the correction, in the restorer's name and with their note"
    with test_tabs {
  set_time_limit(120s)
  is_restarted = each(false, true)
  play(() => {
    (_, ruth) = sample.loaded()
    tab = restoring_tab(signed_in("dev"), 3, 1)
    expect not tab.is_checked(box) and let_off_in(tab) == ""
    tab.click(box)
    expect let_off_in(tab) == "7B will be let off."
    tab.click("Restore")
    expect tab.count(css("dialog")) == 0
    if is_restarted { restart() }

    history = ruth.send(Server.lessons.get(3)).revisions
    expect history.size == 3 and history[2].plan == history[0].plan
    expect order(ruth) == ["5.2", "2.3", "2.2"] and counts() == [3, 1, 0]
    expect assessments_in(tab, 3) == [
      "Dev Patel issued this as a correction (wrong since rev 1).",
      "Dev Patel changed it from a correction (wrong since rev 1) to an improvement.",
      jig_note,
    ]

    expect logbook_sizes(ruth) == [7, 6, 5, 3, 2, 1]
    expect newest_line(tab, "7B")
      == "Let the class off the correction in lesson 3, rev 2 Dev Patel, Mar 1, 2027"
  })
}

test "an unticked restore withdraws nothing, and a form with no warning has no box" with test_tabs {
  play(() => {
    (_, ruth) = sample.loaded()
    tab = restoring_tab(signed_in("dev"), 3, 1)
    tab.click(box)
    tab.click(box)
    expect let_off_in(tab) == ""
    tab.click("Restore")
    expect reassessment_counts(ruth, 3) == [0, 0, 0]
    expect summary(ruth).has("3.2: 7A 7B!") and counts() == [3, 2, 0]
    expect not restoring_tab(ruth, 4, 1).is_visible(box)
  })
}

test "the box starts unticked, even if it was ticked when the form was last left" with test_tabs {
  play(() => {
    (head, _) = sample.loaded()
    tab = restoring_tab(head, 2, 2)
    tab.click(box)
    if each(false, true) { tab.reload() } else { tab.click("Cancel") }
    tab.click("Restore revision {each(1, 2)}")
    wait(5s)
    expect not tab.is_checked(box)
  })
}

test "a ticked restore can itself be a correction, which reaches the catch-ups that stay"
    with test_tabs {
  play(() => {
    (_, ruth) = sample.loaded()
    tab = restoring_tab(signed_in("dev"), 3, 1)
    tab.click(box)
    tab.click("Correction")
    tab.click("Wrong since revision 2")
    tab.click("Restore")
    expect summary(ruth).filter(it => it.starts_with("3.")) == ["3.3: 7A! 7C! 8A!"]
    expect counts() == [5, 1, 1]
  })
}

test "a restore that's a correction doesn't begin by calling its own wording wrong" with test_tabs {
  set_time_limit(120s)
  play(() => {
    (_, ruth) = sample.loaded()
    tab = restoring_tab(signed_in("dev"), 3, 1)
    tab.click(box)
    tab.click("Correction")
    expect tab.is_checked("Wrong since revision 2") and let_off_in(tab) == "7B will be let off."
    expect tab.has_text(css("dialog"), "So far, that's 7A, 7C, and 8A.")
    tab.click("Restore")
    expect summary(ruth).filter(it => it.starts_with("3.")) == ["3.3: 7A! 7C! 8A!"]
    expect counts() == [5, 1, 1]
    expect bars_in(tab, 3, since: 1).is_empty() and bars_in(tab, 3, since: 2) == ["3.3 red 3"]

    ruths = restoring_tab(ruth, 2, 2)
    ruths.click("Correction")
    expect ruths.is_checked("Wrong since revision 3")
    expect ruths.has_text(css("dialog"), "So far, that's 7C and 8B.")
    ruths.visit("/lessons/2/revise")
    ruths.click("Correction")
    expect ruths.is_checked("Wrong since revision 1")
  })
}

test "whichever revision is restored, its classes owe nothing for it unless that's chosen"
    with test_tabs {
  set_time_limit(120s)
  (source, is_widened) = (each(1, 2, 3), each(false, true))
  play(() => {
    (ann, bo) = department()
    for number in 1..=4 {
      if number > 1 { rewrite(bo, ["Way {number}."]) }
      teach(ann, ann.send(Server.classes.add("Had {number}")), number)
    }

    // Another revision's form leaves nothing behind.
    tab = restoring_tab(ann, 1, source % 3 + 1)
    tab.click("Cancel")
    tab.click("Restore revision {source}")
    tab.type("What changed, and why", jig_note)
    tab.click("Correction")
    if is_widened { tab.click("Wrong since revision {source}") }
    tab.click("Restore")

    owing = [1, 2, 3, 4].filter(it => it > source or (is_widened and it == source))
    expect summary(ann) == ["1.5:{owing.map(it => " Had {it}!").join("")}"]
  })
}

test "the head withdraws two corrections with one restore" with test_tabs {
  set_time_limit(120s)
  play(() => {
    (head, ruth) = sample.loaded()
    tab = restoring_tab(head, 2, 1)
    tab.click(box)
    expect warnings_in(tab) == [2, 3] and let_off_in(tab) == "7A, 7B, and 8A will be let off."
    tab.set_network(each(:ok, :lost_reply(1)))
    tab.click("Restore")
    wait(45s)
    expect tab.count(css("dialog")) == 0 and reassessment_counts(ruth, 2) == [0, 1, 1, 0]
    expect logbook_sizes(ruth) == [8, 6, 5, 4, 2, 1] and counts() == [1, 1, 0]
    expect order(ruth) == ["5.2", "3.2"] and tabs_in(tab) == tabs_of(2, 0, 0)
  })
}

test "a ticked restore lets off an archived class, and leaves a correction that it doesn't undo"
    with test_tabs {
  play(() => {
    (_, ruth) = sample.loaded()
    ruth.send(Server.classes.set_archived("8A", true))
    tab = restoring_tab(ruth, 2, 2)
    tab.click(box)
    expect warnings_in(tab) == [3]
      and let_off_in(tab) == "7A, 7B, and 8A (archived) will be let off."
    tab.click("Restore")
    expect order(ruth) == ["5.2", "3.2", "2.2"] and reassessment_counts(ruth, 2) == [0, 0, 1, 0]
    expect logbook_sizes(ruth)[3] == 5 and counts() == [1, 1, 0]
  })
}

test "the form names each class once and in order, and follows them as they catch up"
    with test_tabs {
  set_time_limit(120s)
  play(() => {
    (head, ruth) = sample.loaded()
    dev = signed_in("dev")
    tab = restoring_tab(head, 2, 1)
    tab.click(box)
    undo_kerf_catch_ups()
    ruth.send(Server.corrections.go_over("7A", 2, 3))
    _ = ruth.send(Server.classes.rename("8A", calls.Edit.of("8A", "7B")))
    wait(5s)
    expect let_off_in(tab) == "7A, 7B, and 7B will be let off."
    ruth.send(Server.corrections.go_over("7A", 2, 2))
    ruth.send(Server.corrections.go_over("8A", 2, 3))
    for number in [2, 3] { dev.send(Server.corrections.go_over("7B", 2, number)) }
    wait(5s)
    expect let_off_in(tab) == "No class will be let off."
    tab.click("Restore")
    expect reassessment_counts(ruth, 2) == [0, 1, 1, 0]
  })
}

test "the box is disabled unless the teacher may withdraw every correction, and says who may"
    with test_tabs {
  play(() => {
    (_, ruth) = sample.loaded()
    tab = restoring_tab(ruth, 2, 1)
    expect warnings_in(tab) == [2, 3] and tab.is_disabled(box)
    expect tab.texts(css("dialog div.choices small"))
      == ["Only Moira Lindsay or the head of department can withdraw revision 2's flag."]
    tab.click("Restore")
    expect reassessment_counts(ruth, 2) == [0, 0, 0, 0] and counts() == [3, 2, 0]
  })
}

// Presses Restore, and has `change` get in first. Unless the press is already on its way, the page
// has drawn the change by then.
fn press_after(tab: BrowserTab, is_on_its_way: Bool, change: fn()) {
  // The page treats a change differently once it's ten minutes old.
  delay = if is_on_its_way { 10s } else { each(10s, 11m) }
  if is_on_its_way {
    tab.set_network(:late_request(2s))
    tab.click("Restore")
  }

  change()
  wait(delay)
  tab.set_network(:ok)
  if not is_on_its_way { tab.click("Restore") }
}

fn is_refused_with_note_kept(tab: BrowserTab) -> Bool {
  tab.count(css("dialog .form-error")) == 1
    and tab.value("What changed, and why") == jig_note
    and tab.is_checked("Improvement")
}

test "a ticked restore that an edit overtakes is refused once, and withdraws nothing until then"
    with test_tabs {
  set_time_limit(120s)
  is_on_its_way = each(false, true)
  play(() => {
    (_, ruth) = sample.loaded()
    (dev, tab) = (signed_in("dev"), restoring_tab(signed_in("moira"), 5, 1))
    tab.click(box)
    expect tab.count(css(".overtaken")) == 0
    press_after(tab, is_on_its_way, () => rewrite(dev, ["Pare."], lesson: 5))
    expect is_refused_with_note_kept(tab) and tab.is_checked(box) and summary(ruth)[0] == "5.2: 7A!"
    expect tab.texts(css(".overtaken :is(.author, .note)")) == ["Dev Patel", "Now: Pare."]
    tab.click("Restore")
    expect reassessment_counts(ruth, 5) == [0, 1, 0, 0] and counts() == [2, 2, 0]
    expect logbook_sizes(ruth)[0] == 8
  })
}

test "a correction that's flagged while the form is open stops a restore once, but only if ticked"
    with test_tabs {
  set_time_limit(120s)
  (is_ticked, is_on_its_way) = (each(true, false), each(false, true))
  play(() => {
    (head, ruth) = sample.loaded()
    moira = signed_in("moira")
    send(moira, 2, 2, none)
    tab = restoring_tab(head, 2, 1)
    expect warnings_in(tab) == [3]
    if is_ticked { tab.click(box) }
    press_after(tab, is_on_its_way, () => send(moira, 2, 2, 1, seen: 1, reason: "They were short."))
    if not is_ticked {
      expect tab.count(css("dialog")) == 0 and reassessment_counts(ruth, 2) == [0, 2, 0, 0]
      return
    }

    expect is_refused_with_note_kept(tab) and tab.is_checked(box) and warnings_in(tab) == [2, 3]
    expect tab.texts(css(".overtaken p")) == ["Revision 2 was reassessed", "They were short."]
    expect reassessment_counts(ruth, 2) == [0, 2, 0] and counts() == [3, 2, 0]
    tab.click("Restore")
    expect reassessment_counts(ruth, 2) == [0, 3, 1, 0] and order(ruth) == ["5.2", "3.2"]
  })
}

test "a ticked restore is refused just once, whichever of the lesson's revisions have changed"
    with test_tabs {
  set_time_limit(120s)
  (is_revised_too, is_on_its_way) = (each(false, true), each(false, true))
  play(() => {
    (head, ruth) = sample.loaded()
    tab = restoring_tab(ruth, 2, 2)
    tab.click(box)

    // The form doesn't warn of revision 2, which also ends as it began.
    press_after(tab, is_on_its_way, () => {
      send(head, 2, 2, none, reason: "No.")
      send(head, 2, 2, 1, seen: 1, reason: "Yes.")
      if is_revised_too { rewrite(head, ["Gauge."], lesson: 2) }
    })

    expect is_refused_with_note_kept(tab)
      and tab.texts(css(".overtaken .reason")) == ["No.", "Yes."]
    expect reassessment_counts(ruth, 2)[2] == 0
    tab.click("Restore")
    expect tab.count(css("dialog")) == 0 and reassessment_counts(ruth, 2)[..4] == [0, 2, 1, 0]
  })
}

test "a reassessment from before the tick stops the restore too, but another lesson's doesn't"
    with test_tabs {
  is_same_lesson = each(true, false)
  play(() => {
    (head, ruth) = sample.loaded()
    tab = restoring_tab(ruth, 2, 2)
    send(head, if is_same_lesson { 2 } else { 3 }, 2, none)
    wait(5s)
    expect tab.count(css(".overtaken")) == 0
    tab.click(box)
    tab.click("Restore")
    expect reassessment_counts(ruth, 2) == if is_same_lesson { [0, 1, 0] } else { [0, 0, 1, 0] }
  })
}

test "if a colleague withdraws it first, the box goes, and the restore is refused once"
    with test_tabs {
  set_time_limit(120s)
  is_on_its_way = each(false, true)
  play(() => {
    (head, ruth) = sample.loaded()
    tab = restoring_tab(signed_in("dev"), 3, 1)
    tab.click(box)
    press_after(tab, is_on_its_way, () => send(head, 3, 2, none, reason: "It was fine."))
    expect is_refused_with_note_kept(tab) and not tab.is_visible(box)
    expect tab.texts(css(".overtaken .reason")) == ["It was fine."]
    tab.click("Restore")
    expect reassessment_counts(ruth, 3) == [0, 1, 0] and logbook_sizes(ruth)[1] == 6
  })
}

test "a tick doesn't withdraw a colleague's correction that came after it, and can be taken off"
    with test_tabs {
  set_time_limit(120s)
  is_on_its_way = each(false, true)
  play(() => {
    (_, ruth) = sample.loaded()
    tab = restoring_tab(signed_in("dev"), 3, 1)
    tab.click(box)
    press_after(tab, is_on_its_way, () => rewrite(ruth, ["Saw."], :correction, lesson: 3))
    expect is_refused_with_note_kept(tab) and tab.is_checked(box) and warnings_in(tab) == [2, 3]
    tab.click("Restore")
    expect tab.has_text(css("dialog .form-error"), "can withdraw the correction in revision 3")
    expect reassessment_counts(ruth, 3) == [0, 0, 0]
    tab.click(box)
    expect tab.is_disabled(box)
    tab.click("Restore")
    expect reassessment_counts(ruth, 3) == [0, 0, 0, 0]
  })
}

test "an edit that has stopped a restore doesn't stop it again if the box is then changed"
    with test_tabs {
  set_time_limit(120s)
  was_ticked = each(false, true)
  play(() => {
    (_, ruth) = sample.loaded()
    tab = restoring_tab(signed_in("dev"), 3, 1)
    if was_ticked { tab.click(box) }
    press_after(tab, false, () => rewrite(ruth, ["Saw."], lesson: 3))
    expect is_refused_with_note_kept(tab)
    tab.click(box)
    tab.click("Restore")
    expect reassessment_counts(ruth, 3) == [0, if was_ticked { 0 } else { 1 }, 0, 0]
  })
}

test "each further change stops a ticked restore once more" with test_tabs {
  set_time_limit(5m)
  play(() => {
    (head, ruth) = sample.loaded()
    tab = restoring_tab(head, 2, 2)
    tab.click(box)
    for turn in 0..3 {
      press_after(tab, false, () => {
        if turn == 1 { send(head, 2, 2, none) } else { rewrite(ruth, ["Way {turn}."], lesson: 2) }
      })

      expect is_refused_with_note_kept(tab) and reassessment_counts(ruth, 2)[2] == 0
    }

    tab.click("Restore")
    expect reassessment_counts(ruth, 2) == [0, 1, 1, 0, 0, 0]
  })
}

// The sample, as it was saved by the last build that had no "wrong since".
const old_start: [u8] = embed "old_register/state.0"
const old_journal: [u8] = embed "old_register/state.1"
const old_end: [u8] = embed "old_register/state.end"

// Runs a scene on a sample that an earlier build saved, once its teachers can sign in.
fn play_saved(first: [u8], journal: [u8], last: [u8], scene: fn()) {
  files: [(Str, [u8])] = [
    ("data/state.0", first),
    ("data/state.1", journal),
    ("data/state.end", last),
  ]
  play_on(files, () => {
    // Scenes use quick hashes, which the saved ones don't match.
    for name in ["ruth", "dev", "moira"] {
      since = checkpoint()
      anonymous().send(Server.reset.send_link("{name}@example.com"))
      _ = anonymous().send(Server.reset.set_password(mailed_code(name, since), "a-password"))
    }

    scene()
  })
}

test "a register from before reassessing opens as it was, and can be reassessed" with test_tabs {
  set_time_limit(120s)
  play_saved(old_start, old_journal, old_end, () => {
    ruth = signed_in("ruth")
    expect counts() == [3, 2, 0] and tabs_in(ruth.open_tab("/corrections")) == tabs_of(3, 0, 1)
    expect logbook_sizes(ruth) == [7, 5, 5, 3, 2, 1]
    expect ruth.send(Server.corrections.list()).map(it => it.revision.wrong_since else 0)
      == [1, 1, 1, 1]
    undo_kerf_catch_ups()
    send(ruth, 2, 3, 2)
    restart()
    expect counts() == [3, 2, 0] and summary(ruth).has("2.3: 7C 8A!")
  })
}

// The sample with Dev's correction of 3 mm to 5 mm, wrong since revision 2, as it was saved by the
// last build that looked only at pins. That build counted 4, 3 and 1.
const corrected_start: [u8] = embed "corrected_register/state.0"
const corrected_journal: [u8] = embed "corrected_register/state.1"
const corrected_end: [u8] = embed "corrected_register/state.end"

test "a correction that was saved before catch-ups counted reaches their classes too" {
  play_saved(corrected_start, corrected_journal, corrected_end, () => {
    ruth = signed_in("ruth")
    expect summary(ruth)[0] == "2.4: 7A! 7B! 7C! 8A! 8B!" and counts() == [5, 4, 1]
    expect logbook_sizes(ruth) == [7, 5, 5, 3, 2, 1]
  })
}
