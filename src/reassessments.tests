import test_tabs { BrowserTab, css }
import server/scenarios { TestClient, wait }
import ../share/history { Assessment }
import ./account { signed_in }
import ./classes { logbook_sizes, mark_shown, newest_line, tabs_in, tabs_of }
import ./corrections { counts, order, summary, widening_the_waste }
import ./main { play, restart }
import ./marks { teach }
import ./restoring { restore_revision, restoring_over }
import ./revisions { as_sent, department, rewrite, type_edit, working_copy }
import ./sample

with scenarios

// Flags a revision, or withdraws its flag if `wrong_since` is none, from a form that showed `seen`
// reassessments.
pub fn reassess_revision(
  teacher: TestClient,
  lesson: Int,
  number: Int,
  wrong_since: Assessment,
  seen: Int = 0,
  reason: Note = "Second thoughts.",
) {
  (kind, since) = as_sent(wrong_since)
  teacher.send(Server.reassessments.reassess(lesson, number, Seen.of(seen), reason, kind, since))
}

// Leaves 7A and 7B knowing only revision 1 of lesson 2, so that narrowing revision 3 lets them off.
pub fn undo_kerf_catch_ups() {
  signed_in("ruth").send(Server.corrections.take_back("7A", 2, 2))
  signed_in("dev").send(Server.corrections.take_back("7B", 2, 2))
}

test "a reassessment has to change a revision after the first, to something that's possible" {
  play(() => {
    (head, _) = sample.loaded()
    refusals: List<(Int, Int, Int?, Text)> = [
      (4, 2, none, "nothing to save"),
      (2, 3, 1, "nothing to save"),
      (4, 1, 1, "A first revision"),
      (4, 1, none, "A first revision"),
      (4, 2, 0, "an earlier revision"),
      (4, 2, 2, "an earlier revision"),
      (4, 3, 1, "no revision 3"),
      (9, 2, 1, "no lesson 9"),
    ]

    for (lesson, number, since, refusal) in refusals {
      expect reassess_revision(head, lesson, number, since) fails e and e.message.contains(refusal)
    }

    expect counts() == [3, 2, 0]
  })
}

test "only its author or the head can narrow a correction, but anyone can widen it again" {
  play(() => {
    (head, ruth) = sample.loaded()
    (dev, moira) = (signed_in("dev"), signed_in("moira"))
    undo_kerf_catch_ups()
    since: Int? = each(some(2), none)
    for other in [copy dev, moira] {
      expect reassess_revision(other, 2, 3, since) fails e and e.kind is :forbidden
    }

    reassess_revision(if each(true, false) { head } else { copy ruth }, 2, 3, since)
    expect counts() == if since is none { [2, 2, 0] } else { [3, 2, 0] }
    expect reassess_revision(dev, 2, 3, 1) fails e and e.message == outdated
    reassess_revision(dev, 2, 3, 1, seen: 1)
    expect counts() == [4, 3, 0] and summary(ruth).has("2.3: 7A! 7B! 7C 8A!")
  })
}

test "corrections are ordered by when each last became one" {
  play(() => {
    (head, _) = sample.loaded()
    reassess_revision(head, 4, 2, 1)
    wait(1m)
    rewrite(head, ["Sweep."], :correction)
    wait(1m)
    reassess_revision(head, 2, 3, 2)
    expect order(head) == ["1.2", "4.2", "5.2", "2.3", "3.2", "2.2"]
    reassess_revision(head, 4, 2, none, seen: 1)
    expect order(head) == ["1.2", "5.2", "2.3", "3.2", "2.2"]
    reassess_revision(head, 4, 2, 1, seen: 2)
    expect order(head) == ["4.2", "1.2", "5.2", "2.3", "3.2", "2.2"]
  })
}

// ## Through the page

// Reads how a lesson's revisions were issued and reassessed, if they have been.
pub fn assessments_in(tab: BrowserTab, lesson: Int) -> List<Text> {
  tab.visit("/lessons/{lesson}/history")
  tab.texts(css(".assessments :is(li:first-child, span, p)"))
}

test "a withdrawn flag lets off an archived class and hides a catch-up, until it's flagged again"
    with test_tabs {
  set_time_limit(120s)
  is_restarted = each(false, true)
  play(() => {
    (head, ruth) = sample.loaded()
    tab = ruth.open_tab("/corrections")
    head.send(Server.classes.set_archived("7B", true))
    expect tabs_in(tab) == tabs_of(2, 1, 1)

    reassess_revision(signed_in("dev"), 3, 2, none, reason: "It only read badly.")
    if is_restarted { restart() }
    expect tabs_in(tab) == tabs_of(2, 0, 1) and logbook_sizes(ruth)[..2] == [7, 7]
    expect newest_line(tab, "7B")
      == "Let the class off the correction in lesson 3, rev 2 Dev Patel, Mar 1, 2027"
    expect mark_shown(tab, "7A", 3) == "Rev 1 Jan 28" and mark_shown(tab, "7B", 3) == "Rev 1 Feb 1"
    expect assessments_in(tab, 3) == [
      "Dev Patel issued this as a correction (wrong since rev 1).",
      "Dev Patel changed it from a correction (wrong since rev 1) to an improvement.",
      "It only read badly.",
    ]

    expect tab.texts(css(".entry .rev")) == ["Rev 2", "Rev 1"] and tab.count(css(".affected")) == 0

    reassess_revision(signed_in("moira"), 3, 2, 1, seen: 1)
    if is_restarted { restart() }
    expect summary(ruth)[0] == "3.2: 7A 7B!" and tabs_in(tab) == tabs_of(2, 1, 1)
    expect mark_shown(tab, "7A", 3) == "Rev 1 Jan 28 Caught up"
    expect logbook_sizes(ruth)[..2] == [7, 7] and assessments_in(tab, 3).size == 5
  })
}

test "wherever a teacher is asked to go over one that was flagged later, she sees who did and why"
    with test_tabs {
  set_time_limit(120s)
  play(() => {
    (_, ruth) = sample.loaded()
    reassess_revision(
      signed_in("moira"),
      4,
      2,
      1,
      reason: "Without wax the plane sticks and jumps.",
    )
    tab = ruth.open_tab(each("/", "/classes/7A", "/corrections"))
    flagged = "Flagged as a correction by Moira Lindsay, Mar 1, 2027: Without wax the plane sticks and jumps."
    expect tab.texts(css(".flagged")) == [flagged]
    expect tab.texts(css(".note:has(+ .flagged)"))
      == ["A rub of wax on the sole makes the plane much easier for the smaller pupils."]
    tab.click("Go over lesson 4 revision 2 with 7A")
    expect tab.texts(css("dialog .flagged")) == [flagged]
    expect tab.has_text(css("dialog .note"), "A rub of wax")
      and tab.has_text(css("dialog .changes"), "Candle stub")
    tab.click("We've gone over it")
    expect summary(ruth)[0] == "4.2: 7A"
  })
}

const wax_reason = "Without wax the plane sticks and jumps."

// Returns a tab in which the form is open for that revision, with a reason typed.
fn reassessing_tab(teacher: TestClient, lesson: Int, number: Int, reason: Str) -> BrowserTab {
  tab = teacher.open_tab("/lessons/{lesson}/history")
  tab.click("Reassess revision {number}")
  tab.type("Reason", reason)
  tab
}

fn forecast_in(tab: BrowserTab) -> Text { tab.texts(css(".forecast p")).join(" ") }

test "a colleague flags an improvement, which makes no revision and outdates no edit"
    with test_tabs {
  set_time_limit(120s)
  play(() => {
    (_, ruth) = sample.loaded()
    devs = signed_in("dev").open_tab("/lessons/4/revise")
    type_edit(devs, "Gauge 66 mm.")

    tab = reassessing_tab(signed_in("moira"), 4, 2, wax_reason)
    expect not tab.is_visible("Reassess revision 1")
    expect forecast_in(tab) == "7A will begin to owe it. No class will be let off."
    tab.set_network(each(:ok, :lost_reply(1)))
    tab.click("Reassess")
    wait(45s)
    expect tab.count(css("dialog")) == 0 and summary(ruth)[0] == "4.2: 7A!"
    expect counts() == [4, 2, 0] and tabs_in(tab) == tabs_of(4, 0, 1)
    expect tab.has_text(css(".entry:first-child .flagged"), wax_reason)
    expect tab.has_text(css(".entry:first-child .changes"), "Candle stub")

    tab.visit("/lessons/4")
    expect tab.texts(css(".bar.red")) == ["2"]
    expect assessments_in(tab, 4) == [
      "Ruth Okafor issued this as an improvement.",
      "Moira Lindsay changed it from an improvement to a correction (wrong since rev 1).",
      wax_reason,
    ]

    expect tab.texts(css(".entry .rev")) == ["Rev 2 · Correction", "Rev 1"]
    devs.click("Issue revision")
    expect working_copy(ruth, 4).revision == 3
  })
}

test "the form refuses a reason that's blank or too long, and a choice that changes nothing"
    with test_tabs {
  play(() => {
    (_, ruth) = sample.loaded()
    tab = reassessing_tab(ruth, 4, 2, "")
    for reason in ["", " ", "x".repeat(501)] {
      tab.type("Reason", reason)
      tab.click("Reassess")
      expect tab.count(css(".field-error")) == 1
    }

    tab.type("Reason", "x".repeat(500))
    tab.click("Improvement")
    tab.click("Reassess")
    expect tab.has_text(css(".form-error"), "nothing to save") and counts() == [3, 2, 0]
    tab.click("Correction")
    tab.click("Reassess")
    expect counts() == [4, 2, 0]
  })
}

test "its author narrows a correction, having been told who's let off, and a colleague widens it"
    with test_tabs {
  set_time_limit(120s)
  play(() => {
    (head, ruth) = sample.loaded()
    devs = reassessing_tab(signed_in("dev"), 2, 3, "No need.")
    expect devs.is_disabled("Improvement") and devs.is_disabled("Wrong since revision 2")
    expect devs.has_text(css("dialog .alert"), "Only Ruth Okafor or the head")
    devs.click("Cancel")
    expect not reassessing_tab(head, 2, 3, "").is_disabled("Improvement")

    undo_kerf_catch_ups()
    sizes = logbook_sizes(ruth)
    tab = reassessing_tab(ruth, 2, 3, "The first wording did no harm.")
    expect not tab.is_visible("Wrong since revision 3")
    tab.click("Improvement")
    expect forecast_in(tab) == "No class will begin to owe it. 7A, 7B, and 8A will be let off."
    tab.click("Correction")
    tab.click("Wrong since revision 2")
    expect forecast_in(tab) == "No class will begin to owe it. 7A and 7B will be let off."
    tab.click("Reassess")
    expect summary(ruth).has("2.3: 7C 8A!") and counts() == [3, 2, 0]
    expect logbook_sizes(ruth) == [9, 7] + sizes[2..]
    for id in ["7A", "7B"] {
      expect newest_line(tab, id)
        == "Let the class off the correction in lesson 2, rev 3 Ruth Okafor, Mar 1, 2027"
    }

    wait(5s)
    devs.click("Reassess revision 3")
    expect devs.is_checked("Wrong since revision 2") and devs.value("Reason") == ""
    devs.click("Wrong since revision 1")
    expect forecast_in(devs) == "7A and 7B will begin to owe it. No class will be let off."
    devs.type("Reason", "Their boxes rock too.")
    devs.click("Reassess")
    expect counts() == [4, 3, 0]
    expect assessments_in(tab, 2)[1..] == [
      "Ruth Okafor changed it from a correction (wrong since rev 1) to a correction (wrong since rev 2).",
      "The first wording did no harm.",
      "Dev Patel changed it from a correction (wrong since rev 2) to a correction (wrong since rev 1).",
      "Their boxes rock too.",
    ]
  })
}

test "a form that colleagues outdate is refused once, with its reason kept and their entries shown"
    with test_tabs {
  set_time_limit(120s)
  play(() => {
    (head, ruth) = sample.loaded()
    (moira, tab) = (signed_in("moira"), reassessing_tab(ruth, 4, 2, "It does stick."))
    is_on_its_way = each(false, true)
    if is_on_its_way {
      tab.set_network(:late_request(2s))
      tab.click("Reassess")
    }

    reassess_revision(moira, 4, 2, 1, reason: "It jumps.")
    reassess_revision(head, 4, 2, none, seen: 1, reason: "It doesn't.")
    expect logbook_sizes(ruth)[0] == 8
    wait(10s)
    tab.set_network(:ok)
    if not is_on_its_way { tab.click("Reassess") }

    expect counts() == [3, 2, 0] and tab.count(css(".form-error")) == 1
    expect tab.value("Reason") == "It does stick."
    expect tab.texts(css(".outdated strong")) == ["Moira Lindsay", "Head of department"]
    expect tab.texts(css(".outdated .reason")) == ["It jumps.", "It doesn't."]
    tab.click("Reassess")
    expect counts() == [4, 2, 0] and assessments_in(tab, 4).last() == "It does stick."
  })
}

test "a new revision, or a reassessment of another, doesn't outdate the form" with test_tabs {
  play(() => {
    (head, ruth) = sample.loaded()
    tab = reassessing_tab(ruth, 4, 2, "It does stick.")
    rewrite(signed_in("dev"), ["Plane."], lesson: 4)
    if each(false, true) { reassess_revision(head, 4, 3, 2) }
    wait(5s)
    tab.click("Reassess")
    expect summary(ruth)[0] == "4.2: 7A!"
  })
}

// ## Catch-ups, and classes that are let off

test "going over a correction that the class has just been let off is refused, with the reason"
    with test_tabs {
  set_time_limit(5m)
  address = each("/", "/classes/7B", "/corrections", "/lessons/2/history")
  (since, is_on_its_way) = each<(Int?, Bool)>((some(2), false), (none, false), (some(2), true))
  play(() => {
    (_, ruth) = sample.loaded()
    dev = signed_in("dev")
    undo_kerf_catch_ups()

    // So that nothing else is left on his list.
    reassess_revision(signed_in("moira"), 2, 2, none)
    dev.send(Server.corrections.go_over("7B", 3, 2))
    tab = dev.open_tab(address)
    tab.click("Go over lesson 2 revision 3 with 7B")
    if is_on_its_way {
      tab.set_network(:late_request(2s))
      tab.click("We've gone over it")
    }

    reassess_revision(ruth, 2, 3, since, reason: "It did no harm.")
    wait(10s)
    tab.set_network(:ok)
    if not is_on_its_way { tab.click("We've gone over it") }

    expect tab.has_text(css("dialog .form-error"), "Ruth Okafor has reassessed it: It did no harm.")
    tab.click("Not yet")
    expect not tab.is_visible("Go over lesson 2 revision 3 with 7B")
    reassess_revision(dev, 2, 3, 1, seen: 1)
    expect summary(ruth).has("2.3: 7A! 7B! 7C 8A!")
  })
}

test "the refusal gives the reassessment that let that class off, and not a later one" {
  play(() => {
    (head, ruth) = sample.loaded()
    undo_kerf_catch_ups()
    reassess_revision(ruth, 2, 3, 2, reason: "Only since the kerf.")
    reassess_revision(head, 2, 3, none, seen: 1, reason: "Not at all.")
    for (id, reason) in [("7A", "Only since the kerf."), ("8A", "Not at all.")] {
      expect ruth.send(Server.corrections.go_over(id, 2, 3)) fails e and e.message.ends_with(reason)
    }
  })
}

test "if a correction rested on a catch-up, the refusal says which of them ended it"
    with test_tabs {
  set_time_limit(120s)
  play(() => {
    (_, ruth) = sample.loaded()
    reassess_revision(ruth, 2, 3, 2, reason: "Only since the kerf.")
    dev = signed_in("dev")
    tab = dev.open_tab("/corrections")
    tab.click("Go over lesson 2 revision 3 with 7B")
    is_withdrawn = each(false, true)
    dev.send(Server.corrections.take_back("7B", 2, 2))
    if is_withdrawn {
      dev.send(Server.corrections.go_over("7B", 2, 2))
      reassess_revision(ruth, 2, 3, none, seen: 1, reason: "Not at all.")
    }

    wait(5s)
    tab.click("We've gone over it")
    expect tab.has_text(
      css("dialog .form-error"),
      if is_withdrawn {
        "Ruth Okafor has reassessed it: Not at all."
      } else {
        "Dev Patel has taken back its catch-up on revision 2."
      },
    )
  })
}

test "a catch-up still counts once its own correction has been withdrawn" with test_tabs {
  set_time_limit(120s)
  is_restarted = each(false, true)
  play(() => {
    (_, ruth) = sample.loaded()
    restore_revision(ruth, 3, 1, wrong_since: 2)
    expect summary(ruth)[0] == "3.3: 7A! 7C! 8A!" and counts() == [5, 2, 1]

    tab = reassessing_tab(signed_in("dev"), 3, 2, "It was no better.")
    tab.click("Improvement")
    expect forecast_in(tab) == "No class will begin to owe it. 7B will be let off."
    tab.click("Reassess")
    if is_restarted { restart() }
    expect summary(ruth)[0] == "3.3: 7A! 7C! 8A!" and counts() == [5, 1, 1]
    expect logbook_sizes(ruth) == [7, 6, 5, 3, 2, 1]

    signed_in("moira").send(Server.corrections.go_over("7C", 3, 3))
    ruth.send(Server.corrections.go_over("8A", 3, 3))
    if is_restarted { restart() }
    expect summary(ruth)[0] == "3.3: 7A! 7C 8A" and tabs_in(tab) == tabs_of(3, 0, 1)
    expect tab.texts(css(".entry .numeral")) == ["3", "5", "2"]
    expect mark_shown(tab, "7A", 3) == "Rev 1 Jan 28 1 to go over"
  })
}

test "narrowing a correction doesn't let off a class that went over what it still covers"
    with test_tabs {
  set_time_limit(120s)
  play(() => {
    (_, ruth) = sample.loaded()
    is_undone = each(false, true)
    if is_undone {
      signed_in("dev").send(Server.corrections.take_back("7B", 2, 2))
    }

    tab = reassessing_tab(ruth, 2, 3, "The first wording did no harm.")
    tab.click("Wrong since revision 2")
    expect forecast_in(tab)
      == "No class will begin to owe it. {if is_undone { "7B" } else { "No class" }} will be let off."
    tab.click("Reassess")
    expect tab.count(css("dialog")) == 0 and counts() == [3, 2, 0]
    expect logbook_sizes(ruth) == [7, if is_undone { 7 } else { 5 }, 5, 3, 2, 1]
    if is_undone {
      expect newest_line(tab, "7B")
        == "Let the class off the correction in lesson 2, rev 3 Ruth Okafor, Mar 1, 2027"
    }
  })
}

test "undoing a catch-up ends what rested on it, and a withdrawal lets off those that remain"
    with test_tabs {
  set_time_limit(120s)
  play(() => {
    (_, ruth) = sample.loaded()
    widening_the_waste(2).click("Issue revision")
    ruth.send(Server.corrections.go_over("7A", 2, 4))
    expect counts()[0] == 4
    ruth.send(Server.corrections.take_back("7A", 2, 2))
    expect summary(ruth)[0] == "2.4: 7B! 7C! 8A! 8B!" and counts()[0] == 5
    ruth.send(Server.corrections.go_over("7A", 2, 2))
    expect summary(ruth)[0] == "2.4: 7A 7B! 7C! 8A! 8B!"
    expect logbook_sizes(ruth) == [10, 5, 5, 3, 2, 1]
    reassess_revision(signed_in("dev"), 2, 4, none)
    expect logbook_sizes(ruth) == [10, 6, 6, 4, 3, 1] and counts() == [3, 2, 0]
  })
}

test "a catch-up that shows only in the logbook has no Undo, but goes if the mark is made again"
    with test_tabs {
  set_time_limit(120s)
  play(() => {
    (head, ruth) = sample.loaded()
    head.send(restoring_over([2, 3], wrong_since: 2))
    tab = ruth.open_tab("/lessons/2/history")
    expect summary(ruth)[0] == "2.4: 7A! 7B! 7C! 8A! 8B!"
      and tab.count(css("button", text: "Undo")) == 0
    tab.visit("/classes/7A")
    tab.click("Take back the mark for lesson 2")
    tab.click("Take it back")
    teach(ruth, "7A", 1, lesson: 2)
    expect summary(ruth)[0] == "2.4: 7B! 7C! 8A! 8B!"
  })
}
