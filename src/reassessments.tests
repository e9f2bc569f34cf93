import test_tabs { BrowserTab, css }
import server/scenarios { TestClient, kill, start, wait }
import ./account { signed_in }
import ./classes { tabs_in, tabs_of }
import ./corrections { counts, summary }
import ./main { play }
import ./revisions { rewrite }
import ./sample

with scenarios

// Makes a revision wrong since `since`, or withdraws its flag, from a form that showed `seen`
// reassessments.
fn send(
  teacher: TestClient,
  lesson: Int,
  number: Int,
  since: Int?,
  seen: Int = 0,
  reason: Note = "Second thoughts.",
) {
  kind: EditKind = if since is none { :improvement } else { :correction }
  teacher.send(
    Server.reassessments.reassess(lesson, number, Seen.of(seen), reason, kind, since else 1)
  )
}

test "a reassessment has to change a revision after the first, to something that's possible" {
  play(() => {
    (head, _) = sample.loaded()
    refusals: List<(Int, Int, Int?, Text)> = [
      (4, 2, none, "nothing to save"),
      (2, 3, 1, "nothing to save"),
      (4, 1, 1, "A first revision"),
      (4, 1, none, "A first revision"),
      (4, 2, 0, "an earlier revision"),
      (4, 2, 2, "an earlier revision"),
      (4, 3, 1, "no revision 3"),
      (9, 2, 1, "no lesson 9"),
    ]

    for (lesson, number, since, refusal) in refusals {
      expect send(head, lesson, number, since) fails e and e.message.contains(refusal)
    }

    expect counts() == [3, 2, 0]
  })
}

test "only its author or the head can narrow a correction, but anyone can widen it again" {
  play(() => {
    (head, ruth) = sample.loaded()
    (dev, moira) = (signed_in("dev"), signed_in("moira"))
    since: Int? = each(some(2), none)
    for other in [copy dev, moira] {
      expect send(other, 2, 3, since) fails e and e.kind is :forbidden
    }

    send(if each(true, false) { head } else { copy ruth }, 2, 3, since)
    expect counts() == if since is none { [1, 1, 0] } else { [2, 1, 0] }
    expect send(dev, 2, 3, 1) fails e and e.message == outdated
    send(dev, 2, 3, 1, seen: 1)
    expect counts() == [3, 2, 0] and summary(ruth).has("2.3: 7A! 7B! 7C 8A!")
  })
}

test "corrections are ordered by when each last became one" {
  play(() => {
    (head, _) = sample.loaded()
    send(head, 4, 2, 1)
    wait(1m)
    rewrite(head, ["Sweep."], :correction)
    wait(1m)
    send(head, 2, 3, 2)
    expect order(head) == ["1.2", "4.2", "5.2", "2.3", "3.2", "2.2"]
    send(head, 4, 2, none, seen: 1)
    expect order(head) == ["1.2", "5.2", "2.3", "3.2", "2.2"]
    send(head, 4, 2, 1, seen: 2)
    expect order(head) == ["4.2", "1.2", "5.2", "2.3", "3.2", "2.2"]
  })
}

fn order(teacher: TestClient) -> List<Text> { summary(teacher).map(line => Text(line.cut(':').0)) }

// ## Through the page

// Reads how a lesson's revisions were issued and reassessed, if they have been.
fn assessments_in(tab: BrowserTab, lesson: Int) -> List<Text> {
  tab.visit("/lessons/{lesson}/history")
  tab.texts(css(".assessments :is(li:first-child, span, p)"))
}

// The number of lines in each of the sample's logbooks, from 7A to 8C.
fn logbook_sizes(teacher: TestClient) -> List<Int> {
  ["7A", "7B", "7C", "8A", "8B", "8C"].map(id => Int(teacher.send(Server.classes.logbook(id)).size))
}

fn newest_line(tab: BrowserTab, class_id: Str) -> Text {
  tab.visit("/classes/{class_id}")
  tab.texts(css(".logbook li"))[0]
}

fn mark_shown(tab: BrowserTab, class_id: Str, lesson: Int) -> Text {
  tab.visit("/classes/{class_id}")
  tab.texts(css(".class-lessons .mark"))[lesson - 1]
}

test "a withdrawn flag lets off an archived class and hides a catch-up, until it's flagged again"
    with test_tabs {
  set_time_limit(120s)
  is_restarted = each(false, true)
  play(() => {
    (head, ruth) = sample.loaded()
    tab = ruth.open_tab("/corrections")
    head.send(Server.classes.set_archived("7B", true))
    expect tabs_in(tab) == tabs_of(2, 1, 1)

    send(signed_in("dev"), 3, 2, none, reason: "It only read badly.")
    if is_restarted { restart() }
    expect tabs_in(tab) == tabs_of(2, 0, 1) and logbook_sizes(ruth)[..2] == [7, 7]
    expect newest_line(tab, "7B")
      == "Let the class off the correction in lesson 3, rev 2 Dev Patel, Mar 1, 2027"
    expect mark_shown(tab, "7A", 3) == "Rev 1 Jan 28" and mark_shown(tab, "7B", 3) == "Rev 1 Feb 1"
    expect assessments_in(tab, 3) == [
      "Dev Patel issued this as a correction (wrong since rev 1).",
      "Dev Patel changed it from a correction (wrong since rev 1) to an improvement.",
      "It only read badly.",
    ]

    expect tab.texts(css(".entry .rev")) == ["Rev 2", "Rev 1"] and tab.count(css(".affected")) == 0

    send(signed_in("moira"), 3, 2, 1, seen: 1)
    if is_restarted { restart() }
    expect summary(ruth)[0] == "3.2: 7A 7B!" and tabs_in(tab) == tabs_of(2, 1, 1)
    expect mark_shown(tab, "7A", 3) == "Rev 1 Jan 28 Caught up"
    expect logbook_sizes(ruth)[..2] == [7, 7] and assessments_in(tab, 3).size == 5
  })
}

fn restart() {
  kill()
  start([])
}

test "wherever a teacher is asked to go over one that was flagged later, she sees who did and why"
    with test_tabs {
  set_time_limit(120s)
  play(() => {
    (_, ruth) = sample.loaded()
    send(signed_in("moira"), 4, 2, 1, reason: "Without wax the plane sticks and jumps.")
    tab = ruth.open_tab(each("/", "/classes/7A", "/corrections"))
    flagged = "Flagged as a correction by Moira Lindsay, Mar 1, 2027: Without wax the plane sticks and jumps."
    expect tab.texts(css(".flagged")) == [flagged]
    expect tab.texts(css(".note:has(+ .flagged)"))
      == ["A rub of wax on the sole makes the plane much easier for the smaller pupils."]
    tab.click("Go over lesson 4 revision 2 with 7A")
    expect tab.texts(css("dialog .flagged")) == [flagged]
    expect tab.has_text(css("dialog .note"), "A rub of wax")
      and tab.has_text(css("dialog .changes"), "Candle stub")
    tab.click("We've gone over it")
    expect summary(ruth)[0] == "4.2: 7A"
  })
}
