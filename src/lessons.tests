import test_tabs { BrowserTab, css }
import server/scenarios { anonymous, becomes_true, wait }
import ../share/plans { Passage, Step, StepText, Steps, Title }
import ./account { joined, signed_in }
import ./corrections { summary }
import ./main { play, restart }
import ./restoring { restore_revision }
import ./revisions { department, revise_plan, rewrite }
import ./sample

// The steps' ids are their positions.
pub fn plan_of(texts: [Str], title: Title = "Marking out") -> Plan {
  steps = List.filled_by(texts.size, id => {
    Step { id, text: StepText.of(texts[id]) else panic("a blank step") }
  })

  Plan { title, aim: "", tools: "", safety: "", steps: Steps.of(steps) else panic("no steps") }
}

test "a lesson is added once, even if it's sent again after the server is killed" with scenarios {
  play(() => {
    ann = joined("ann")
    same_call = ann.with_header("idempotency-key", "k1")
    expect same_call.send(Server.lessons.add(plan_of(["Saw."]))) == 1
    restart()
    expect same_call.send(Server.lessons.add(plan_of(["Saw."]))) == 1
    expect ann.send(Server.lessons.contents()).size == 1
    expect anonymous().send(Server.lessons.contents()) fails e and e.kind is :signed_out
  })
}

test "the contents list the lessons by number" with scenarios, test_tabs {
  play(() => {
    ann = joined("ann")
    tab = ann.open_tab("/lessons")
    expect tab.is_visible("The manual has no lessons yet.")
    _ = ann.send(Server.lessons.add(plan_of(["Saw."], "Sawing")))
    _ = ann.send(Server.lessons.add(plan_of(["Plane."], "Planing")))
    tab.reload()
    expect tab.texts(css(".contents .numeral")) == ["1", "2"]
    expect tab.texts(css(".contents a")) == ["Sawing", "Planing"]
  })
}

test "a lesson's page has each part of its plan, and numbers the steps" with scenarios, test_tabs {
  play(() => {
    (ann, _) = department()
    plan = plan_of(["Sight.", "Shave."], "Planing")
    _ = ann.send(Server.lessons.add(Plan {
      ..plan,
      aim: "Flat.",
      tools: "Plane\n\nVice",
      safety: "Sharp.",
    }))

    tab = ann.open_tab("/lessons/1")
    tab.click("2. Planing")
    expect tab.texts(css(".step b")) == ["2.1", "2.2"]
    expect tab.texts(css(".step span")) == ["Sight.", "Shave."]
    expect tab.texts(css(".aim, .tools li, .caution p")) == ["Flat.", "Plane", "Vice", "Sharp."]
    tab.visit("/lessons/3")
    expect tab.is_visible("There's no lesson 3.")
  })
}

test "a colleague's edit is announced, and doesn't change a page that's being read"
    with scenarios, test_tabs {
  play(() => {
    (ann, bo) = department()
    tab = ann.open_tab("/lessons/1")
    rewrite(bo, ["Gauge."])
    expect becomes_true(5s, () => tab.is_visible("Read the newest"))
    expect tab.has_text(css(".superseded"), "superseded by revision 2 (bo, Mar 1, 2027)")
    expect tab.texts(css(".step span")) == ["Measure.", "Saw."]
    wait(1s)
    tab.click("Read the newest")
    expect tab.texts(css(".step span")) == ["Gauge."] and tab.count(css(".superseded")) == 0
    tab.visit("/lessons/1?revision=1")
    expect tab.texts(css(".step span")) == ["Measure.", "Saw."]

    warning = "Its wording has since been corrected."
    expect not tab.is_visible(warning)
    rewrite(bo, ["Knife."], :correction)
    expect becomes_true(5s, () => tab.is_visible(warning))
  })
}

test "a teacher writes a lesson, adding, moving and removing steps" with scenarios, test_tabs {
  set_time_limit(120s)
  play(() => {
    tab = joined("ann").open_tab("/lessons")
    tab.click("New lesson")
    tab.type("Title", "Gluing up")
    for i, step in ["Clamp.", "Glue.", " "] {
      if i > 0 { tab.click("Add a step") }
      tab.type("Step {i + 1}", step)
    }

    tab.click("Add to the manual")
    expect tab.is_visible("Write the step in up to 1,000 characters, or remove it.")
    tab.click("Remove step 3")
    tab.click("Move step 2")
    tab.press("arrowup")
    tab.press("enter")
    tab.reload()
    tab.click("Add to the manual")
    expect tab.address() == "/lessons/1" and tab.texts(css(".step span")) == ["Glue.", "Clamp."]
  })
}

test "the margin has a bar for each change since the chosen revision" with scenarios, test_tabs {
  play(() => {
    (ann, bo) = department()
    rewrite(bo, ["Gauge.", "Saw."], :correction)
    revise_plan(ann, 1, plan => { plan.safety = "Sharp." })
    tab = ann.open_tab("/lessons/1")
    expect tab.texts(css(".bar")) == ["3"] and tab.texts(css(".bar + .caution p")) == ["Sharp."]
    tab.type("Compare with", "1")
    expect tab.texts(css(".bar")) == ["3", "2"]
      and tab.texts(css(".bar.red + p span")) == ["Gauge."]
    tab.visit("/lessons/1?revision=1&since=3")
    expect tab.count(css(".bar")) == 0
  })
}

test "an edit of every part shows beside the page, and in the contents" with scenarios, test_tabs {
  play(() => {
    (ann, bo) = department()
    revise_plan(bo, 1, plan => {
      plan = Plan {
        ..plan,
        title: "Marking out well",
        aim: "Square",
        tools: "Rule",
        safety: "Sharp",
      }
    })

    tab = ann.open_tab("/lessons")
    expect tab.texts(css(".contents :is(.rev, p, small)")) == ["Rev 2", "Square", "bo, Mar 1, 2027"]
    tab.click("Marking out well")
    expect tab.texts(css("aside ins")) == ["well", "Square", "Rule", "Sharp"]
    expect tab.count(css(".bar")) == 4
  })
}

// Reads each bar since that revision, with the start of its passage, as in "2.3 red 2".
pub fn bars_in(tab: BrowserTab, lesson: Int, since: Int) -> List<Text> {
  tab.visit("/lessons/{lesson}?since={since}")
  (numbers, passages) = (tab.texts(css(".bar")), tab.texts(css(".bar + *")))
  red = tab.texts(css(".bar.red + *"))
  List.filled_by(numbers.size, i => {
    "{passages[i].cut(' ').0} {if red.has(passages[i]) { "red" } else { "plain" }} {numbers[i]}"
  })
}

fn add_take_care(edit plan: Plan) {
  plan.safety = Passage.of("{plan.safety} Take care.") else panic("too long")
}

test "an unsafe caution that's restored isn't flagged as its own correction"
    with scenarios, test_tabs {
  play(() => {
    (_, ruth) = sample.loaded()
    tab = ruth.open_tab("/lessons/5")
    restore_revision(signed_in("moira"), 5, 1)
    expect bars_in(tab, 5, since: 1).is_empty()
    expect bars_in(tab, 5, since: 2) == ["Caution plain 3"]
    expect summary(ruth).has("5.2: 7A!")
    revise_plan(signed_in("dev"), 5, add_take_care)
    expect bars_in(tab, 5, since: 1) == ["Caution plain 4"]
  })
}

test "a correction that's undone and then restored as an improvement gets a plain bar"
    with scenarios, test_tabs {
  play(() => {
    (_, ruth) = sample.loaded()
    for source in [1, 2] { restore_revision(signed_in("moira"), 5, source) }
    tab = ruth.open_tab("/")
    expect bars_in(tab, 5, since: 1) == ["Caution plain 4"] and bars_in(tab, 5, since: 2).is_empty()
    tab.visit("/lessons/5?revision=2&since=1")
    expect tab.texts(css(".bar")) == ["2"] and tab.count(css(".bar.red + .caution")) == 1
    expect summary(ruth).has("5.2: 7A!")
  })
}

test "a caution that's emptied leaves a line in its place, with a bar" with scenarios, test_tabs {
  play(() => {
    (_, ruth) = sample.loaded()
    revise_plan(signed_in("dev"), 5, plan => { plan.safety = "" })
    tab = ruth.open_tab("/lessons/5")
    expect tab.texts(css(".bar + .removed")) == ["The caution has been removed."]
    expect tab.count(css(".caution")) == 0
    expect bars_in(tab, 5, since: 2) == ["The plain 3"]
      and bars_in(tab, 5, since: 1) == ["The red 2"]
  })
}

test "a corrected caution that's added to keeps its red bar" with scenarios, test_tabs {
  play(() => {
    (_, ruth) = sample.loaded()
    revise_plan(signed_in("dev"), 5, add_take_care)
    expect bars_in(ruth.open_tab("/"), 5, since: 1) == ["Caution red 2"]
  })
}

test "a restore takes the red bars off just the corrections that it undoes"
    with scenarios, test_tabs {
  play(() => {
    (_, ruth) = sample.loaded()
    (tab, source) = (ruth.open_tab("/"), each(2, 1))
    restore_revision(ruth, 2, source)
    if source == 2 {
      expect bars_in(tab, 2, since: 1) == ["2.3 red 2"]
    } else {
      expect bars_in(tab, 2, since: 1).is_empty()
      expect bars_in(tab, 2, since: 2) == ["2.3 plain 4"]
    }
  })
}

test "a step that's removed and put back in one edit has no bar" with scenarios, test_tabs {
  set_time_limit(120s)
  is_put_back = each(true, false)
  play(() => {
    (_, ruth) = sample.loaded()
    tab = ruth.open_tab("/lessons/2/revise")
    last_step = tab.value("Step 6")
    tab.click("Remove step 6")
    if is_put_back {
      tab.click("Add a step")
      tab.type("Step 6", last_step)
    }

    tab.type("Step 5", "Set the gauge from the board itself.")
    tab.type("What changed, and why", "A rule isn't exact enough.")
    tab.click("Correction")
    tab.click("Issue revision")
    if is_put_back {
      expect bars_in(tab, 2, since: 3) == ["2.5 red 4"]
      expect tab.count(css(".step")) == 6 and tab.count(css(".removed")) == 0
    } else {
      expect bars_in(tab, 2, since: 3) == ["2.5 red 4", "Removed: red 4"]
    }
  })
}
