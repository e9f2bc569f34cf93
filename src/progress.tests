import test_tabs { BrowserTab, css, open_blank_tab }
import server/scenarios { wait }
import ./account { sign_in_by_form }
import ./corrections
import ./lessons { plan_of }
import ./main { play }
import ./marks { march, marks_of, taught_class, teach }
import ./revisions { department, rewrite }
import ./sample

with scenarios, test_tabs

// Reads the register's cells for the lesson that has this number.
pub fn row(tab: BrowserTab, lesson: Int) -> List<Text> {
  tab.texts(css("tr:has(a[href='/lessons/{lesson}']) .mark"))
}

test "the register shows each class's pin and what it has to go over, own classes first" {
  set_time_limit(120s)
  play(() => {
    (ann, bo) = department()
    _ = ann.send(Server.lessons.add(plan_of(["Plane."])))
    (_, gone) = (taught_class(ann, "7A", 1), taught_class(ann, "7Z", 1))
    ann.send(Server.classes.set_archived(gone, true))
    rewrite(bo, ["Two."], :correction)
    bos_class = taught_class(bo, "8B", 2)
    teach(bo, bos_class, 1, lesson: 2)
    rewrite(bo, ["Three."], :correction)
    rewrite(bo, ["Four."])
    bo.send(Server.corrections.go_over(bos_class, 1, 3))

    (anns, bos) = (ann.open_tab("/"), bo.open_tab("/"))
    expect anns.texts(css("thead a")) == ["7A", "8B"] and bos.texts(css("thead a")) == ["8B", "7A"]
    expect row(anns, 1) == ["Rev 1 Mar 1 2 to go over", "Rev 2 Mar 1 Caught up"]
    expect row(anns, 2) == ["Mark taught", "Rev 1 Mar 1"]
    expect row(bos, 2) == ["Rev 1 Mar 1", "Not yet"]
    expect anns.texts(css("td > .rev")) == ["Rev 4", "Rev 1"]
    bos.click("Only my classes")
    expect bos.texts(css("thead a")) == ["8B"]
  })
}

test "a correction that arrives while a class is being marked doesn't move the pin" {
  set_time_limit(120s)
  play(() => {
    (ann, bo) = department()
    _ = ann.send(Server.classes.add("7A"))
    tab = ann.open_tab("/")
    tab.click("Mark 7A taught lesson 1")
    rewrite(bo, ["Two."], :correction)
    wait(5s)
    expect tab.is_visible("Revision 2") and tab.is_checked("Revision 1")
    tab.set_network(each(:ok, :lost_reply(1)))
    tab.click("Pin to this revision")
    wait(45s)
    expect row(tab, 1) == ["Rev 1 Mar 1 1 to go over"] and tab.count(css("dialog")) == 0
  })
}

test "the teacher has to choose the revision if the plan changed on the day" {
  set_time_limit(120s)
  play(() => {
    (ann, bo) = department()
    id = ann.send(Server.classes.add("7A"))
    rewrite(bo, ["Two."], :correction)
    tab = ann.open_tab("/")
    tab.click("Mark 7A taught lesson 1")
    tab.click("Pin to this revision")
    expect marks_of(ann, id).is_empty() and tab.has_text(css("dialog"), "revised that day")
    tab.click("Revision 2")
    tab.click("Pin to this revision")
    expect row(tab, 1) == ["Rev 2 Mar 1"]
  })
}

test "marking a past day suggests the revision that was in use then" {
  set_time_limit(120s)
  play(() => {
    (ann, bo) = department()
    id = ann.send(Server.classes.add("7A"))
    rewrite(bo, ["Two."])
    wait(72h)
    rewrite(bo, ["Three."], :correction)
    wait(24h)
    tab = ann.open_tab("/")
    tab.click("Mark 7A taught lesson 1")
    expect tab.value("Taught on") == "2027-03-05" and tab.is_checked("Revision 3")
    tab.type("Taught on", "2027-03-02")
    expect tab.is_checked("Revision 2") and not tab.is_visible("Revision 3")
    tab.click("Pin to this revision")
    expect marks_of(ann, id).map(it => (it.revision, it.taught_on)) == [(2, march(2))]
  })
}

test "changing the day doesn't replace the revision that the teacher has chosen" {
  play(() => {
    (ann, bo) = department()
    _ = ann.send(Server.classes.add("7A"))
    rewrite(bo, ["Two."], :correction)
    wait(72h)
    tab = ann.open_tab("/lessons/1")
    tab.click("Mark 7A taught lesson 1")
    tab.click("Revision 1")
    tab.type("Taught on", "2027-03-03")
    tab.click("Pin to this revision")
    expect tab.texts(css(".mark")) == ["Rev 1 Mar 3 1 to go over"]
  })
}

// Revision 1 is from March 1, revision 2 from March 3 and revision 3 from March 5.
test "a class is pinned to the revision that its teacher chose, whichever days she tries" {
  set_time_limit(120s)
  play(() => {
    (ann, bo) = department()
    for step in ["Two.", "Three."] {
      wait(48h)
      rewrite(bo, [step], :correction)
    }

    wait(24h)
    tab = ann.open_tab("/lessons/1")
    for chosen in 1..=3 {
      first_day = 2 * chosen - 1
      for day_before_choosing in first_day..=6 {
        name = "Rev{chosen} day{day_before_choosing}"
        id = ann.send(Server.classes.add(name))
        wait(5s)
        tab.click("Mark {name} taught lesson 1")
        tab.type("Taught on", "{march(day_before_choosing)}")
        tab.click("Revision {chosen}")
        for day in 1..=6 {
          tab.type("Taught on", "{march(day)}")
          if day >= first_day { expect tab.is_checked("Revision {chosen}") }
        }

        tab.click("Pin to this revision")
        expect marks_of(ann, id).map(it => it.revision) == [chosen]
      }
    }
  })
}

test "a teacher who issues a correction sees at once who learned the old wording" {
  play(() => {
    (ann, bo) = department()
    _ = (taught_class(bo, "8B", 1), ann.send(Server.classes.add("9C")))
    rewrite(bo, ["Measure.", "Saw gently."])
    _ = taught_class(ann, "7A", 2)
    tab = ann.open_tab("/lessons/1/revise")
    expect tab.has_text(css("aside"), "So far, that's 7A and 8B.")
    tab.type("Step 1", "Gauge.")
    tab.type("What changed, and why", "A rule isn't exact enough.")
    tab.click("Correction")
    tab.click("Issue revision")
    expect tab.texts(css(".class-tag")) == ["7A", "8B", "9C"]
    expect tab.texts(css(".mark"))
      == ["Rev 2 Mar 1 1 to go over", "Rev 1 Mar 1 1 to go over", "Mark taught"]
    expect tab.texts(css("option")) == ["Changes since rev 1 (8B)", "Changes since rev 2 (7A)"]
    expect tab.texts(css(".bar")) == ["3", "2"]
  })
}

test "marking from a page that was open during a correction pins the wording that was read" {
  play(() => {
    (ann, bo) = department()
    _ = ann.send(Server.classes.add("7A"))
    tab = ann.open_tab("/lessons/1")
    rewrite(bo, ["Two."], :correction)
    wait(5s)
    tab.click("Mark 7A taught lesson 1")
    tab.click("Pin to this revision")
    expect tab.texts(css(".mark")) == ["Rev 1 Mar 1 1 to go over"]
  })
}

test "a day in another year is shown with its year, wherever it's shown" {
  set_time_limit(120s)
  play(() => {
    (_, ruth) = sample.loaded()
    id = ruth.send(Server.classes.add("Old 7A"))
    tab = ruth.open_tab("/lessons/5")
    tab.click("Mark Old 7A taught lesson 5")
    tab.type("Taught on", "2026-03-04")
    tab.click("Pin to this revision")
    pins: List<Text> = ["Rev 1 Feb 18", "Rev 1 Mar 4, 2026"]
    expect tab.texts(css(".pin")) == pins

    tab.visit("/")
    expect tab.texts(css(".pin[href^='/lessons/5']")) == pins
    expect tab.has_text(css(".to-go-over"), "they had rev 1 on Mar 4, 2026")

    tab.visit("/classes/{id}")
    expect tab.texts(css(".pin")) == [pins[1]]
    expect tab.texts(css(".logbook span")) == ["Taught lesson 5 from rev 1 on Mar 4, 2026"]

    tab.visit("/corrections")
    expect tab.texts(css(".entry:first-child .affected small"))
      == ["Ruth Okafor · had rev 1 on Feb 18", "Ruth Okafor · had rev 1 on Mar 4, 2026"]
  })
}

// Scenes start at 09:00 UTC on March 1, which is 305 days and 15 hours before 2028.
test "a day gains its year when the reader's year ends, even on a page that's open" {
  set_time_limit(120s)
  (zone, hours_ahead) = each(("UTC", 0), ("Pacific/Auckland", 13), ("America/New_York", -5))
  play(() => {
    (ann, _) = department()
    id = taught_class(ann, "7A", 1)
    wait(24h * 305 + 1h * (14 - hours_ahead) + 30m)
    tab = open_blank_tab()
    tab.set_time_zone(zone)
    tab.visit("/classes/{id}")
    sign_in_by_form(tab, "ann", "a-password")
    expect tab.texts(css(".pin")) == ["Rev 1 Mar 1"]
    wait(25m)
    expect tab.texts(css(".pin")) == ["Rev 1 Mar 1"]
    wait(10m)
    expect tab.texts(css(".pin")) == ["Rev 1 Mar 1, 2027"]
    expect tab.texts(css(".logbook span")) == ["Taught lesson 1 from rev 1 on Mar 1, 2027"]
  })
}
