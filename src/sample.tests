import test_tabs { css }
import server/scenarios { TestClient }
import ./account { joined, signed_in }
import ./classes
import ./lessons { plan_of }
import ./main { play }
import ./progress { row }

// Loads the sample, and returns the head and Ruth.
pub fn loaded() -> (TestClient, TestClient) {
  head = signed_in("admin")
  head.send(Server.sample.load("a-password"))
  (head, signed_in("ruth"))
}

test "the head loads the sample, and its teachers sign in to find corrections waiting"
    with scenarios, test_tabs {
  set_time_limit(120s)
  play(() => {
    office = signed_in("admin").open_tab("/")
    office.type("Password for the sample teachers", "short")
    office.click("Load the sample")
    expect office.count(css(".field-error")) == 1
    office.type("Password for the sample teachers", "a-password")
    office.click("Load the sample")
    expect office.texts(css("thead a")) == ["7A", "7B", "7C", "8A", "8B", "8C"]
    expect office.count(css("td .lesson-link")) == 8

    ruth = signed_in("ruth").open_tab("/")
    expect ruth.texts(css(".to-go-over .class-tag")) == ["7A", "8A", "7A"]
    expect ruth.texts(css(".to-go-over .numeral")) == ["2", "2", "5"]
  })
}

test "the example in README.md goes as it says" with scenarios, test_tabs {
  set_time_limit(120s)
  play(() => {
    (_, ruth) = loaded()
    (tab, tally) = (ruth.open_tab("/"), css(".tally"))
    expect tab.texts(tally) == ["3"]
    tab.click("Mark 7A taught lesson 6")
    tab.click("Pin to this revision")
    expect row(tab, 6)[0] == "Rev 1 Mar 1"

    tab.click("Manual")
    tab.click("Lap joints")
    tab.click("Revise")
    tab.type(
      "Step 3",
      "Saw the shoulder on the waste side of the line, and stop at the gauge mark.",
    )
    tab.type("What changed, and why", "Sawing too deep weakens the lap.")
    tab.click("Correction")
    expect tab.has_text(css("aside"), "So far, that's 7A.")
    tab.click("Issue revision")
    expect tab.texts(css(".sheet .rev, .bar.red + p b")) == ["Rev 2", "6.3"]

    expect tab.texts(tally) == ["4"]
    tab.click(css("nav a[href='/corrections']"))
    expect tab.texts(css(".entry:first-child :is(.class-tag, .standing)")) == ["7A", "To go over"]

    tab.click("Go over lesson 6 revision 2 with 7A")
    tab.click("We've gone over it")
    expect tab.texts(tally) == ["3"] and tab.is_visible("Settled (2)")
    tab.click("Register")
    expect row(tab, 6)[0] == "Rev 1 Mar 1 Caught up"
  })
}

test "only the head loads the sample, and only into an empty register" with scenarios {
  play(() => {
    (ann, head) = (joined("ann"), signed_in("admin"))
    expect ann.send(Server.sample.load("a-password")) fails e and e.kind is :forbidden
    if each(true, false) {
      _ = ann.send(Server.lessons.add(plan_of(["Saw."])))
    } else {
      _ = ann.send(Server.classes.add("9Z"))
    }

    expect not head.send(Server.sample.can_load())
    expect head.send(Server.sample.load("a-password")) fails e
      and e.message.contains("empty register")
  })
}

test "the sample's days skip weekends" {
  monday = time.parse("2027-03-01T09:00:00Z") else panic("a bad time")
  expect "{time.date(school_afternoon(monday, 1))}" == "2027-02-26"
  expect "{time.date(school_afternoon(monday, 5))}" == "2027-02-22"
}
