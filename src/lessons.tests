import test_tabs { css }
import server/scenarios { anonymous, kill, start }
import ../share/plans { Step, StepText, Steps, Title }
import ./account { joined }
import ./main { play }

// The steps' ids are their positions.
pub fn plan_of(texts: [Str], title: Title = "Marking out") -> Plan {
  steps = List.filled_by(texts.size, id => {
    Step { id, text: StepText.of(texts[id]) else panic("a blank step") }
  })

  Plan { title, aim: "", tools: "", safety: "", steps: Steps.of(steps) else panic("no steps") }
}

test "a lesson is added once, even if it's sent again after the server is killed" with scenarios {
  play(() => {
    ann = joined("ann")
    same_call = ann.with_header("idempotency-key", "k1")
    expect same_call.send(Server.lessons.add(plan_of(["Saw."]))) == 1
    kill()
    start([])
    expect same_call.send(Server.lessons.add(plan_of(["Saw."]))) == 1
    expect ann.send(Server.lessons.contents()).size == 1
    expect anonymous().send(Server.lessons.contents()) fails e and e.kind is :signed_out
  })
}

test "the contents list the lessons by number" with scenarios, test_tabs {
  play(() => {
    ann = joined("ann")
    tab = ann.open_tab("/")
    expect tab.is_visible("The manual has no lessons yet.")
    _ = ann.send(Server.lessons.add(plan_of(["Saw."], "Sawing")))
    _ = ann.send(Server.lessons.add(plan_of(["Plane."], "Planing")))
    tab.reload()
    expect tab.texts(css(".contents .numeral")) == ["1", "2"]
    expect tab.texts(css(".contents a")) == ["Sawing", "Planing"]
  })
}
