// A teacher uses the editor in two tabs while a colleague revises the lesson. Whatever she does,
// typing that began from an outdated revision has to be refused before it's saved.
import test_tabs { BrowserTab, css }
import server/scenarios { TestClient, wait }
import ./discarding { own_discard }
import ./main { play }
import ./revisions { department, rewrite, type_edit, working_copy }

with scenarios

type Act = open | open_with_slash | close | write | take_up | discard | issue | colleague_revises

// What Ann has done in lesson 1's editor. Each piece of typing has its own wording for step 1, and
// step 2 has the number of its revision.
data Sitting {
  ann: TestClient,
  bo: TestClient,
  tabs: [BrowserTab?; 2] = [none, none],
  newest: Int = 1,
  began_from: Map<Text, Int> = Map(),
  refused_at: Map<Text, Int> = Map(),
}

// Tabs are in the background between acts, so they don't hear of a revision until they're used.
fn Sitting.perform(edit self, slot: Int, act: Act) {
  if act == :colleague_revises {
    wait(10m)
    @newest += 1
    rewrite(@bo, ["Measure.", "{@newest}"])
    return
  }

  if act is :open | :open_with_slash | :close {
    if @tabs[slot].take() is some(old_tab) { old_tab.close() }
    if act == :close { return }
  }

  address = if act == :open_with_slash { "/lessons/1/revise/" } else { "/lessons/1/revise" }
  tab = @tabs[slot] else @ann.open_tab(address)
  @tabs[slot] = tab
  if act == :write { tab.set_network(:offline) }
  tab.show()
  match act {
    :write => if tab.value("Step 1") == "Measure." {
      typing = "Typing {@began_from.size}"
      @began_from[typing] = tab.value("Step 2").to_int() else 1
      type_edit(tab, typing)
    }
    :take_up => if tab.count("Continue here") == 1 { tab.click("Continue here") }
    :discard => if tab.count(own_discard()) == 1 { tab.click(own_discard()) }
    :issue => if tab.value("Step 1") != "Measure." { @issue(tab) }
    else => {}
  }

  tab.hide()
  tab.set_network(:ok)
}

fn Sitting.issue(edit self, tab: BrowserTab) {
  wait(3s)
  typing = tab.value("Step 1")
  began = @began_from[typing]
  tab.click("Improvement")
  tab.click("Issue revision")
  if @is_over() {
    expect began == @newest or @refused_at.get(typing) == @newest
    return
  }

  // One piece of typing may be taken to be as old as another, but that's the only excuse.
  expect @began_from.any((_, revision) => revision < @newest)
  expect tab.count(css(".form-error")) == 1
    and tab.count(css(".outdated .entry")) >= @newest - began
  @refused_at[typing] = @newest
}

fn Sitting.is_over(self) -> Bool { working_copy(@bo).revision > @newest }

// Ends by issuing whatever typing is left.
fn sit_through(acts: [(Int, Act)]) {
  play(() => {
    (ann, bo) = department()
    var sitting = Sitting { ann, bo }
    ending: List<Act> = [:issue, :take_up, :issue, :open, :issue, :issue]
    for (slot, act) in acts + ending.map(it => (1, it)) {
      if not sitting.is_over() { sitting.perform(slot, act) }
    }
  })
}

test "whatever is done in two tabs, outdated typing is refused before it's saved" (
  acts: [(Bool, Act); 8],
) with test_tabs {
  set_time_limit(5m)
  sit_through(acts.map(((is_first, act)) => (if is_first { 0 } else { 1 }, act)))
}

// Random draws seldom reach these orders, so they are always tried.
test "outdated typing is refused whichever tab opens, types or discards first" with test_tabs {
  set_time_limit(5m)
  revises: (Int, Act) = (0, :colleague_revises)
  leaves: (Int, Act) = (0, :close)
  orders: List<List<(Int, Act)>> = [
    [(0, :open), revises, (1, :open), (0, :write), leaves],
    [(0, :open), revises, (1, :write), (0, :write), leaves, (1, :take_up), (1, :issue)],
    [(0, :write), leaves, revises, (0, :open_with_slash), (0, :write), (1, :open)],
    [(0, :write), (1, :write), leaves, revises, (1, :open), (1, :issue), (1, :discard)],
    [(0, :write), (1, :write), leaves, revises, (1, :issue), (1, :take_up)],
    [(0, :open), revises, (1, :write), (0, :open), (1, :close)],
    [(0, :open), revises, (0, :discard), (0, :write), leaves],
  ]

  sit_through(orders[each(0..7)])
}
