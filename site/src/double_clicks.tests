// A double click does what one click does, even when another button takes the place of the first.
import test_tabs { BrowserTab, css, open_tab, wait }
import ./rules/code { Code }
import ./rules/helpers { floor_of }
import ./rules/samples { Sample }
import ./steps { advice, limit, tab_showing }

with test_tabs

test "a double click tries only the change that was clicked" {
  tab = open_tab("/")
  tab.double_click("Try it: Unlock door G")
  expect limit(tab) == "460" and tab.count(css(".door")) == 8
}

fn saved_and_tried(tab: BrowserTab) -> (Text?, List<Text>) {
  (tab.stored(:local, "survey"), tab.texts(css(".trial li")))
}

// What's saved and tried after a press, which is then undone.
fn state_after(tab: BrowserTab, press: fn()) -> (Text?, List<Text>) {
  press()
  wait(1s)
  state = saved_and_tried(tab)
  tab.click("Undo")
  wait(1s)
  state
}

fn expect_one_change(tab: BrowserTab, target: Str) {
  before = saved_and_tried(tab)
  once = state_after(tab, () => tab.click(target))
  expect once != before and state_after(tab, () => tab.double_click(target)) == once
  expect saved_and_tried(tab) == before
}

// In the first hall, the best change is a new exit both before and after it's made.
test "a double click on any door change does what one click does" {
  set_time_limit(120s)
  tab = tab_showing(
    each(
      floor_of(
        [(:standing, 20, 20)],
        [(0, :outside, 3000), (0, :outside, 3000), (0, :outside, 3000)],
      ),
      Sample.village_hall.floor(),
      Sample.cellar.floor(),
    ),
    code: Code { door_width_each: 10 },
  )
  expect advice(tab).size > 0
  for instruction in tab.texts(css(".changes .instruction")) {
    expect_one_change(tab, "Try it: {instruction}")
  }
}

test "a double click on any answer does what one click does" {
  set_time_limit(120s)
  tab = tab_showing(
    floor_of(
      [(:standing, 10, 10), (:tables, 5, 5)],
      [(0, :unexplored, 900), (1, :unexplored, 900), (1, :unexplored, 900)],
    )
  )
  for answer in [
    "Follow door A", "Into Space 1", "Yes, it's door B", "Follow door C", "Somewhere new",
    "Storage", "Back", "Back", "Outside",
  ] {
    expect_one_change(tab, answer)
    tab.click(answer)
    wait(1s)
  }
}
