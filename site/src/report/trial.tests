import json
import test_tabs { BrowserTab, css, open_tab }
import ../rules/survey { Survey }

with test_tabs

const both_changes: List<Text> = ["Unlock door G", "Add an exit of 900 mm to Main hall"]

fn placard(tab: BrowserTab) -> List<Text> { tab.texts(css(".limit h2, .limit .figure")) }

fn with_both_tried() -> BrowserTab {
  tab = open_tab("/")
  for change in both_changes { tab.click("Try it: {change}") }
  tab
}

fn is_as_found(tab: BrowserTab) -> Bool {
  placard(tab) == ["Headcount limit", "340"]
    and tab.count(css(".trial")) == 0
    and tab.count(css(".door")) == 8
}

test "tries add up, and the screen and the printout list them with the limit as found" {
  tab = open_tab("/")
  tab.click("Try it: Unlock door G")
  expect placard(tab) == ["Limit if changed", "460"]
  tab.click("Try it: Add an exit of 900 mm to Main hall")
  for is_printing in [false, true] {
    tab.set_printing(is_printing)
    expect placard(tab) == ["Limit if changed", "520"]
    expect tab.texts(css(".trial li")) == both_changes
    expect tab.texts(css(".trial p")) == ["As found, the limit is 340."]
    expect tab.is_visible("Put it back") == not is_printing
  }
}

test "a file and another tab have the floor as found" {
  tab = with_both_tried()
  tab.click("Save to a file")
  doors = json.decode<Survey>(tab.downloads()[0].text()).floor.doors
  expect doors.size == 8 and doors[6].is_locked
  expect is_as_found(open_tab("/")) and placard(tab) == ["Limit if changed", "520"]
}

test "a reload, Put it back and Undo each drop them all" {
  tab = with_both_tried()
  way = each("reload", "Put it back", "Undo")
  if way == "reload" { tab.reload() } else { tab.click(way) }
  expect is_as_found(tab) and tab.is_disabled("Undo") and tab.is_disabled("Redo")
}

test "It's been done records them all, as one step for Undo" {
  tab = with_both_tried()
  tab.click("It's been done")
  is_reloaded = each(false, true)
  if is_reloaded { tab.reload() }
  expect placard(tab) == ["Headcount limit", "520"] and tab.count(css(".trial")) == 0
  expect tab.count(css(".door")) == 9 and tab.is_visible("5 spaces, 9 doors")
  if is_reloaded { return }
  tab.click("Undo")
  expect is_as_found(tab)
}
