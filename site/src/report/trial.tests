import json
import test_tabs { BrowserTab, css, open_tab }
import ../rules/helpers { hall_of, spot }
import ../rules/survey { Survey }
import ../steps {
  advice, carry_out, describe, enter_figure, open_example, record_door, save_to_a_file, saved_floor,
  tab_showing, walks,
}

with test_tabs

const both_changes: List<Text> = ["Unlock door G", "Add an exit of 900 mm to Main hall"]

fn placard(tab: BrowserTab) -> List<Text> { tab.texts(css(".limit h2, .limit .figure")) }

fn with_both_tried() -> BrowserTab {
  tab = open_tab("/")
  for change in both_changes { tab.click("Try it: {change}") }
  tab
}

fn is_as_found(tab: BrowserTab) -> Bool {
  placard(tab) == ["Headcount limit", "340"]
    and tab.count(css(".trial")) == 0
    and tab.count(css(".door")) == 8
}

test "tries add up, and the screen and the printout list them with the limit as found" {
  tab = open_tab("/")
  tab.click("Try it: Unlock door G")
  expect placard(tab) == ["Limit if changed", "460"]
  tab.click("Try it: Add an exit of 900 mm to Main hall")
  for is_printing in [false, true] {
    tab.set_printing(is_printing)
    expect placard(tab) == ["Limit if changed", "520"]
    expect tab.texts(css(".trial li")) == both_changes
    expect tab.texts(css(".trial p")) == ["As found, the limit is 340."]
    expect tab.is_visible("Put it back") == not is_printing
  }
}

test "a file and another tab have the floor as found" {
  tab = with_both_tried()
  doors = json.decode<Survey>(save_to_a_file(tab).utf8_lossy()).floor.doors
  expect doors.size == 8 and doors[6].is_locked
  expect is_as_found(open_tab("/")) and placard(tab) == ["Limit if changed", "520"]
}

test "a reload, Put it back and Undo each drop them all" {
  tab = with_both_tried()
  way = each("reload", "Put it back", "Undo")
  if way == "reload" { tab.reload() } else { tab.click(way) }
  expect is_as_found(tab) and tab.is_disabled("Undo") and tab.is_disabled("Redo")
}

test "It's been done records them all, as one step for Undo" {
  tab = with_both_tried()
  tab.click("It's been done")
  is_reloaded = each(false, true)
  if is_reloaded { tab.reload() }
  expect placard(tab) == ["Headcount limit", "520"] and tab.count(css(".trial")) == 0
  expect tab.count(css(".door")) == 9 and tab.is_visible("5 spaces, 9 doors")
  if is_reloaded { return }
  tab.click("Undo")
  expect is_as_found(tab)
}

test "the map and the tables mark what's tried, and the interview leaves it out" {
  tab = with_both_tried()
  expect tab.texts(css(".door.tried .width")) == ["750 mm (tried)", "900 mm (tried)"]
  expect tab.texts(css(".doors td:has(.tried)"))
    == ["Door G (tried) Kitchen → outside", "Door I (tried) Main hall → outside"]
  expect tab.has_text(css(".rooms"), "If the tried changes were made")
  expect tab.texts(css(".rooms th"))[4] == "May hold if changed"
  tab.click("Edit door I")
  expect tab.count(css("dialog")) == 0 and tab.has_text(css(".toast"), "only being tried")
  tab.click("Door G")
  expect tab.is_checked("Locked or blocked") and tab.has_text(css("dialog"), "as it was found")
  tab.click("Cancel")
  expect placard(tab) == ["Limit if changed", "520"]
}

test "in the middle of a walk-through, a tried exit needs no question and isn't listed as recorded" {
  tab = open_tab("/")
  tab.click("New floor")
  describe(tab, "Standing crowd", "Hall", "12", "10")
  record_door(tab, "900", "Outside")
  tab.click("Try it: Add an exit of 900 mm to Hall")
  expect placard(tab) == ["Limit if changed", "180"] and tab.count(css(".known-doors li")) == 1
  expect tab.texts(css(".trial p")) == ["As found, the limit so far is 60."]
  tab.click("It's been done")
  expect placard(tab) == ["Limit so far", "180"] and tab.count(css(".known-doors li")) == 2
}

test "a new exit keeps its spot when it's tried, and when it's recorded" {
  tab = tab_showing(hall_of(:tables, 16, 10, 900, [spot(:top, 1.03)]))
  change = "Add an exit of 900 mm to Hall, in the middle of the right wall"
  expect placard(tab)[1] == "0" and advice(tab) == [change, "+106"]
  tab.click("Try it: {change}")
  expect placard(tab) == ["Limit if changed", "106"] and walks(tab) == ["11.4 m"]
  expect tab.texts(css(".trial li")) == [change] and saved_floor(tab).doors.size == 1
  tab.click("It's been done")
  expect saved_floor(tab).doors[1].from_spot == spot(:right, 5) and walks(tab) == ["11.4 m"]
}

test "Undo drops a trial and no more, and Redo drops one too" {
  tab = open_tab("/")
  carry_out(tab, "Unlock door G")
  tab.click("Try it: Add an exit of 900 mm to Main hall")
  tab.click("Undo")
  expect placard(tab) == ["Headcount limit", "460"]
  tab.click("Undo")
  tab.click("Try it: Add an exit of 900 mm to Main hall")
  tab.click("Redo")
  expect placard(tab) == ["Headcount limit", "460"] and tab.count(css(".door")) == 8
}

test "a double click on either of the trial's buttons does what one click does" {
  tab = with_both_tried()
  (button, expected) = each(("Put it back", "340"), ("It's been done", "520"))
  tab.double_click(button)
  expect placard(tab) == ["Headcount limit", expected] and tab.count(css("dialog")) == 0
}

test "two tabs each have their own trial, until one of them changes the floor or the code" {
  set_time_limit(120s)
  (tab, other) = (with_both_tried(), open_tab("/"))
  other.click("Try it: Widen door C to 1500 mm")
  expect placard(tab)[1] == "520" and placard(other)[1] == "460"
  match each("done", "floor", "code") {
    "done" => other.click("It's been done")
    "floor" => take_step(other, :remove_door)
    else => take_step(other, :edit_code)
  }

  expect tab.count(css(".trial, .tried")) == 0 and placard(tab) == placard(other)
}

// What an inspector might do after a try, short of saying that it's been done.
type Step = save_door_c | save_door_g | add_door | remove_door | edit_code | open_example | reload

fn take_step(tab: BrowserTab, step: Step) {
  match step {
    :save_door_c | :save_door_g => {
      tab.click(if step == :save_door_c { "Edit door C" } else { "Edit door G" })
      tab.click("Save")
    }
    :add_door => {
      tab.click("Edit Main hall")
      tab.click("Save, and add a door here")
      record_door(tab, "800", "I can't tell yet")
    }
    :remove_door => {
      tab.click("Edit door F")
      tab.click("Remove")
    }
    :edit_code => { enter_figure(tab, "Door width per person (mm)", "6") }
    :open_example => open_example(tab, "Alder Green Village Hall")
    :reload => tab.reload()
  }
}

// The two browsers take the same step, but only one has tried a change first.
test "after any other step, nothing that's saved or shown tells that a change was tried" {
  set_time_limit(120s)
  (tab, control) = (open_tab("/"), open_tab("/", browser: "control"))
  tab.click(
    "Try it: {each("Unlock door G", "Widen door C to 1500 mm", "Add an exit of 900 mm to Main hall")}"
  )
  step = each(Step.all)
  for one in [tab, control] { take_step(one, step) }
  for button in ["Undo", "Redo"] {
    expect tab.stored(:local, "survey") == control.stored(:local, "survey")
    expect tab.screen() == control.screen()
    for one in [tab, control] {
      if one.is_enabled(button) { one.click(button) }
    }
  }

  expect tab.screen() == control.screen()
}
