import test_tabs { BrowserTab, css, open_tab }
import ../steps { describe, limit, question, record_door, toggle_lock }

with test_tabs

test "widening a door on the map raises the limit, and narrowing it too far makes it useless" {
  tab = open_tab("/")
  for (width, expected) in [("1000", "360"), ("1004", "360"), ("749", "160")] {
    tab.click("Edit door C")
    tab.type("Clear width (mm)", width)
    tab.click("Save")
    expect limit(tab) == expected
  }

  expect tab.texts(css(".door .traffic"))[2] == "too narrow"
}

test "a door can be unlocked, and pointed somewhere else" {
  tab = open_tab("/")
  toggle_lock(tab, "G")
  expect limit(tab) == "460"
  tab.click("Edit door G")
  tab.type("Leads to", "Meeting room")
  tab.click("Save")
  expect limit(tab) == "340" and tab.count(css(".sign")) == 3
}

test "what's typed is dropped by Cancel, and isn't saved if it's blank" {
  tab = open_tab("/")
  tab.click("Edit door C")
  tab.type("Clear width (mm)", "")
  tab.click("Save")
  tab.type("Clear width (mm)", "2000")
  tab.click("Cancel")
  tab.press_in("Edit door C", "enter")
  expect tab.value("Clear width (mm)") == "900" and tab.is_disabled("Undo")
}

test "a room's use changes what it holds" {
  tab = open_tab("/")
  tab.click("Edit Main hall")
  tab.type("Use", "Tables")
  tab.click("Save")
  expect limit(tab) == "200"
}

test "removing a corridor leaves the doors onto it unexplored" {
  tab = open_tab("/")
  tab.click("Lose door H")
  tab.click("Edit Side passage")
  tab.click("Remove")
  expect limit(tab) == "180" and question(tab)[1] == "Done, but for 3 unexplored doors"
  expect tab.texts(css(".outcome")) == ["With no door lost, everyone gets out: 180 people."]
}

test "a door that was missed is added by going back to its room" {
  tab = open_tab("/")
  tab.click("Edit Meeting room")
  tab.click("Save, and add a door here")
  record_door(tab, "750", "Outside")
  expect limit(tab) == "460" and question(tab)[0] == "In Meeting room"
}

test "a dialog closes if another tab changes the floor" {
  (tab, other) = (open_tab("/"), open_tab("/"))
  tab.click("Edit door H")
  expect tab.is_visible("Save")
  other.click("Edit door A")
  other.click("Remove")
  expect not tab.is_visible("Save") and tab.count(css(".door")) == 7
}

// The hall's one door, A, has been met again from the lobby as door D, and left unexplored.
fn pointed_back_at_the_hall() -> BrowserTab {
  tab = open_tab("/")
  tab.click("Start a walk-through")
  describe(tab, "Standing crowd", "", "10", "9.5")
  record_door(tab, "900", "Somewhere new")
  describe(tab, "Corridor", "Lobby", "3", "2")
  for _ in 0..2 { record_door(tab, "900", "Outside") }
  tab.click("No, it's a different doorway")
  record_door(tab, "900", "I can't tell yet")
  tab.click("Edit door D")
  tab.type("Leads to", "Main hall")
  tab.click("Save")
  tab
}

fn limit_and_routes(tab: BrowserTab) -> List<Text> {
  [limit(tab)] + tab.texts(css(".rooms tbody td:nth-child(2)"))
}

test "a door that's pointed at a space on the map isn't a second route until that's confirmed" {
  tab = pointed_back_at_the_hall()
  expect limit_and_routes(tab) == ["60", "1"]
  expect question(tab) == ["In Lobby", "Is door D one that you've already recorded?"]
  expect tab.is_focused(css("#question"))
  tab.click("Yes, it's door A")
  expect limit_and_routes(tab) == ["60", "1"] and tab.texts(css(".door .letter")) == ["A", "B", "C"]
  tab.click("Undo")
  tab.click("No, it's a different doorway")
  expect limit_and_routes(tab) == ["180", "2"]
}

test "nor is one that's pointed outside, from a space that has an exit" {
  tab = open_tab("/")
  tab.click("Edit door F")
  tab.type("Leads to", "Outside")
  tab.click("Save")
  expect question(tab) == ["In Side passage", "Is door F one that you've already recorded?"]
  expect tab.is_focused(css("#question")) and limit(tab) == "340"
  expect tab.texts(css(".choice strong")) == ["Yes, it's door H", "No, it's a different doorway"]

  // Without door A, the hall then has door C's 180, and 240 by door D. The meeting room has 36.
  tab.click("No, it's a different doorway")
  expect limit(tab) == "456"
}
