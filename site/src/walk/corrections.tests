import test_tabs { css, open_tab }
import ../steps { limit, question, record_door }

with test_tabs

test "widening a door on the map raises the limit, and narrowing it too far makes it useless" {
  tab = open_tab("/")
  for (width, expected) in [("1000", "360"), ("1004", "360"), ("749", "160")] {
    tab.click("Edit door C")
    tab.type("Clear width (mm)", width)
    tab.click("Save")
    expect limit(tab) == expected
  }

  expect tab.texts(css(".door .traffic"))[2] == "too narrow"
}

test "a door can be unlocked, and pointed somewhere else" {
  tab = open_tab("/")
  tab.click("Edit door G")
  tab.click("Locked or blocked")
  tab.click("Save")
  expect limit(tab) == "460"
  tab.click("Edit door G")
  tab.type("Leads to", "Meeting room")
  tab.click("Save")
  expect limit(tab) == "340" and tab.count(css(".sign")) == 3
}

test "what's typed is dropped by Cancel, and isn't saved if it's blank" {
  tab = open_tab("/")
  tab.click("Edit door C")
  tab.type("Clear width (mm)", "")
  tab.click("Save")
  tab.type("Clear width (mm)", "2000")
  tab.click("Cancel")
  tab.press_in("Edit door C", "enter")
  expect tab.value("Clear width (mm)") == "900" and tab.is_disabled("Undo")
}

test "a room's use changes what it holds" {
  tab = open_tab("/")
  tab.click("Edit Main hall")
  tab.type("Use", "Tables")
  tab.click("Save")
  expect limit(tab) == "200"
}

test "removing a corridor leaves the doors onto it unexplored" {
  tab = open_tab("/")
  tab.click("Lose door H")
  tab.click("Edit Side passage")
  tab.click("Remove")
  expect limit(tab) == "180" and question(tab)[1] == "Done, but for 3 unexplored doors"
  expect tab.texts(css(".outcome")) == ["With no door lost, everyone gets out: 180 people."]
}

test "a door that was missed is added by going back to its room" {
  tab = open_tab("/")
  tab.click("Edit Meeting room")
  tab.click("Save, and add a door here")
  record_door(tab, "750", "Outside")
  expect limit(tab) == "460" and question(tab)[0] == "In Meeting room"
}

test "a dialog closes if another tab changes the floor" {
  (tab, other) = (open_tab("/"), open_tab("/"))
  tab.click("Edit door H")
  expect tab.is_visible("Save")
  other.click("Edit door A")
  other.click("Remove")
  expect not tab.is_visible("Save") and tab.count(css(".door")) == 7
}
