import test_tabs { BrowserTab, css, open_tab }
import ../rules/floor { Space }
import ../rules/helpers { hall_of }
import ../steps { open_example, tab_showing, toggle_lock }

with test_tabs

fn column_of(tab: BrowserTab, table: Str, number: Int) -> List<Text> {
  tab.texts(css("{table} tbody td:nth-child({number})"))
}

test "each room's routes, walk and share" {
  tab = open_tab("/")
  expect tab.texts(css(".rooms tbody .link")) == ["Main hall", "Meeting room", "Kitchen"]
  expect tab.texts(css(".rooms tbody small"))[1] == "Tables, 9.0 × 6.0 m"
  expect column_of(tab, ".rooms", 2) == ["3", "1", "1"]

  // The passage adds 12.1 m to the rooms' diagonals of 10.9 m and 7.3 m.
  expect column_of(tab, ".rooms", 3) == ["23.4 m", "23.0 m", "19.4 m"]
  expect column_of(tab, ".rooms", 4) == ["480", "36", "4"]
  expect column_of(tab, ".rooms", 5) == ["315", "23", "2"]
  expect column_of(tab, ".rooms", 6) == List.filled(3, "Losing door A")
  tab.click("Try it: Unlock door G")
  expect column_of(tab, ".rooms", 6) == ["Losing door A", "Its floor area", "Its floor area"]
}

test "what losing each door would do" {
  tab = open_tab("/")
  expect column_of(tab, ".doors", 3) == ["320", "300", "180", "240", "170", "160", "locked", "160"]
  all = "All get out"
  expect column_of(tab, ".doors", 4)
    == [all, all, all, all, "23 depend on it", "2 depend on it", "–", all]

  // Of 520, the exits that are left take 340, 340 and 460. Without door D, the hall's 480 just fit.
  expect column_of(tab, ".doors", 5) == [
    "180 left behind",
    "180 left behind",
    "60 left behind",
    all,
    "36 left behind",
    "4 left behind",
    "–",
    "40 left behind",
  ]
}

test "the table and the map give one reason why a door isn't usable, and the interview its far side" {
  var floor = hall_of(:standing, 12, 10, 900, [])
  lobby = floor.add_space(Space { name: "Lobby", use: :corridor, length: 3, width: 2 })
  floor.add_door(0, :outside, 700, is_locked: true)
  floor.add_door(0, :unexplored, 700)
  floor.add_door(0, :unexplored, 900, is_locked: true)
  floor.add_door(0, :outside, 700)
  floor.add_door(lobby, :space(0), 900, is_locked: true)
  tab = tab_showing(floor)
  reasons: List<Text> = ["locked", "unexplored", "locked", "too narrow", "locked"]
  expect column_of(tab, ".doors", 3) == reasons and tab.texts(css(".door .traffic")) == reasons
  expect column_of(tab, ".doors", 4) == List.filled(5, "–")
  expect tab.count(css(".passage.shut")) == 5 and tab.count(css(".drill")) == 0

  tab.click("Edit Hall")
  tab.click("Save, and add a door here")
  expect tab.texts(css(".known-doors li")) == [
    "A 700 mm, to outside, locked",
    "B 700 mm, unexplored",
    "C 900 mm, unexplored",
    "D 700 mm, to outside",
    "E 900 mm, to Lobby, locked",
  ]
}

test "a sorted table still opens the door that was picked" {
  tab = open_tab("/")
  open_example(tab, "The Cellar Club")
  tab.click("Width")
  expect column_of(tab, ".doors", 2) == ["900 mm", "1200 mm", "1200 mm", "1400 mm", "1500 mm"]
  tab.click("Door D")
  expect tab.is_visible("Door D, in Bar")
}

test "a new floor has nothing to list" {
  tab = open_tab("/")
  tab.click("New floor")
  expect tab.is_visible("There are no rooms yet.") and tab.is_visible("There are no doors yet.")
}

test "a room that's held back by something of its own says what" {
  tab = open_tab("/")
  toggle_lock(tab, "F")
  expect tab.texts(css(".rooms tbody tr:nth-child(3) td:nth-child(6) :is(span, small)"))
    .has("No route reaches the outside. Locked, unexplored and narrow doors don't count.")
}
