import test_tabs { BrowserTab, css, open_tab }
import ../steps { bottleneck, describe, limit, question, record_door }

with test_tabs

// A hall of 10 by 9.5 meters has room for 190 to stand.
fn in_a_hall() -> BrowserTab {
  tab = open_tab("/")
  tab.click("Start a walk-through")
  describe(tab, "Standing crowd", "", "10", "9.5")
  tab
}

test "the limit grows as each door is followed to the outside" {
  tab = in_a_hall()
  expect limit(tab) == "0" and bottleneck(tab)[0] == "No way out of Main hall"
  record_door(tab, "900", "Outside")
  expect limit(tab) == "60" and tab.is_visible("Limit so far")
  record_door(tab, "1200", "Somewhere new")
  expect question(tab) == ["Through door B", "What's this space used for?"]
  describe(tab, "Corridor", "Lobby", "4", "2")
  expect limit(tab) == "60" and tab.texts(css(".known-doors li")) == ["B 1200 mm, to Main hall"]
  record_door(tab, "850", "Outside")
  expect limit(tab) == "170" and tab.texts(css(".space.here .name")) == ["Lobby"]
  tab.click("No more doors here")
  expect question(tab) == ["In Main hall", "Is there another door here?"]
  tab.click("No more doors here")
  expect question(tab) == ["2 spaces, 3 doors", "The walk-through is done"]
  expect tab.is_visible("Headcount limit")
}

test "an unexplored door counts for nothing until it's followed" {
  tab = in_a_hall()
  record_door(tab, "900", "Outside")
  record_door(tab, "900", "I can't tell yet")
  tab.click("No more doors here")
  expect limit(tab) == "60" and question(tab)[1] == "Done, but for 1 unexplored door"
  tab.click("Follow door B")
  tab.click("Outside")
  tab.click("No, it's a different doorway")
  expect limit(tab) == "180" and question(tab)[1] == "The walk-through is done"
}

test "a locked door counts for nothing" {
  tab = in_a_hall()
  tab.click("Yes, measure it")
  tab.click("1200")
  expect tab.is_visible("It carries 240 people.")
  tab.click("Locked or blocked")
  tab.click("Next")
  tab.click("Skip")
  tab.click("Outside")
  expect limit(tab) == "0"
    and tab.texts(css(".known-doors li")) == ["A 1200 mm, to outside, locked"]
}

test "a door's form says what it carries, or why it counts for nothing" {
  tab = in_a_hall()
  tab.click("Yes, measure it")
  for (width, if_unlocked) in [
    ("", "Measure the opening with the door wide open."),
    ("749", "A door under 750 mm counts for nothing."),
    ("750", "It carries 150 people."),
  ] {
    tab.type("Clear width (mm)", width)
    for expected in [if_unlocked, "A locked door counts for nothing."] {
      expect tab.texts(css(".question .preview")).last() == expected
      tab.click("Locked or blocked")
    }
  }
}

test "a doorway that's met again from its other side isn't a second route" {
  tab = in_a_hall()
  record_door(tab, "900", "Somewhere new")
  describe(tab, "Corridor", "Lobby", "3", "2")
  record_door(tab, "900", "Outside")
  record_door(tab, "900", "Outside")
  tab.click("No, it's a different doorway")
  record_door(tab, "900", "Into Main hall")
  tab.click("Yes, it's door A")
  expect limit(tab) == "60" and tab.texts(css(".door .letter")) == ["A", "B", "C"]
  record_door(tab, "900", "Into Main hall")
  tab.click("No, it's a different doorway")
  expect limit(tab) == "180"
}

fn with_an_exit_entered_again() -> BrowserTab {
  tab = open_tab("/")
  tab.click("Start a walk-through")
  describe(tab, "Standing crowd", "Hall", "12", "10")
  record_door(tab, "900", "Outside")
  record_door(tab, "850", "Outside")
  tab
}

test "an exit that's entered again isn't a second route until that's confirmed" {
  tab = with_an_exit_entered_again()
  expect question(tab) == ["In Hall", "Is door B one that you've already recorded?"]
  expect tab.texts(css(".limit h2, .limit .figure")) == ["Limit so far", "60"]
  tab.reload()
  tab.click("Back")
  expect question(tab)[1] == "Where does door B lead?" and limit(tab) == "60"
  tab.click("Outside")
  tab.click("No, it's a different doorway")
  expect limit(tab) == "170"
}

test "an exit that's said to be the same is kept once, at the narrower width" {
  tab = with_an_exit_entered_again()
  tab.click("Yes, it's door A")
  expect limit(tab) == "60" and tab.texts(css(".known-doors li")) == ["A 850 mm, to outside"]
}

test "wherever a door is measured, it says that double doors are one doorway" {
  tab = in_a_hall()
  tab.click("Yes, measure it")
  tab.click("900")
  expect tab.has_text(css(".question"), "Double doors are one doorway")
  tab.click("Next")
  tab.click("Edit door A")
  expect tab.has_text(css("dialog"), "Double doors are one doorway")
}

test "a size that's missing or impossible isn't taken" {
  tab = open_tab("/")
  tab.click("New floor")
  tab.click("Tables")
  tab.type("Length (m)", "10")
  for width in ["", "0", "-3", "wide", "201"] {
    tab.type("Width (m)", width)
    tab.click("Next")
    expect question(tab)[1] == "How big is it?"
  }

  tab.type("Width (m)", "6")
  expect tab.is_visible("Its area has room for 40 people.")
}

test "Back and Undo retrace the questions, and a reload keeps the place" {
  tab = in_a_hall()
  record_door(tab, "900", "Somewhere new")
  tab.click("Storage")
  tab.reload()
  tab.click("Back")
  tab.click("Back")
  expect question(tab) == ["In Main hall", "Where does door A lead?"]
  tab.click("Outside")
  tab.click("Undo")
  expect question(tab)[1] == "Where does door A lead?" and limit(tab) == "0"
}

test "each question takes the focus" {
  tab = in_a_hall()
  expect tab.is_focused(css("#question"))
  tab.click("Yes, measure it")
  expect tab.is_focused("Clear width (mm)")
}

test "a double click answers only one question" {
  tab = in_a_hall()
  record_door(tab, "900", "Somewhere new")
  describe(tab, "Storage", "", "3", "2")
  tab.double_click("No more doors here")
  expect question(tab) == ["In Main hall", "Is there another door here?"]
}

test "a finished floor can be named, but not with nothing" {
  tab = in_a_hall()
  tab.click("No more doors here")
  for title in [" Scout hut ", " "] {
    tab.type("Name of this floor", title)
    tab.press("enter")
    expect tab.texts(css(".map h2")) == ["Scout hut"]
  }
}

test "a corridor's size is read back as what it carries" {
  tab = in_a_hall()
  record_door(tab, "900", "Somewhere new")
  tab.click("Corridor")
  tab.type("Length (m)", "12")
  tab.type("Width (m)", "1.3")
  expect tab.is_visible("It carries 260 people.")
}
