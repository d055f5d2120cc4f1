import test_tabs { BrowserTab, css, open_tab, wait }
import ../rules/floor { Space }
import ../rules/samples { Sample }
import ../steps { describe, open_example, record_door, tab_showing }

with test_tabs

fn outcome(tab: BrowserTab) -> Text { tab.texts(css(".outcome"))[0] }

test "the map shows each space's crowd, and marks the doors of the bottleneck" {
  tab = open_tab("/")
  expect tab.texts(css(".space .name"))
    == ["Main hall", "Foyer", "Side passage", "Meeting room", "Kitchen"]

  // The 340 places are shared in proportion to the rooms' areas.
  expect tab.texts(css(".space .count"))
    == ["315 of 480", "carries 600", "carries 280", "23 of 36", "2 of 4"]
  expect tab.texts(css(".door.pinch .letter")) == ["C", "H"]
  expect tab.count(css(".sign.exit")) == 4
  expect outcome(tab) == "With no door lost, everyone gets out: 340 people."
}

test "losing the front doors fills the other two exits" {
  tab = open_tab("/")
  tab.click("Lose door A")
  expect tab.texts(css(".door .traffic")) == [
    "lost", "0 of 300", "180 of 180", "135 of 240", "23 of 170", "2 of 160", "locked", "160 of 160",
  ]
  expect outcome(tab) == "With door A lost, everyone gets out: 340 people."

  // Doors E and F were found from the passage, and people come back through them.
  expect tab.count(css(".people")) == 5 and tab.count(css(".people.backward")) == 2
  tab.click("Full house")
  expect outcome(tab) == "With door A lost, 340 of 520 people get out, leaving 180 behind."
  expect tab.texts(css(".count.stranded")) == ["180 left behind"]
  tab.click("Lose door A")
  expect outcome(tab) == "With no door lost, everyone gets out: 520 people."
}

test "it says why people in a dead end may be left behind at the limit" {
  tab = open_tab("/")
  tab.click("Lose door E")
  expect outcome(tab)
    == "With door E lost, 317 of 340 people get out, leaving 23 behind. The code lets up to 60 depend on one doorway."
  expect tab.count(css(".dot.stranded")) == 8
}

test "a room that was handed its one place is in the drill too" {
  var floor = Sample.cellar.floor()
  office = floor.add_space(Space { name: "Office", use: :workplace, length: 5, width: 4 })
  floor.add_door(1, :space(office), 900)
  tab = tab_showing(floor)
  expect tab.texts(css(".space:not(.corridor) .count")) == ["41 of 160", "18 of 70", "1 of 3"]
  tab.click("Lose door F")
  expect tab.texts(css(".space:not(.corridor) .count"))
    == ["41 of 160", "18 of 70", "1 left behind"]
  expect outcome(tab).starts_with("With door F lost, 59 of 60 people get out")
}

test "each usable door is lost in turn, until one is picked" {
  tab = open_tab("/")
  open_example(tab, "The Cellar Club")
  tab.click("Each in turn")
  for letter in ["A", "B", "C", "D"] {
    expect tab.texts(css(".door.lost .letter")) == [letter]
    wait(2500ms)
  }

  expect tab.count(css(".door.lost")) == 0
  tab.click("Each in turn")
  tab.click("Lose door C")
  wait(1m)
  expect tab.texts(css(".door.lost .letter")) == ["C"]
}

test "a corridor that's the bottleneck is marked, and an unexplored door leads nowhere" {
  tab = open_tab("/")
  open_example(tab, "Chapel Street Studios")
  expect tab.texts(css(".space.pinch .name")) == ["Long corridor"]
  expect tab.texts(css(".sign text")) == ["EXIT", "?", "EXIT"]
}

test "a new floor's first door isn't lost because the last floor's was" {
  tab = open_tab("/")
  tab.click("Lose door A")
  tab.click("New floor")
  describe(tab, "Tables", "", "6", "5")
  record_door(tab, "900", "Outside")
  expect outcome(tab) == "With no door lost, everyone gets out: 20 people."
}

test "each door shows its width, and a small room has a dot for each person" {
  tab = open_tab("/")
  open_example(tab, "The Cellar Club")
  expect tab.texts(css(".door .width")) == ["1200 mm", "1400 mm", "1500 mm", "900 mm", "1200 mm"]
  expect tab.count(css(".dot")) == 230 and tab.count(css(".dot.present")) == 60
}

test "a floor whose limit really is nobody says so" {
  tab = open_tab("/")
  tab.click("New floor")
  describe(tab, "Tables", "", "6", "5")
  expect outcome(tab) == "Nobody can be let in yet."
}
