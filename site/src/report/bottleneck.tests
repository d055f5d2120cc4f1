// What the page gives as the bottleneck.
import test_tabs { BrowserTab, css, open_tab }
import ../rules/floor { Floor, Space }
import ../rules/helpers { floor_of, hall_and_passage }
import ../steps { advice, bottleneck, limit, open_example, tab_showing, toggle_lock }

with test_tabs

test "rooms that share a corridor share its capacity" {
  tab = open_tab("/")
  open_example(tab, "Chapel Street Studios")
  expect limit(tab) == "240" and tab.is_visible("None found")
  expect bottleneck(tab)[..2] == [
    "The width of Long corridor",
    "Everyone in Large studio and Small studio has to get out by Long corridor (240 people).",
  ]
}

fn rows(tab: BrowserTab) -> List<Text> {
  tab.texts(css(".rooms tbody :is(strong, td:last-child > span)"))
}

test "the bottleneck counts the empty places of a room whose row has a tighter cause" {
  tab = open_tab("/")
  open_example(tab, "Chapel Street Studios")
  toggle_lock(tab, "D")
  expect limit(tab) == "240"
    and bottleneck(tab) == [
      "The width of Long corridor",
      "Everyone in Large studio and Small studio has to get out by Long corridor (240 people).",
      "That keeps out 84 people.",
    ]
  expect rows(tab) == ["180", "The width of Long corridor", "60", "Only one way out, by door E"]
  expect tab.texts(css(".space.pinch .name")) == ["Long corridor"]
  expect tab.has_text(css(".rooms"), "Every route from Small studio goes that way")

  tab.click("Edit Long corridor")
  tab.type("Width (m)", "1.5")
  tab.click("Save")
  expect limit(tab) == "276" and bottleneck(tab)[0] == "Only one way out, by door E"
  expect bottleneck(tab)[2] == "That keeps out 48 people."
}

test "it mentions the rest when some empty places aren't behind the bottleneck" {
  tab = tab_showing(
    floor_of(
      [(:standing, 12, 10), (:standing, 8, 6), (:corridor, 6, 4)],
      [(0, :space(2), 900), (1, :space(2), 900), (2, :outside, 1800), (2, :outside, 1800)],
    )
  )
  expect limit(tab) == "120" and bottleneck(tab)[0] == "Only one way out, by door A"
  expect bottleneck(tab)[2]
    == "That keeps out 180 people. The rooms below show what keeps out the rest."
}

test "of two causes that keep out as many, the bottleneck is the earlier room's" {
  var floor = Floor()
  for name in ["Hall", "Annex"] {
    floor.add_space(Space { name, use: :standing, length: 12, width: 10 })
  }

  // Door A is the annex's, so that the doors' order would give the other answer.
  for room in [1, 0] { floor.add_door(room, :outside, 900) }
  tab = tab_showing(floor)
  expect limit(tab) == "120" and bottleneck(tab)[0] == "Only one way out, by door B"
  expect bottleneck(tab)[2]
    == "That keeps out 180 people. The rooms below show what keeps out the rest."
  expect rows(tab) == ["60", "Only one way out, by door B", "60", "Only one way out, by door A"]
}

test "a store limits those who pass through it, as a corridor does" {
  tab = tab_showing(hall_and_passage(:storage, 0.9))
  expect limit(tab) == "180" and tab.texts(css(".space.pinch .name")) == ["Passage"]
  expect bottleneck(tab)[..2]
    == ["The width of Passage", "Everyone in Hall has to get out by Passage (180 people)."]

  // Wider doors would add nothing to the passage, and a new exit would have to survive its own
  // loss.
  expect tab.texts(css(".changes h3")) == ["None found"]
  tab.click("Full house")
  expect tab.texts(css(".outcome"))
    == ["With no door lost, 180 of 480 people get out, leaving 300 behind."]
}

test "a room's own people don't count against its width" {
  tab = tab_showing(hall_and_passage(:standing, 0.9))
  expect limit(tab) == "190" and tab.texts(css(".space .count")) == ["180 of 480", "10 of 10"]
  expect tab.texts(css(".outcome")) == ["With no door lost, everyone gets out: 190 people."]
}

test "two routes through one doorway are one way out" {
  tab = open_tab("/")
  open_example(tab, "The Cellar Club")
  expect limit(tab) == "60" and advice(tab)[..2] == ["Unlock door E", "+170"]
  expect bottleneck(tab)[..2] == [
    "Only one way out, by door B",
    "Every route from Dance floor and Bar goes that way, and only 60 people may depend on one doorway.",
  ]
}
