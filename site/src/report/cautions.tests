import test_tabs { BrowserTab, css }
import ../rules/floor { Floor, Side, Space }
import ../steps { limit, tab_showing }

with test_tabs

fn cautions(tab: BrowserTab) -> List<Text> { tab.texts(css(".cautions li")) }

// The hall is 23.4 m across, and its own exit carries 180.
fn hall_and_corridor(length: Side) -> Floor {
  var floor = Floor()
  hall = floor.add_space(Space { name: "Hall", use: :standing, length: 20, width: 12 })
  corridor = floor.add_space(Space { name: "Corridor", use: :corridor, length, width: 3 })
  floor.add_door(hall, :outside, 900)
  for _ in 0..2 { floor.add_door(hall, :space(corridor), 2400) }
  for _ in 0..2 { floor.add_door(corridor, :outside, 2400) }
  floor
}

test "a room that relies on distant exits keeps its limit, with a caution on screen and in print" {
  tab = tab_showing(hall_and_corridor(150))
  for is_printing in [false, true] {
    tab.set_printing(is_printing)
    expect limit(tab) == "480"
    expect cautions(tab) == ["Hall may hold 480, but its exits within 45.0 m carry 180."]
  }
}

test "an exit at 45.1 m is distant, and one at 45.0 m is near" {
  tab = tab_showing(hall_and_corridor(21.4))
  expect cautions(tab) == ["Hall may hold 480, but its exits within 45.0 m carry 180."]
  tab.click("Edit Corridor")
  tab.type("Length (m)", "21.3")
  tab.click("Save")
  expect limit(tab) == "480" and tab.count(css(".cautions")) == 0
}
