import test_tabs { css, open_tab }
import ../rules/code { Code, Tenths }
import ../rules/distant_exits { of_crowd }
import ../rules/findings { Findings }
import ../rules/floor { Floor, Side, Space }
import ../rules/helpers { largest_floor, spot }
import ../rules/network { Network }
import ../rules/samples { Sample }
import ../steps { limit, open_example, shown_cautions, tab_showing }
import ./wording

with test_tabs

// The hall is 23.4 m across, and its own exit carries 180.
fn hall_with_distant_exits(length: Side) -> Floor {
  var floor = Floor()
  hall = floor.add_space(Space { name: "Hall", use: :standing, length: 20, width: 12 })
  corridor = floor.add_space(Space { name: "Corridor", use: :corridor, length, width: 3 })
  floor.add_door(hall, :outside, 900)
  for _ in 0..2 { floor.add_door(hall, :space(corridor), 2400) }
  for _ in 0..2 { floor.add_door(corridor, :outside, 2400) }
  floor
}

test "a room that relies on distant exits keeps its limit, with a caution on screen and in print" {
  tab = tab_showing(hall_with_distant_exits(150))
  for is_printing in [false, true] {
    tab.set_printing(is_printing)
    expect limit(tab) == "480"
    expect shown_cautions(tab) == ["Hall may hold 480, but its exits within 45.0 m carry 180."]
  }
}

test "an exit at 45.1 m is distant, and one at 45.0 m is near" {
  tab = tab_showing(hall_with_distant_exits(21.4))
  expect shown_cautions(tab) == ["Hall may hold 480, but its exits within 45.0 m carry 180."]
  tab.click("Edit Corridor")
  tab.type("Length (m)", "21.3")
  tab.click("Save")
  expect limit(tab) == "480" and tab.count(css(".cautions")) == 0
}

test "the first leg to an exit is from the room's middle" {
  (along, expected) = each(
    (spot(:top, 35), ""),
    (spot(:top, 35.01), "Hall may hold 480, but its exits within 45.0 m carry 180."),
  )
  var floor = hall_with_distant_exits(150)
  floor.place_door(1, 0, spot(:right, 6))
  floor.place_door(1, 1, spot(:top, 0))
  floor.place_door(3, 1, along)
  tab = tab_showing(floor)
  expect limit(tab) == "480" and shown_cautions(tab).join("") == expected
}

test "a room may get both cautions, and the one about distant exits comes first" {
  var floor = hall_with_distant_exits(150)
  for door, at in [spot(:top, 10), spot(:top, 4), spot(:top, 7)] { floor.place_door(door, 0, at) }
  tab = tab_showing(floor)
  expect limit(tab) == "480"
  expect tab.texts(css(".cautions :is(h2, li)")) == [
    "Caution: distant exits",
    "Hall may hold 480, but its exits within 45.0 m carry 180.",
    "Caution: doors close together",
    "Hall may hold 480, but its ways out are at most 6.0 m apart.",
  ]
}

test "none of the examples has a caution" {
  tab = open_tab("/")
  open_example(tab, each(Sample.all).title)
  expect tab.count(css(".cautions")) == 0
}

// Tries every walk from a space that's no longer than `left`, and marks the exits that it finds.
fn find_exits(network: Network, space: Int, left: Int, edit found: Set<Int>) {
  beyond = left - network.places[space].crossing
  if beyond < 0 { return }
  for door, link in network.links {
    if link.capacity == 0 or (link.from != space and link.to != space) { continue }
    if link.to == network.outside() {
      found.add(door)
    } else {
      find_exits(network, link.from + link.to - space, beyond, edit found)
    }
  }
}

fn expected_cautions(floor: Floor, code: Code) -> List<Text> {
  findings = Findings.of(floor, code)
  var expected = List<Text>()
  for room, allowed in findings.allowed {
    var near = Set<Int>(), carried = 0
    find_exits(findings.network, room, code.longest_walk.units, edit near)
    for door in near { carried += findings.network.links[door].capacity }
    if allowed <= carried { continue }
    expected.push(
      "Space {room} may hold {allowed.with_commas()}, but its exits within {code.longest_walk} m carry {carried.with_commas()}."
    )
  }

  expected
}

fn large_case(seed: Int) -> (Floor, Code) {
  longest_walk = Tenths.units(180 + seed * 30)
  (largest_floor(seed, 26), Code { standing_area: 0.2, single_exit_allowance: 500, longest_walk })
}

test "just those rooms get a caution that may hold more than their near exits carry" {
  var seen = 0
  for seed in 0..8 {
    (floor, code) = large_case(seed)
    findings = Findings.of(floor, code)
    found = of_crowd(findings.network, findings.allowed)
    expect found.map(one => wording.exits_are_distant(one, floor, code))
      == expected_cautions(floor, code)
    seen += found.size
  }

  expect seen >= 10
}

test "the page lists each of them" {
  set_time_limit(120s)
  (floor, code) = large_case(0)
  shown = shown_cautions(tab_showing(floor, code: code))
  expect shown.size == 5 and shown == expected_cautions(floor, code)
}
