import test_tabs
import ../rules/close_doors { of_crowd }
import ../rules/code { Code }
import ../rules/findings { Findings }
import ../rules/floor { Door, Floor, Space }
import ../rules/helpers { hall_of, sports_hall, sports_hall_with_two_unlocked, spot }
import ../rules/spots { Along }
import ../steps { limit, shown_cautions, tab_showing, walks }
import ./wording

with test_tabs

fn cautions_for(floor: Floor, code: Code = Code {}) -> List<Text> {
  findings = Findings.of(floor, code)
  of_crowd(findings.network, findings.allowed)
    .map(found => wording.ways_out_are_close(found, floor))
}

// The hall is 23.4 m across.
fn hall_with_second_exit_at(along: Along) -> Floor {
  hall_of(:standing, 20, 12, 1800, [spot(:top, 4), spot(:top, along)])
}

const three_meters: List<Text> = ["Hall may hold 360, but its ways out are at most 3.0 m apart."]

test "exits side by side keep their limit, with a caution on screen and in print" {
  tab = tab_showing(hall_with_second_exit_at(7))
  for is_printing in [false, true] {
    tab.set_printing(is_printing)
    expect limit(tab) == "360" and shown_cautions(tab) == three_meters
  }
}

test "they're close at under half the diagonal, once both lengths are rounded up" {
  expect cautions_for(hall_with_second_exit_at(15.6))
    == ["Hall may hold 360, but its ways out are at most 11.6 m apart."]
  expect cautions_for(hall_with_second_exit_at(each(15.61, 15.7))) == []
}

test "there's no caution if a way out has no spot" {
  var floor = hall_with_second_exit_at(7)
  floor.place_door(1, 0, none)
  expect cautions_for(floor) == []
}

test "nor for a room with one way out, or that holds no more than the allowance" {
  floor = hall_with_second_exit_at(7)
  expect cautions_for(floor, code: Code { single_exit_allowance: 359 }) == three_meters
  expect cautions_for(floor, code: Code { single_exit_allowance: 360 }) == []
  one_exit = Findings.of(hall_of(:standing, 10, 8, 900, [spot(:top, 4)]), Code {})
  expect of_crowd(one_exit.network, [100]) == []
}

test "a door is no way out if it leads only back into the room" {
  var floor = hall_with_second_exit_at(7)
  store = floor.add_space(Space { name: "Store", use: :storage, length: 3, width: 2 })
  floor.place_door(floor.add_door(0, :space(store), 900), 0, spot(:bottom, 19))
  expect cautions_for(floor) == three_meters

  floor.add_door(store, :space(0), 900)
  yard = floor.add_space(Space { name: "Yard", use: :corridor, length: 3, width: 2 })
  floor.add_door(yard, :space(store), 900)
  gate = floor.add_door(yard, :outside, 900, is_locked: true)
  expect cautions_for(floor) == three_meters

  floor.remove_door(3)
  floor.set_door(gate - 1, Door { ..floor.doors[gate - 1], is_locked: false })
  expect cautions_for(floor) == []
}

test "locked exits don't count, and the figure is for the pair that's farthest apart" {
  expect cautions_for(sports_hall()) == []
  tab = tab_showing(sports_hall_with_two_unlocked())
  expect limit(tab) == "360" and walks(tab) == ["36.7 m"]
  expect shown_cautions(tab) == ["Hall may hold 360, but its ways out are at most 22.0 m apart."]
  expect cautions_for(hall_of(:standing, 20, 12, 900, [
    spot(:top, 4), spot(:top, 9), spot(:top, 6),
  ])) == ["Hall may hold 360, but its ways out are at most 5.0 m apart."]
}
