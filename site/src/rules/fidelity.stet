// The proofs about crowds are about a network. These tie it to the floor and the code that the
// inspector entered. They use none of network.stet's helpers, so that a slip there shows up here.
import ./code { Code }
import ./floor { Door, Floor }
import ./groups { Group, has }
import ./network { Network }
import ./patches { Patch }
import ./routing { Routing, entering, is_routing }
import ./safety { is_group }

// `count` people fit in `whole` when each needs `each`, and one more wouldn't.
spec fn is_all_that_fit(count: Int, each: Int, whole: Int) -> Bool {
  count * each <= whole < (count + 1) * each
}

// Whether a door is one that people can escape by.
pub spec fn is_usable(door: Door, code: Code) -> Bool {
  not door.is_locked and door.to != :unexplored and door.width >= code.narrowest_door
}

// Both the network's distances and a Distance's units are tenths of a meter.
pub proof fn the_limits_are_the_codes(floor: Floor, code: Code) {
  spec network = Network.of(floor, code)
  claim network.allowance == code.single_exit_allowance
  claim network.longest_walk == code.longest_walk.units
  claim network.longest_dead_end == code.longest_dead_end.units
  claim network.places.size == floor.spaces.size and network.links.size == floor.doors.size
}

// A usable door joins the places that it was recorded between, and carries as many whole people as
// its width allows. Any other carries nobody. Widths are compared in hundredths of a millimeter.
pub proof fn a_door_is_as_recorded(floor: Floor, code: Code, index: Int) {
  require 0 <= index < floor.doors.size

  spec door = floor.doors[index]
  spec link = Network.of(floor, code).links[index]
  claim link.from == door.from
  claim if door.to is :space(other) { link.to == other }
  claim if door.to == :outside { link.to == floor.spaces.size }
  claim (link.capacity > 0) == is_usable(door, code)
  claim door.is_usable(code) == is_usable(door, code)
  claim if is_usable(door, code) {
    is_all_that_fit(link.capacity, code.door_width_each.units, door.width * 100)
  }
}

// A room holds as many whole people as the code's figure for its use allows, and a corridor holds
// nobody. Areas are compared in square centimeters.
pub proof fn a_load_comes_from_the_area(floor: Floor, code: Code, index: Int) {
  require 0 <= index < floor.spaces.size

  spec space = floor.spaces[index]
  spec area = space.length.units * space.width.units
  spec load = Network.of(floor, code).places[index].load
  claim match space.use {
    :standing => is_all_that_fit(load, code.standing_area.units * 100, area)
    :seated => is_all_that_fit(load, code.seated_area.units * 100, area)
    :tables => is_all_that_fit(load, code.tables_area.units * 100, area)
    :classroom => is_all_that_fit(load, code.classroom_area.units * 100, area)
    :workplace => is_all_that_fit(load, code.workplace_area.units * 100, area)
    :storage => is_all_that_fit(load, code.storage_area.units * 100, area)
    :corridor => load == 0
  }
}

// A space carries as many whole people as its shorter side allows, whatever it's used for.
// A hundredth of a meter is 1000 hundredths of a millimeter.
pub proof fn a_space_carries_by_its_shorter_side(floor: Floor, code: Code, index: Int) {
  require 0 <= index < floor.spaces.size

  spec space = floor.spaces[index]
  spec shorter_side = min(space.length.units, space.width.units)
  spec throughput = Network.of(floor, code).places[index].throughput
  claim is_all_that_fit(throughput, code.corridor_width_each.units, shorter_side * 1000)
}

// Whatever a space is used for, everyone who passes through it has the code's width. That goes for
// the routing that a safe crowd is proved to have, and for every drill.
pub proof fn no_space_passes_more_than_its_width_carries(
  floor: Floor,
  code: Code,
  people: [Int],
  lost: Int?,
  routing: Routing,
  index: Int,
) {
  require 0 <= index < floor.spaces.size
  require is_routing(Network.of(floor, code), people, lost, routing)

  spec space = floor.spaces[index]
  spec passers = entering(Network.of(floor, code), routing.through, index)
  spec needed = passers * code.corridor_width_each.units
  claim needed <= space.width.units * 1000 and needed <= space.length.units * 1000
}

// The walk across a space is its diagonal, rounded up to the next tenth of a meter. Lengths are
// compared in centimeters.
pub proof fn a_crossing_is_the_diagonal(floor: Floor, code: Code, index: Int) {
  require 0 <= index < floor.spaces.size

  spec length = floor.spaces[index].length.units
  spec width = floor.spaces[index].width.units
  spec crossing = Network.of(floor, code).places[index].crossing * 10
  claim (crossing - 10) * (crossing - 10) < length * length + width * width <= crossing * crossing
}

// A leg to or from a door with no spot is that diagonal.
pub proof fn an_unplaced_door_is_a_crossing_away(
  floor: Floor,
  code: Code,
  index: Int,
  space: Int,
  other: Patch?,
) {
  require 0 <= index < floor.doors.size and floor.doors[index].touches(space)
  require floor.doors[index].spot_in(space) is none

  spec place = Network.of(floor, code).places[space]
  spec spot = Network.of(floor, code).links[index].spot_in(space)
  claim place.leg(spot, other) == place.crossing and place.leg(other, spot) == place.crossing
}

// Whichever spaces are picked, some group has just those. So a rule about every group is a rule
// about every set of spaces.
pub proof fn every_set_of_spaces_is_a_group(network: Network, is_picked: [Bool]) {
  require is_picked.size == network.places.size
  claim any group: Group {
    is_group(network, group) and is_just(group, is_picked, is_picked.size)
  }

  prove is_group(network, group_of(is_picked, is_picked.size))
}

// Whether the group has those of the first `count` spaces that are picked, and nothing else.
spec fn is_just(group: Group, is_picked: [Bool], count: Int) -> Bool {
  every space in 0..16 {
    has(group, space) == (space < count and is_picked.get(space) == true)
  }
}

spec fn group_of(is_picked: [Bool], count: Int) -> Group {
  require 0 <= count <= is_picked.size < 16
  claim result < 1 << count and is_just(result, is_picked, count)

  if count == 0 { return 0 }
  others = group_of(is_picked, count - 1)
  if is_picked[count - 1] { others | groups.only(count - 1) } else { others }
}
