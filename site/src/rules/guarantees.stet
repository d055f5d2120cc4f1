// The brief's rules, and the harms that must never happen, each proved for every floor and code.
// `Findings.of` is what the page shows, and `largest_crowd` is what it allows in each room.
import ./code { Code }
import ./findings { Findings }
import ./floor { Door, Floor }
import ./groups { Group, has, inside }
import ./headcount { largest_crowd }
import ./network { Link, Network, a_floor_is_to_scale }
import ./patches { Patch }
import ./safety {
  Scenario, arriving, can_leave, can_walk, can_walk_by, can_walk_from, carried, has_two_routes,
  is_group, is_safe, is_way_out, leads, outflow, passing,
}

part guarantees_lemmas

spec fn is_shut(door: Door) -> Bool { door.is_locked or door.to == :unexplored }

// The floors have the same spaces, and each door that was open is still open and no narrower.
spec fn is_opened_up(before: Floor, after: Floor) -> Bool {
  before.spaces == after.spaces
    and before.doors.size == after.doors.size
    and every index, door in before.doors {
      wider = after.doors[index]
      is_shut(door) or (wider == Door { ..door, width: wider.width } and wider.width >= door.width)
    }
}

// Widening doors never lowers the limit, and nor does unlocking or exploring them.
pub proof fn widening_never_lowers_the_limit(before: Floor, after: Floor, code: Code) {
  require is_opened_up(before, after)
  claim if Findings.of(before, code) returns was {
    if Findings.of(after, code) returns now { was.limit <= now.limit }
  }

  (narrow, wide) = (Network.of(before, code), Network.of(after, code))
  a_floor_is_to_scale(after, code)
  prove is_no_worse(narrow, wide)
  prove every people: List<Int> {
    if is_safe(narrow, people) { is_safe(wide, people) }
  } by {
    stays_safe(narrow, wide, people)
  }
}

// The second floor is the first, with spots given to any doors that had none.
pub spec fn is_placed_further(before: Floor, after: Floor) -> Bool {
  before.spaces == after.spaces
    and before.doors.size == after.doors.size
    and every index, door in before.doors {
      placed = after.doors[index]
      placed == Door { ..door, from_spot: placed.from_spot, to_spot: placed.to_spot }
        and (door.from_spot is none or placed.from_spot == door.from_spot)
        and (door.to_spot is none or placed.to_spot == door.to_spot)
    }
}

pub proof fn placing_never_lowers_the_limit(before: Floor, after: Floor, code: Code) {
  require is_placed_further(before, after)
  claim if Findings.of(before, code) returns was {
    if Findings.of(after, code) returns now { was.limit <= now.limit }
  }

  (vague, exact) = (Network.of(before, code), Network.of(after, code))
  placing_is_no_worse(before, after, code)
  prove every people: List<Int> {
    if is_safe(vague, people) { is_safe(exact, people) }
  } by {
    stays_safe(vague, exact, people)
  }
}

// It makes no difference how wide a locked or unexplored door is, or where it leads.
pub proof fn shut_doors_contribute_nothing(one: Floor, other: Floor, code: Code) {
  require one.spaces == other.spaces and one.doors.size == other.doors.size
  require every index, door in one.doors {
    door == other.doors[index] or is_shut(door) and is_shut(other.doors[index])
  }

  claim if Findings.of(one, code) returns first {
    if Findings.of(other, code) returns second { first.limit == second.limit }
  }

  widening_never_lowers_the_limit(one, other, code)
  widening_never_lowers_the_limit(other, one, code)
}

// Nobody is allowed into a part of the floor that has no usable door out of it.
pub proof fn nobody_is_shut_in(network: Network, group: Group) {
  require is_group(network, group) and every link in network.links { not is_way_out(link, group) }
  claim if largest_crowd(network) returns crowd { inside(group, crowd) <= 0 }

  nothing_flows(network, group, :all_open)
}

// If every route from some spaces passes through one doorway, they have one way out, however many
// doors lead up to it. Between them, they hold no more than may depend on a single exit.
pub proof fn one_doorway_is_one_route(network: Network, group: Group, doorway: Int) {
  require is_group(network, group) and 0 <= doorway < network.links.size
  require every door, link in network.links { door == doorway or not is_way_out(link, group) }
  claim if largest_crowd(network) returns crowd { inside(group, crowd) <= network.allowance }
  claim every space in 0..network.places.size {
    if has(group, space) { not has_two_routes(network, space) }
  }

  nothing_flows(network, group, :without(doorway))
  one_ration(network, group, doorway)

  // The group's own ways out are the ones that hold it down.
  prove every crowd: List<Int> {
    if is_safe(network, crowd) { can_leave(network, group, group, inside(group, crowd)) }
  }
}

// Rooms whose only ways out are into one corridor, or one other room, hold no more between them
// than it carries.
pub proof fn a_corridor_is_shared(network: Network, group: Group, corridor: Int) {
  require is_group(network, group) and 0 <= corridor < network.places.size
  require every link in network.links {
    if is_way_out(link, group) { leads(link, group, corridor) }
  }

  claim if largest_crowd(network) returns crowd {
    inside(group, crowd) <= network.places[corridor].throughput
  }

  places = range_list(0, network.places.size + 1)

  prove every crowd: List<Int> {
    if is_safe(network, crowd) { can_leave(network, group, group, inside(group, crowd)) }
  }

  prove every place in places {
    place == corridor or arriving(network, group, place, :all_open) == 0
  }

  prove outflow(network, group, :all_open) <= network.places[corridor].throughput
}

spec fn are_crowded(network: Network, rooms: Group, crowd: [Int]) -> Bool {
  every room in 0..crowd.size { not has(rooms, room) or crowd[room] > network.allowance }
}

// Rooms that each have more people than the allowance can lose any one door, and there's still a
// way for all of them out of any group that they're in. So a door that leads nowhere is no spare.
pub proof fn crowded_rooms_have_a_spare_exit(
  network: Network,
  rooms: Group,
  group: Group,
  lost: Int,
) {
  require is_group(network, group)
    and groups.is_part(rooms, group)
    and 0 <= lost < network.links.size
  claim if largest_crowd(network) returns crowd {
    if are_crowded(network, rooms, crowd) {
      inside(rooms, crowd) <= outflow(network, group, :without(lost))
    }
  }

  prove every crowd: List<Int> {
    if is_safe(network, crowd) and are_crowded(network, rooms, crowd) {
      inside(rooms, crowd) <= outflow(network, group, :without(lost))
    }
  } by {
    crowded_rooms_are_not_small(network, rooms, crowd)
    prove can_leave(network, rooms, group, inside(rooms, crowd))
  }
}
