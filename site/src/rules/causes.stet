// What it means for a bottleneck to be rightly named, and the proof that one really holds the limit
// down. None of this runs.
import ./bottlenecks { Bottleneck, Cause, Squeeze, Way }
import ./groups { Group, has, inside }
import ./guarantees
import ./network { Network }
import ./safety {
  Scenario, arriving, can_escape, can_leave, can_walk, has_routes, is_group, is_safe, is_small,
  is_way_out, outflow,
}

// How many more a space's area has room for.
pub spec fn empty_places(network: Network, people: [Int], space: Int) -> Int {
  (network.places.get(space)?.load else 0) - (people.get(space) else 0)
}

// Each is rightly named, the worst is first, and every room that isn't full is put down to one.
pub spec fn are_bottlenecks(network: Network, allowed: [Int], bottlenecks: [Bottleneck]) -> Bool {
  (every found in bottlenecks {
    is_bottleneck(network, allowed, found) and found.kept_out <= bottlenecks[0].kept_out
  })
    and every room in 0..allowed.size {
      empty_places(network, allowed, room) == 0
        or any found in bottlenecks { found.rooms.has(room) }
    }
}

// Its rooms are short of their loads, and its cause applies to each. It keeps out all the empty
// places that count toward it, whatever the causes of the rooms that they're in.
pub spec fn is_bottleneck(network: Network, allowed: [Int], bottleneck: Bottleneck) -> Bool {
  rooms = bottleneck.rooms
  not rooms.is_empty()
    and (every later in 0..rooms.size {
      every earlier in 0..later { rooms[earlier] < rooms[later] }
    })
    and are_held_down(network, allowed, bottleneck)
    and bottleneck.kept_out == places_kept_empty(network, allowed, bottleneck)
    and every room in rooms {
      0 <= room < network.places.size
        and has(bottleneck.behind, room)
        and empty_places(network, allowed, room) > 0
        and holds_back(network, allowed, bottleneck.cause, room)
    }
}

// Behind a squeeze are all of its rooms, and only such others as can't add one person to its
// number. Any other cause has just its one room.
spec fn are_held_down(network: Network, allowed: [Int], bottleneck: Bottleneck) -> Bool {
  behind = bottleneck.behind
  :squeeze(squeeze) = bottleneck.cause
    else return every space in 0..16 { has(behind, space) == bottleneck.rooms.has(space) }
  is_group(network, behind)
    and groups.is_part(squeeze.rooms, behind)
    and inside(behind, allowed) == squeeze.people
    and not can_escape(network, behind, squeeze.people + 1)
}

pub spec fn places_kept_empty(network: Network, people: [Int], bottleneck: Bottleneck) -> Int {
  range_list(0, network.places.size).sum(space => if has(bottleneck.behind, space) {
    counted_toward(network, people, bottleneck.cause, space)
  } else {
    0
  })
}

// A room that's too far from an exit, or has no way out, counts toward no squeeze.
pub spec fn counted_toward(network: Network, people: [Int], cause: Cause, space: Int) -> Int {
  if cause is :squeeze(_) and not safety.is_near_enough(network, space) { return 0 }
  empty_places(network, people, space)
}

pub spec fn holds_back(network: Network, allowed: [Int], cause: Cause, room: Int) -> Bool {
  match cause {
    :no_way_out => not has_routes(network, room, 1)
    :long_walk => not can_walk(network, safety.the_outside(network), room, network.longest_walk)
    :long_dead_end =>
      not can_walk(network, safety.ends_of_dead_ends(network), room, network.longest_dead_end)
    :squeeze(squeeze) => has(squeeze.rooms, room)
      and is_squeeze(network, squeeze)
      and inside(squeeze.rooms, allowed) == squeeze.people
  }
}

// One more person in its rooms couldn't leave the group, and it's this scenario, by these ways,
// that sets the number.
pub spec fn is_squeeze(network: Network, squeeze: Squeeze) -> Bool {
  (rooms, group, people, scenario) =
    (squeeze.rooms, squeeze.group, squeeze.people, squeeze.scenario)
  is_group(network, group)
    and groups.is_part(rooms, group)
    and not can_leave(network, rooms, group, people + 1)
    and are_the_ways(network, group, scenario, squeeze.ways)
    and if scenario == :rationed {
      is_small(network, rooms, group, people) and not is_small(network, rooms, group, people + 1)
    } else {
      people == outflow(network, group, scenario)
    }
}

// The list has every way out that's left in the scenario, and nothing else.
pub spec fn are_the_ways(network: Network, group: Group, scenario: Scenario, ways: [Way]) -> Bool {
  every way: Way {
    ways.has(way)
      == any door in 0..network.links.size { way_by(network, group, scenario, door) == way }
  }
}

// A door stands for itself, unless the space beyond it carries fewer than arrive there.
pub spec fn way_by(network: Network, group: Group, scenario: Scenario, door: Int) -> Way? {
  link = try network.links.get(door)
  if not is_way_out(link, group) or scenario == :without(door) { return none }
  beyond = if has(group, link.from) { link.to } else { link.from }
  count = arriving(network, group, beyond, scenario)
  if network.places.get(beyond)?.throughput is some(most) and most < count {
    Way.space(beyond)
  } else {
    Way.door(door)
  }
}

// However else the people were shared out, a safe crowd would leave at least as many places empty
// behind the bottleneck as it's said to keep out.
pub proof fn a_bottleneck_holds_every_crowd_down(
  network: Network,
  allowed: [Int],
  bottleneck: Bottleneck,
  other: [Int],
) {
  require is_safe(network, allowed) and is_bottleneck(network, allowed, bottleneck)
  require is_safe(network, other)
  claim bottleneck.kept_out <= places_kept_empty(network, other, bottleneck)

  behind = bottleneck.behind
  prove places_kept_empty(network, other, bottleneck) + inside(behind, other)
    == places_kept_empty(network, allowed, bottleneck) + inside(behind, allowed)
  if bottleneck.cause is :squeeze(_) {
    prove can_escape(network, behind, inside(behind, other))
  } else {
    prove every room in bottleneck.rooms { other[room] == 0 } by {
      if bottleneck.cause == :no_way_out { a_room_with_no_route_is_empty(network, other, room) }
    }
  }
}

proof fn a_room_with_no_route_is_empty(network: Network, people: [Int], room: Int) {
  require is_safe(network, people) and 0 <= room < people.size and not has_routes(network, room, 1)
  claim people[room] == 0

  prove every group: Group {
    if is_group(network, group)
        and has(group, room)
        and network.links.count(link => is_way_out(link, group)) < 1 {
      people[room] == 0
    }
  } by {
    guarantees.nothing_flows(network, group, :all_open)
    sum_differs_at(
      range_list(0, people.size),
      room,
      space => if has(group, space) { people[space] } else { 0 },
      space => if has(group, space) and space != room { people[space] } else { 0 },
    )
  }
}

// Any room that isn't full has something to blame, or the crowd wouldn't be the largest.
pub proof fn a_short_room_is_in_a_full_group(network: Network, allowed: List<Int>, room: Int) {
  require is_safe(network, allowed) and safety.holds_at_most(network, allowed.sum())
  require 0 <= room < allowed.size
    and allowed[room] < network.places[room].load
    and safety.is_near_enough(network, room)
  claim any group: Group {
    is_group(network, group)
      and has(group, room)
      and not can_escape(network, group, inside(group, allowed) + 1)
  }

  more = allowed.with_item_at(room, allowed[room] + 1)
  prove every group: Group {
    inside(group, more) == inside(group, allowed) + if has(group, room) { 1 } else { 0 }
  } by {
    sum_differs_at(
      range_list(0, allowed.size),
      room,
      space => if has(group, space) { more[space] } else { 0 },
      space => if has(group, space) { allowed[space] } else { 0 },
    )
  }
}

pub proof fn nobody_is_a_small_crowd(network: Network, rooms: Group, group: Group) {
  claim is_small(network, rooms, group, 0)

  prove every place in 0..=network.places.size { arriving(network, group, place, :rationed) >= 0 }
}
