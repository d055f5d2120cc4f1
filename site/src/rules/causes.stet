// What it means for a bottleneck to be rightly named, and the proof that one really holds the limit
// down. None of this runs.
import ./findings { Bottleneck, Squeeze, Way }
import ./groups { Group, has, inside }
import ./guarantees
import ./network { Network }
import ./safety {
  Trial, arriving, can_escape, can_leave, can_walk, has_routes, is_group, is_safe, is_small,
  is_way_out, outflow,
}

// How many more a space's area has room for.
pub spec fn empty_places(network: Network, people: [Int], space: Int) -> Int {
  (network.places.get(space)?.load else 0) - (people.get(space) else 0)
}

// Its rooms are short of their loads, and its cause applies to each. It keeps out all the empty
// places that count toward it, whatever the causes of the rooms that they're in.
pub spec fn is_bottleneck(network: Network, allowed: [Int], bottleneck: Bottleneck) -> Bool {
  rooms = bottleneck.rooms
  not rooms.is_empty()
    and (every later in 0..rooms.size {
      every earlier in 0..later { rooms[earlier] < rooms[later] }
    })
    and bottleneck.kept_out == places_kept_empty(network, allowed, bottleneck)
    and every room in rooms {
      0 <= room < network.places.size
        and empty_places(network, allowed, room) > 0
        and holds_back(network, allowed, bottleneck.cause, room)
    }
}

// A room that's too far from an exit, or has no way out, counts toward no squeeze.
pub spec fn places_kept_empty(network: Network, people: [Int], bottleneck: Bottleneck) -> Int {
  range_list(0, network.places.size).sum(space => {
    counts = bottleneck.cause is not :squeeze(_) or safety.is_near_enough(network, space)
    if counts and bears_on(bottleneck, space) { empty_places(network, people, space) } else { 0 }
  })
}

pub spec fn holds_back(network: Network, allowed: [Int], cause: findings.Cause, room: Int) -> Bool {
  match cause {
    :no_way_out => not has_routes(network, room, 1)
    :long_walk => not can_walk(network, safety.the_outside(network), room, network.longest_walk)
    :long_dead_end =>
      not can_walk(network, safety.ends_of_dead_ends(network), room, network.longest_dead_end)
    :squeeze(squeeze) => has(squeeze.rooms, room)
      and is_squeeze(network, squeeze)
      and inside(squeeze.rooms, allowed) == squeeze.people
  }
}

// One more person in its rooms couldn't leave the group, and it's this trial, by these ways, that
// sets the number.
pub spec fn is_squeeze(network: Network, squeeze: Squeeze) -> Bool {
  (rooms, group, people, trial) = (squeeze.rooms, squeeze.group, squeeze.people, squeeze.trial)
  is_group(network, group)
    and groups.is_part(rooms, group)
    and not can_leave(network, rooms, group, people + 1)
    and are_the_ways(network, group, trial, squeeze.ways)
    and if trial == :rationed {
      is_small(network, rooms, group, people) and not is_small(network, rooms, group, people + 1)
    } else {
      people == outflow(network, group, trial)
    }
}

// The list has every way out that's left in the trial, and nothing else.
pub spec fn are_the_ways(network: Network, group: Group, trial: Trial, ways: [Way]) -> Bool {
  every way: Way {
    ways.has(way)
      == any door in 0..network.links.size { way_by(network, group, trial, door) == way }
  }
}

// A door stands for itself, unless the space beyond it carries fewer than arrive there.
pub spec fn way_by(network: Network, group: Group, trial: Trial, door: Int) -> Way? {
  link = try network.links.get(door)
  if not is_way_out(link, group) or trial == :without(door) { return none }
  beyond = if has(group, link.from) { link.to } else { link.from }
  count = arriving(network, group, beyond, trial)
  if network.places.get(beyond)?.throughput is some(most) and most < count {
    Way.space(beyond)
  } else {
    Way.door(door)
  }
}

// The spaces that a bottleneck bears on: those behind a squeeze, and otherwise just its rooms.
pub spec fn bears_on(bottleneck: Bottleneck, space: Int) -> Bool {
  if bottleneck.cause is :squeeze(squeeze) {
    has(squeeze.rooms, space)
  } else {
    bottleneck.rooms.has(space)
  }
}

// However else the people were shared out, a safe crowd would leave at least as many places empty
// in those spaces as the bottleneck is said to keep out.
pub proof fn a_bottleneck_holds_every_crowd_down(
  network: Network,
  allowed: [Int],
  bottleneck: Bottleneck,
  other: [Int],
) {
  require is_safe(network, allowed) and is_bottleneck(network, allowed, bottleneck)
  require is_safe(network, other)
  claim bottleneck.kept_out <= empty_behind(network, other, bottleneck, network.places.size)

  count = network.places.size
  rooms_are_behind(network, allowed, bottleneck, bottleneck.rooms.size, count)
  if bottleneck.cause is :squeeze(squeeze) {
    prove can_leave(network, squeeze.rooms, squeeze.group, inside(squeeze.rooms, other))
    prove empty_behind(network, other, bottleneck, count) + inside(squeeze.rooms, other)
      == empty_behind(network, allowed, bottleneck, count) + inside(squeeze.rooms, allowed)
  } else {
    prove every room in bottleneck.rooms { other[room] == 0 } by {
      if bottleneck.cause == :no_way_out { a_room_with_no_route_is_empty(network, other, room) }
    }
  }
}

// The empty places in those of the first `count` spaces that the bottleneck bears on.
pub spec fn empty_behind(
  network: Network,
  people: [Int],
  bottleneck: Bottleneck,
  count: Int,
) -> Int {
  range_list(0, count).sum(space => if bears_on(bottleneck, space) {
    empty_places(network, people, space)
  } else {
    0
  })
}

proof fn rooms_are_behind(
  network: Network,
  allowed: [Int],
  bottleneck: Bottleneck,
  taken: Int,
  count: Int,
) {
  require is_safe(network, allowed) and is_bottleneck(network, allowed, bottleneck)
  require 0 <= taken <= bottleneck.rooms.size and 0 <= count <= network.places.size
  require taken == 0 or bottleneck.rooms[taken - 1] < count
  decreases count
  claim bottleneck.rooms[..taken].sum(room => empty_places(network, allowed, room))
    <= empty_behind(network, allowed, bottleneck, count)

  if count == 0 { return }
  is_last = taken > 0 and bottleneck.rooms[taken - 1] == count - 1
  rooms_are_behind(network, allowed, bottleneck, if is_last { taken - 1 } else { taken }, count - 1)
}

proof fn a_room_with_no_route_is_empty(network: Network, people: [Int], room: Int) {
  require is_safe(network, people) and 0 <= room < people.size and not has_routes(network, room, 1)
  claim people[room] == 0

  prove every group: Group {
    if is_group(network, group)
        and has(group, room)
        and network.links.count(link => is_way_out(link, group)) < 1 {
      people[room] == 0
    }
  } by {
    guarantees.nothing_flows(network, group, :all_open)
    sum_differs_at(
      range_list(0, people.size),
      room,
      space => if has(group, space) { people[space] } else { 0 },
      space => if has(group, space) and space != room { people[space] } else { 0 },
    )
  }
}

// Any room that isn't full has something to blame, or the crowd wouldn't be the largest.
pub proof fn a_short_room_is_in_a_full_group(network: Network, allowed: List<Int>, room: Int) {
  require is_safe(network, allowed) and safety.holds_at_most(network, allowed.sum())
  require 0 <= room < allowed.size
    and allowed[room] < network.places[room].load
    and safety.is_near_enough(network, room)
  claim any group: Group {
    is_group(network, group)
      and has(group, room)
      and not can_escape(network, group, inside(group, allowed) + 1)
  }

  more = allowed.with_item_at(room, allowed[room] + 1)
  prove every group: Group {
    inside(group, more) == inside(group, allowed) + if has(group, room) { 1 } else { 0 }
  } by {
    sum_differs_at(
      range_list(0, allowed.size),
      room,
      space => if has(group, space) { more[space] } else { 0 },
      space => if has(group, space) { allowed[space] } else { 0 },
    )
  }
}

pub proof fn nobody_is_a_small_crowd(network: Network, rooms: Group, group: Group) {
  claim is_small(network, rooms, group, 0)

  prove every place in 0..=network.places.size { arriving(network, group, place, :rationed) >= 0 }
}
