// What it means for a crowd to be safe on a floor. None of this runs: it's the definition that the
// headcount is proved against, so it's written to be read and not to be quick.
import ./groups { Group, has, inside, is_part }
import ./network { Link, Network }
import ./patches { Patch }

// How the doors stand when a crowd leaves. If they're `rationed`, every one is open, but takes no
// more people than the allowance.
pub type Scenario = all_open | without(door: Int) | rationed

// Whether a door goes from within the group to a place that's not in it.
pub spec fn leads(link: Link, group: Group, place: Int) -> Bool {
  not has(group, place)
    and (has(group, link.from) and link.to == place or has(group, link.to) and link.from == place)
}

// How many people one door takes from the group to a place.
pub spec fn carried(
  network: Network,
  group: Group,
  place: Int,
  scenario: Scenario,
  door: Int,
) -> Int {
  link = network.links.get(door) else return 0
  if scenario == :without(door) or not leads(link, group, place) { return 0 }
  if scenario == :rationed { min(link.capacity, network.allowance) } else { link.capacity }
}

pub spec fn arriving(network: Network, group: Group, place: Int, scenario: Scenario) -> Int {
  range_list(0, network.links.size).sum(door => carried(network, group, place, scenario, door))
}

// All the doors that open onto one space share its capacity. Only the outside has no limit.
pub spec fn passing(network: Network, group: Group, place: Int, scenario: Scenario) -> Int {
  count = arriving(network, group, place, scenario)
  if network.places.get(place)?.throughput is some(most) { min(count, most) } else { count }
}

// How many people can get out of the group.
pub spec fn outflow(network: Network, group: Group, scenario: Scenario) -> Int {
  range_list(0, network.places.size + 1).sum(place => passing(network, group, place, scenario))
}

// The most people that these rooms can hold within the allowance for each.
pub spec fn allowance_of(network: Network, rooms: Group) -> Int {
  inside(rooms, network.places.map(place => Int(min(place.load, network.allowance))))
}

// A crowd needs no spare exit if it's within the allowance for each doorway out of the group, and
// for each of the rooms that it's in.
pub spec fn is_small(network: Network, rooms: Group, group: Group, count: Int) -> Bool {
  count <= outflow(network, group, :rationed) and count <= allowance_of(network, rooms)
}

// This many people, from some of a group's rooms, all get out of the group. Unless they're a small
// crowd, they still do whichever door is lost.
pub spec fn can_leave(network: Network, rooms: Group, group: Group, count: Int) -> Bool {
  count <= outflow(network, group, :all_open)
    and (is_small(network, rooms, group, count)
      or every door in 0..network.links.size { count <= outflow(network, group, :without(door)) })
}

// To get outside they have to leave every group that their rooms are part of. The other rooms that
// are in it don't make them a smaller crowd.
pub spec fn can_escape(network: Network, rooms: Group, count: Int) -> Bool {
  every group: Group {
    if is_group(network, group) and is_part(rooms, group) {
      can_leave(network, rooms, group, count)
    }
  }
}

// Whether the group has only spaces that are on this floor.
pub spec fn is_group(network: Network, group: Group) -> Bool { group < 1 << network.places.size }

pub spec fn is_way_out(link: Link, group: Group) -> Bool {
  link.capacity > 0 and has(group, link.from) != has(group, link.to)
}

// A space has so many routes that share no doorway just when every group that it's in has that many
// ways out. That's Menger's theorem.
pub spec fn has_routes(network: Network, space: Int, count: Int) -> Bool {
  every group: Group {
    if is_group(network, group) and has(group, space) {
      network.links.count(link => is_way_out(link, group)) >= count
    }
  }
}

pub spec fn has_two_routes(network: Network, space: Int) -> Bool { has_routes(network, space, 2) }

// Whether someone at `start` in a place can reach a goal, within this distance and this number of
// doors. `goals` has a flag for each place, and for the outside. `start` is none for someone who
// has come in by a door with no spot.
pub spec fn can_walk_from(
  network: Network,
  goals: [Bool],
  place: Int,
  start: Patch?,
  distance: Int,
  doors: Int,
) -> Bool {
  decreases doors

  if distance < 0 { return false }
  if goals.get(place) == true { return true }
  if doors <= 0 or not 0 <= place < network.places.size { return false }
  any link in network.links {
    left = distance - network.places[place].leg(start, link.spot_in(place))
    link.beyond(place) is some(next)
      and can_walk_from(network, goals, next, link.spot_in(next), left, doors - 1)
  }
}

// Whether there's such a walk that begins with this door.
pub spec fn can_walk_by(
  network: Network,
  goals: [Bool],
  place: Int,
  start: Patch?,
  door: Int,
  distance: Int,
  doors: Int,
) -> Bool {
  link = network.links.get(door) else return false
  here = network.places.get(place) else return false
  left = distance - here.leg(start, link.spot_in(place))
  link.beyond(place) is some(next)
    and can_walk_from(network, goals, next, link.spot_in(next), left, doors - 1)
}

// Whether there's such a walk from each of a space's tiles. The shortest never takes a door twice.
pub spec fn can_walk(network: Network, goals: [Bool], space: Int, distance: Int) -> Bool {
  outline = network.places.get(space)?.outline else return false
  every column in 0..20 {
    every row in 0..20 {
      can_walk_from(network, goals, space, outline.tile(column, row), distance, network.links.size)
    }
  }
}

pub spec fn the_outside(network: Network) -> List<Bool> {
  range_list(0, network.places.size + 1).map(place => place == network.places.size)
}

// A dead end stops outside, or at the first place that has two routes.
pub spec fn ends_of_dead_ends(network: Network) -> List<Bool> {
  range_list(0, network.places.size + 1)
    .map(place => place == network.places.size or has_two_routes(network, place))
}

pub spec fn is_near_enough(network: Network, space: Int) -> Bool {
  can_walk(network, the_outside(network), space, network.longest_walk)
    and can_walk(network, ends_of_dead_ends(network), space, network.longest_dead_end)
}

pub spec fn all_can_escape(network: Network, people: [Int]) -> Bool {
  every rooms: Group {
    if is_group(network, rooms) { can_escape(network, rooms, inside(rooms, people)) }
  }
}

// Nobody is crowded or too far from an exit, and every set of rooms has enough ways out.
pub spec fn is_safe(network: Network, people: [Int]) -> Bool {
  people.size == network.places.size
    and (every space in 0..people.size {
      0 <= people[space] <= network.places[space].load
        and (people[space] == 0 or is_near_enough(network, space))
    })
    and all_can_escape(network, people)
}

pub spec fn holds_at_most(network: Network, count: Int) -> Bool {
  every people: List<Int> {
    if is_safe(network, people) { people.sum() <= count }
  }
}

// Some safe crowd has this many people, and none has more.
pub spec fn is_limit(network: Network, count: Int) -> Bool {
  holds_at_most(network, count)
    and any people: List<Int> { is_safe(network, people) and people.sum() == count }
}

// The same crowd, but with one of the giver's places handed to a room that had none.
pub spec fn handed_over(people: [Int], giver: Int, taker: Int) -> List<Int> {
  require 0 <= giver < people.size and 0 <= taker < people.size

  people.with_item_at(giver, people[giver] - 1).with_item_at(taker, 1)
}

// No room is closed while one with two or more could safely hand it a place.
pub spec fn closes_no_room_needlessly(network: Network, people: [Int]) -> Bool {
  every taker in 0..people.size {
    every giver in 0..people.size {
      if people[taker] == 0 and people[giver] >= 2 {
        not is_safe(network, handed_over(people, giver, taker))
      }
    }
  }
}
