// How many independent routes each space has, and how far its people have to walk.
import ./groups { Group, has }
import ./network { Link, Network }
import ./safety { can_walk, has_routes, has_two_routes, is_group, is_way_out }

pub data Routes {
  // How many routes to the outside share no doorway.
  count: Int,
  // These are in decimeters, and are none if there's no way out.
  walk: Int?,
  dead_end: Int?,
}

// The count is the most routes that the space has, and each walk is the shortest that there is.
pub spec fn Routes.are_those_of(self, network: Network, space: Int) -> Bool {
  doors = network.places.size
  is_most_routes(network, space, @count)
    and is_shortest(network, safety.the_outside(network), space, @walk, doors)
    and is_shortest(network, safety.ends_of_dead_ends(network), space, @dead_end, doors)
}

pub spec fn is_most_routes(network: Network, space: Int, most: Int) -> Bool {
  most >= 0 and every count: Int { has_routes(network, space, count) == (count <= most) }
}

pub fn of_each_space(network: Network) -> List<Routes> {
  claim result.size == network.places.size
  claim every space in 0..result.size { result[space].are_those_of(network, space) }
  claim every space in 0..result.size {
    (result[space].count >= 2) == has_two_routes(network, space)
      and result[space].are_short_enough(network) == safety.is_near_enough(network, space)
  }

  counts = independent_routes(network)
  outside = network.outside()
  exits = List.filled_by(outside + 1, place => place == outside)
  choices = List.filled_by(outside + 1, place => place == outside or counts[place] >= 2)
  prove exits == safety.the_outside(network) and choices == safety.ends_of_dead_ends(network)

  (walks, dead_ends) = (shortest_walks(network, exits), shortest_walks(network, choices))
  List.filled_by(outside, space => Routes {
    count: counts[space],
    walk: walks[space],
    dead_end: dead_ends[space],
  })
}

pub fn Routes.are_short_enough(self, network: Network) -> Bool {
  is_within(@walk, network.longest_walk) and is_within(@dead_end, network.longest_dead_end)
}

pub fn is_within(walk: Int?, distance: Int) -> Bool { walk is some(length) and length <= distance }

// A space has as many independent routes as the fewest ways out of any group that it's in.
fn independent_routes(network: Network) -> List<Int> {
  claim result.size == network.places.size
  claim every space in 0..result.size { is_most_routes(network, space, result[space]) }

  var counts = List.filled(network.places.size, Int.max_value())
  for group in 0..network.group_count() {
    invariant every space in 0..counts.size {
      counts[space] >= 0 and every count: Int {
        (count <= counts[space]) == every done: Group {
          if done < group and has(done, space) {
            network.links.count(link => is_way_out(link, done)) >= count
          }
        }
      }
    }

    counts = lowered(counts, group, ways_out(network, group))
  }

  counts
}

fn lowered(counts: [Int], group: Group, most: Int) -> List<Int> {
  List.filled_by(counts.size, space => if has(group, space) {
    min(counts[space], most)
  } else {
    counts[space]
  })
}

fn ways_out(network: Network, group: Group) -> Int {
  claim result == network.links.count(link => is_way_out(link, group))

  network.links.count(link => link.capacity > 0 and has(group, link.from) != has(group, link.to))
}

// Each walk is the shortest of those that take at most this many doors.
pub spec fn are_shortest(network: Network, goals: [Bool], walks: [Int?], doors: Int) -> Bool {
  walks.size == goals.size
    and every place in 0..walks.size { is_shortest(network, goals, place, walks[place], doors) }
}

pub spec fn is_shortest(
  network: Network,
  goals: [Bool],
  place: Int,
  walk: Int?,
  doors: Int,
) -> Bool {
  (if walk is some(length) { length >= 0 }) and every distance: Int {
    is_within(walk, distance) == can_walk(network, goals, place, distance, doors)
  }
}

// The Bellman-Ford method, which allows one more door in each round.
pub fn shortest_walks(network: Network, goals: [Bool]) -> List<Int?> {
  proved require goals.size == network.places.size + 1
  claim are_shortest(network, goals, result, network.places.size)

  var walks: List<Int?> = goals.map(is_goal => if is_goal { 0 } else { none })
  for doors in 0..network.places.size {
    // So far, only the walks of up to this many doors have been found.
    invariant are_shortest(network, goals, walks, doors)

    var next = List<Int?>()
    for place in 0..goals.size {
      invariant next.size == place
      invariant every done in 0..place { is_shortest(network, goals, done, next[done], doors + 1) }

      next.push(walk_from(network, goals, place, walks, doors))
    }

    walks = next
  }

  walks
}

fn walk_from(network: Network, goals: [Bool], place: Int, walks: [Int?], doors: Size) -> Int? {
  proved require goals.size == network.places.size + 1
  proved require 0 <= place < goals.size and are_shortest(network, goals, walks, doors)
  claim is_shortest(network, goals, place, result, doors + 1)

  if goals[place] { return 0 }
  if place == network.outside() { return none }
  network.places[place].crossing + try nearest_neighbor(network, place, walks)
}

// The shortest walk that begins just beyond one of a place's doors.
fn nearest_neighbor(network: Network, place: Int, walks: [Int?]) -> Int? {
  claim every link in network.links {
    if walk_beyond(link, place, walks) is some(length) { is_within(result, length) }
  }

  claim result is none or any link in network.links { walk_beyond(link, place, walks) == result }

  var nearest: Int? = none
  for link in network.links {
    length = walk_beyond(link, place, walks) else continue
    if not is_within(nearest, length) { nearest = length }
  }

  nearest
}

fn walk_beyond(link: Link, place: Int, walks: [Int?]) -> Int? {
  if link.capacity == 0 { return none }
  if link.from == place {
    walks[link.to]
  } else if link.to == place {
    walks[link.from]
  } else {
    none
  }
}
