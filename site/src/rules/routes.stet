// How many independent routes each space has, and how far its people have to walk.
import ./groups { Group, has }
import ./network { Network }
import ./safety { has_routes, has_two_routes, is_way_out }
import ./walks { Walks, is_shortest, is_within }

pub data Routes {
  // How many routes to the outside share no doorway.
  count: Int,
  // These are in decimeters, and are none if there's no way out.
  walk: Int?,
  dead_end: Int?,
}

// The count is the most routes that the space has, and each walk is the shortest that there is.
pub spec fn Routes.are_those_of(self, network: Network, space: Int) -> Bool {
  is_most_routes(network, space, @count)
    and is_shortest(network, safety.the_outside(network), space, @walk)
    and is_shortest(network, safety.ends_of_dead_ends(network), space, @dead_end)
}

pub spec fn are_routes(network: Network, found: [Routes]) -> Bool {
  found.size == network.places.size
    and every space in 0..found.size { found[space].are_those_of(network, space) }
}

pub spec fn is_most_routes(network: Network, space: Int, most: Int) -> Bool {
  most >= 0 and every count: Int { has_routes(network, space, count) == (count <= most) }
}

pub fn of_each_space(network: Network) -> List<Routes> {
  claim result.size == network.places.size
  claim every space in 0..result.size { result[space].are_those_of(network, space) }
  claim every space in 0..result.size {
    (result[space].count >= 2) == has_two_routes(network, space)
      and result[space].are_short_enough(network) == safety.is_near_enough(network, space)
  }

  counts = independent_routes(network)
  outside = network.outside()
  exits = List.filled_by(outside + 1, place => place == outside)
  choices = List.filled_by(outside + 1, place => place == outside or counts[place] >= 2)
  prove exits == safety.the_outside(network) and choices == safety.ends_of_dead_ends(network)

  (to_exits, to_choices) = (Walks.to(network, exits), Walks.to(network, choices))
  List.filled_by(outside, space => Routes {
    count: counts[space],
    walk: to_exits.longest_in(network, space),
    dead_end: to_choices.longest_in(network, space),
  })
}

pub fn Routes.are_short_enough(self, network: Network) -> Bool {
  is_within(@walk, network.longest_walk) and is_within(@dead_end, network.longest_dead_end)
}

// A space has as many independent routes as the fewest ways out of any group that it's in.
fn independent_routes(network: Network) -> List<Int> {
  claim result.size == network.places.size
  claim every space in 0..result.size { is_most_routes(network, space, result[space]) }

  var counts = List.filled(network.places.size, Int.max_value())
  for group in 0..network.group_count() {
    invariant every space in 0..counts.size {
      counts[space] >= 0 and every count: Int {
        (count <= counts[space]) == every done: Group {
          if done < group and has(done, space) {
            network.links.count(link => is_way_out(link, done)) >= count
          }
        }
      }
    }

    counts = lowered(counts, group, count_ways_out(network, group))
  }

  counts
}

fn lowered(counts: [Int], group: Group, most: Int) -> List<Int> {
  List.filled_by(counts.size, space => if has(group, space) {
    min(counts[space], most)
  } else {
    counts[space]
  })
}

fn count_ways_out(network: Network, group: Group) -> Int {
  claim result == network.links.count(link => is_way_out(link, group))

  network.links.count(link => link.capacity > 0 and has(group, link.from) != has(group, link.to))
}
