// The shortest walks, in straight legs from door to door.
import ./network { Network, Place }
import ./patches { Patch, tiles_across }
import ./safety { can_walk, can_walk_by, can_walk_from }

// A usable door of some place: where it is in that place, and how far is left to walk from there.
data Waypoint { spot: Patch?, left: Int }

// Each place's waypoints, but for those that lead to no goal within this many doors.
pub type Walks {
  pub readonly goals: List<Bool>,
  waypoints: List<List<Waypoint>>,
  pub readonly doors: Size,
}

pub fn is_within(walk: Int?, distance: Int) -> Bool { walk is some(length) and length <= distance }

// The walk is the shortest that takes everyone in the space to a goal.
pub spec fn is_shortest(network: Network, goals: [Bool], space: Int, walk: Int?) -> Bool {
  every distance: Int {
    is_within(walk, distance) == can_walk(network, goals, space, distance)
  }
}

// The walk is the shortest from this start, of those that take at most this many doors.
pub spec fn is_shortest_from(
  network: Network,
  goals: [Bool],
  place: Int,
  start: Patch?,
  walk: Int?,
  doors: Int,
) -> Bool {
  (if walk is some(length) { length >= 0 }) and every distance: Int {
    is_within(walk, distance) == can_walk_from(network, goals, place, start, distance, doors)
  }
}

// Each place's waypoints give just the walks from it that take at most this many doors.
pub spec fn Walks.are_those_to(self, network: Network, goals: [Bool], doors: Int) -> Bool {
  @goals == goals
    and @doors == doors
    and goals.size == network.places.size + 1
    and @waypoints.size == network.places.size
    and every place in 0..network.places.size {
      are_waypoints(network, goals, place, @waypoints[place], doors)
    }
}

spec fn are_waypoints(
  network: Network,
  goals: [Bool],
  place: Int,
  waypoints: [Waypoint],
  doors: Int,
) -> Bool {
  here = network.places.get(place) else return false
  (every waypoint in waypoints { waypoint.left >= 0 }) and every start: Patch? {
    every distance: Int {
      goals.get(place) == true
        or can_walk_from(network, goals, place, start, distance, doors)
          == any waypoint in waypoints {
            here.leg(start, waypoint.spot) + waypoint.left <= distance
          }
    }
  }
}

// The Bellman-Ford method, which allows one more door in each round.
pub fn Walks.to(network: Network, goals: List<Bool>) -> Walks {
  proved require goals.size == network.places.size + 1
  claim result.are_those_to(network, goals, network.links.size)

  var walks = Walks { goals, waypoints: List.filled(network.places.size, []), doors: 0 }
  for doors in 0..network.links.size {
    // So far, only the walks of up to this many doors have been found.
    invariant walks.are_those_to(network, goals, doors)

    waypoints = List.filled_by(network.places.size, place => walks.waypoints_of(network, place))
    walks = Walks { goals, waypoints, doors: doors + 1 }
  }

  walks
}

fn Walks.waypoints_of(self, network: Network, place: Int) -> List<Waypoint> {
  proved require @are_those_to(network, @goals, @doors) and 0 <= place < network.places.size
  claim are_waypoints(network, @goals, place, result, @doors + 1)

  var waypoints = List<Waypoint>()
  for door in 0..network.links.size {
    invariant (every waypoint in waypoints { waypoint.left >= 0 }) and every start: Patch? {
      every distance: Int {
        (any done in 0..door {
          can_walk_by(network, @goals, place, start, done, distance, @doors + 1)
        })
          == any waypoint in waypoints {
            network.places[place].leg(start, waypoint.spot) + waypoint.left <= distance
          }
      }
    }

    if @waypoint(network, place, door) is some(waypoint) { waypoints.push(waypoint) }
  }

  waypoints
}

fn Walks.waypoint(self, network: Network, place: Int, door: Int) -> Waypoint? {
  proved require @are_those_to(network, @goals, @doors) and 0 <= place < network.places.size
  proved require 0 <= door < network.links.size
  claim if result is some(waypoint) { waypoint.left >= 0 }
  claim every start: Patch? {
    every distance: Int {
      can_walk_by(network, @goals, place, start, door, distance, @doors + 1)
        == (result is some(waypoint)
          and network.places[place].leg(start, waypoint.spot) + waypoint.left <= distance)
    }
  }

  link = network.links[door]
  beyond = try link.beyond(place)
  Waypoint { spot: link.spot_in(place), left: try @from(network, beyond, link.spot_in(beyond)) }
}

// `start` is none for a door that has no spot in this place.
pub fn Walks.from(self, network: Network, place: Int, start: Patch?) -> Int? {
  proved require @are_those_to(network, @goals, @doors) and 0 <= place <= network.places.size
  claim is_shortest_from(network, @goals, place, start, result, @doors)

  if @goals[place] { return 0 }
  if place == network.outside() { return none }
  shortest_by(@waypoints[place], network.places[place], start)
}

fn shortest_by(waypoints: [Waypoint], here: Place, start: Patch?) -> Int? {
  claim every waypoint in waypoints {
    result is some(length) and length <= here.leg(start, waypoint.spot) + waypoint.left
  }

  claim result is none
    or any waypoint in waypoints { result == here.leg(start, waypoint.spot) + waypoint.left }

  var shortest: Int? = none
  for waypoint in waypoints {
    length = here.leg(start, waypoint.spot) + waypoint.left
    if not is_within(shortest, length) { shortest = length }
  }

  shortest
}

// Each tile takes its own shortest walk, and this is the longest of those.
pub fn Walks.longest_in(self, network: Network, space: Int) -> Int? {
  proved require @are_those_to(network, @goals, network.links.size)
    and 0 <= space < network.places.size
  claim is_shortest(network, @goals, space, result)

  var longest = 0
  for column in 0..tiles_across {
    invariant longest >= 0 and every distance: Int {
      (longest <= distance)
        == (distance >= 0 and every done in 0..column {
          can_walk_from_tiles(network, @goals, space, done, 20, distance)
        })
    }

    longest = max(longest, try @longest_in_column(network, space, column))
  }

  longest
}

fn Walks.longest_in_column(self, network: Network, space: Int, column: Int) -> Int? {
  proved require @are_those_to(network, @goals, network.links.size)
    and 0 <= space < network.places.size
  proved require 0 <= column < tiles_across
  claim every distance: Int {
    is_within(result, distance) == can_walk_from_tiles(network, @goals, space, column, 20, distance)
  }

  var longest = 0
  for row in 0..tiles_across {
    tile = network.places[space].outline.tile(column, row)
    longest = max(longest, try @from(network, space, tile))
  }

  longest
}

spec fn can_walk_from_tiles(
  network: Network,
  goals: [Bool],
  space: Int,
  column: Int,
  rows: Int,
  distance: Int,
) -> Bool {
  require 0 <= space < network.places.size and 0 <= column < 20 and rows <= 20

  every row in 0..rows {
    tile = network.places[space].outline.tile(column, row)
    can_walk_from(network, goals, space, tile, distance, network.links.size)
  }
}
