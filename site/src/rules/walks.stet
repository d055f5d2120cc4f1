// The shortest walks, in straight legs from door to door.
import ./network { Link, Network }
import ./patches { Patch, tiles_across }
import ./safety { can_walk, can_walk_from }

// A usable door of some place: where it is in that place, and how far is left to walk from there.
data Opening { spot: Patch?, left: Int }

// Each place's openings, but for the doors that lead to no goal. The outside has none.
pub type Walks { goals: List<Bool>, openings: List<List<Opening>> }

pub fn is_within(walk: Int?, distance: Int) -> Bool { walk is some(length) and length <= distance }

// The walk is the shortest that takes everyone in the space to a goal.
pub spec fn is_shortest(network: Network, goals: [Bool], space: Int, walk: Int?) -> Bool {
  every distance: Int {
    is_within(walk, distance) == can_walk(network, goals, space, distance)
  }
}

// The Bellman-Ford method, which allows one more door in each round.
pub fn Walks.to(network: Network, goals: List<Bool>) -> Walks {
  var walks = Walks { goals, openings: List.filled(goals.size, []) }
  for _ in 0..network.links.size {
    walks.openings = List.filled_by(goals.size, place => walks.openings_of(network, place))
  }

  walks
}

fn Walks.openings_of(self, network: Network, place: Int) -> List<Opening> {
  if place == network.outside() { return [] }
  network.links.filter_map(link => @opening(network, place, link))
}

fn Walks.opening(self, network: Network, place: Int, link: Link) -> Opening? {
  beyond = try link.beyond(place)
  Opening { spot: link.spot_in(place), left: try @from(network, beyond, link.spot_in(beyond)) }
}

// `start` is none for a door that has no spot in this place.
pub fn Walks.from(self, network: Network, place: Int, start: Patch?) -> Int? {
  if @goals[place] { return 0 }
  var shortest: Int? = none
  for opening in @openings[place] {
    length = network.places[place].leg(start, opening.spot) + opening.left
    if not is_within(shortest, length) { shortest = length }
  }

  shortest
}

// Each tile takes its own shortest walk, and this is the longest of those.
pub fn Walks.longest_in(self, network: Network, space: Int) -> Int? {
  outline = network.places[space].outline
  var longest = 0
  for column in 0..tiles_across {
    for row in 0..tiles_across {
      longest = max(longest, try @from(network, space, outline.tile(column, row)))
    }
  }

  longest
}
