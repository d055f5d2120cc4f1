// Only a room's nearest exit has to be within the walking limit, so its share may rest on others
// that are far away. This finds those rooms, judging each alone and with every door open.
import ./network { Link, Network }
import ./routes
import ./safety { can_walk }

// The room may hold `allowed`, but its near exits carry only `carried` between them.
pub data Caution { room: Int, allowed: Int, carried: Int }

spec fn the_space(network: Network, space: Int) -> List<Bool> {
  range_list(0, network.places.size + 1).map(place => place == space)
}

// Whether a door leads outside, within the longest walk of a room. That walk also crosses the space
// that the door is in.
spec fn is_near_exit(network: Network, room: Int, link: Link) -> Bool {
  last = network.places.get(link.from) else return false
  left = network.longest_walk - last.crossing
  link.to == network.places.size
    and can_walk(network, the_space(network, link.from), room, left, network.places.size)
}

// A door that can't be used has no capacity, and so adds nothing.
spec fn near_capacity(network: Network, room: Int) -> Int {
  network.links.sum(link => if is_near_exit(network, room, link) { Int(link.capacity) } else { 0 })
}

pub fn of_crowd(network: Network, allowed: [Int]) -> List<Caution> {
  require allowed.size == network.places.size
  claim every room in 0..allowed.size {
    (any caution in result { caution.room == room })
      == (allowed[room] > near_capacity(network, room))
  }

  claim every caution in result {
    allowed.get(caution.room) == caution.allowed
      and caution.carried == near_capacity(network, caution.room)
  }

  var found = List<Caution>()
  for room, count in allowed {
    carried = carried_nearby(network, room)
    if count > carried { found.push(Caution { room, allowed: count, carried }) }
  }

  found
}

fn carried_nearby(network: Network, room: Int) -> Int {
  proved require 0 <= room < network.places.size
  claim result == near_capacity(network, room)

  var carried = 0
  for link in network.links {
    if is_near(network, room, link) { carried += link.capacity }
  }

  carried
}

fn is_near(network: Network, room: Int, link: Link) -> Bool {
  proved require 0 <= room < network.places.size and 0 <= link.from < network.places.size
  claim result == is_near_exit(network, room, link)

  if link.to != network.outside() { return false }
  goals = List.filled_by(network.outside() + 1, place => place == link.from)

  left = network.longest_walk - network.places[link.from].crossing
  routes.is_within(routes.shortest_walks(network, goals)[room], left)
}
