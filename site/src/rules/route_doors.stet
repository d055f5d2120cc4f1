// The doors that a room's people may pass through, on their way to the outside.
import ./groups { Group, has, only }
import ./network { Network }

// Whether these usable doors, taken in turn, lead from a place to the outside, and never into a
// space that has already been entered.
pub spec fn is_route(network: Network, place: Int, entered: Group, doors: [Int]) -> Bool {
  decreases doors.size

  if place == network.places.size { return doors.is_empty() }
  door = doors.first() else return false
  link = network.links.get(door) else return false
  next = if link.from == place { link.to } else { link.from }
  link.capacity > 0
    and (link.from == place or link.to == place)
    and not has(entered, next)
    and is_route(network, next, entered | only(next), doors[1..])
}

pub spec fn is_on_a_route(network: Network, room: Int, door: Int) -> Bool {
  0 <= room < network.places.size
    and any route: List<Int> { is_route(network, room, only(room), route) and route.has(door) }
}
