// The doors that a room's people may pass through, on their way to the outside.
import ./groups { Group, has, only }
import ./network { Network }

pub spec data Route { doors: List<Int> }

// Whether these usable doors, taken in turn, lead from a place to the outside, and never into a
// space that has already been entered.
pub spec fn is_route(network: Network, place: Int, entered: Group, doors: [Int]) -> Bool {
  claim if result {
    every door in doors { network.links.get(door) is some(link) and link.capacity > 0 }
  }

  decreases doors.size

  if place == network.places.size { return doors.is_empty() }
  door = doors.first() else return false
  link = network.links.get(door) else return false
  next = if link.from == place { link.to } else { link.from }
  link.capacity > 0
    and (link.from == place or link.to == place)
    and not has(entered, next)
    and is_route(network, next, entered | only(next), doors[1..])
}

pub spec fn is_on_a_route(network: Network, room: Int, door: Int) -> Bool {
  0 <= room < network.places.size and any route: Route {
    is_route(network, room, only(room), route.doors) and route.doors.has(door)
  }
}

// A flag for each door.
pub fn of_room(network: Network, room: Int) -> List<Bool> {
  proved require 0 <= room < network.places.size
  claim result.size == network.links.size
  claim every door in 0..result.size { result[door] == is_on_a_route(network, room, door) }

  var is_taken = List.filled(network.links.size, false)
  _ = mark_routes(network, room, only(room), edit is_taken)
  is_taken
}

// Follows every route from a place, and marks its doors. Returns whether there's any. A floor has
// so few doors that there are only some thousands.
fn mark_routes(network: Network, place: Int, entered: Group, edit is_taken: List<Bool>) -> Bool {
  proved require 0 <= place <= network.places.size and is_taken.size == network.links.size
  claim result == any route: Route { is_route(network, place, entered, route.doors) }
  claim is_taken.size == network.links.size and every door in 0..is_taken.size {
    is_taken[door]
      == ((old is_taken)[door] or any route: Route {
        is_route(network, place, entered, route.doors) and route.doors.has(door)
      })
  }

  decreases Group.max_value() - entered

  if place == network.outside() { return true }

  var has_route = false
  for first, link in network.links {
    invariant has_route == any route: Route { begins_before(network, place, entered, route, first) }
    invariant is_taken.size == network.links.size and every door in 0..is_taken.size {
      is_taken[door]
        == ((old is_taken)[door] or any route: Route {
          begins_before(network, place, entered, route, first) and route.doors.has(door)
        })
    }

    proof routes_that_begin_with(network, place, entered, first)
    next = link.beyond(place) else continue
    if not has(entered, next) and mark_routes(network, next, entered | only(next), edit is_taken) {
      is_taken[first] = true
      has_route = true
    }
  }

  has_route
}

spec fn begins_before(
  network: Network,
  place: Int,
  entered: Group,
  route: Route,
  door: Int,
) -> Bool {
  is_route(network, place, entered, route.doors)
    and route.doors.first() is some(first)
    and first < door
}

// They're that door, and then any route from its far side.
proof fn routes_that_begin_with(network: Network, place: Int, entered: Group, first: Int) {
  require 0 <= place < network.places.size and 0 <= first < network.links.size
  claim every route: Route {
    rest = Route { doors: route.doors[min(1, route.doors.size)..] }
    if is_route(network, place, entered, route.doors) and route.doors[0] == first {
      network.links[first].beyond(place) is some(next)
        and not has(entered, next)
        and is_route(network, next, entered | only(next), rest.doors)
        and every door: Int {
          route.doors.has(door) == (door == first or rest.doors.has(door))
        }
    }
  }

  claim every rest: Route {
    if network.links[first].beyond(place) is some(next)
        and not has(entered, next)
        and is_route(network, next, entered | only(next), rest.doors) {
      begins_before(network, place, entered, Route { doors: [first] + rest.doors }, first + 1)
    }
  }
}
