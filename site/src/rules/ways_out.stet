// A room's ways out, and the doors beyond them that its people may pass through. The door notices
// give both, and the caution about close doors measures the first.
import ./groups { Group, has, only }
import ./network { Link, Network }

part ways_out_lemmas

// Whether someone in this place can get outside by this many doors, and never enter the room.
pub spec fn can_avoid(network: Network, room: Int, place: Int, doors: Int) -> Bool {
  decreases doors

  if place == room { return false }
  if place == network.places.size { return true }
  doors > 0 and any link in network.links {
    link.beyond(place) is some(next) and can_avoid(network, room, next, doors - 1)
  }
}

// The shortest route never needs more doors than there are places.
pub spec fn is_way_out_of(network: Network, room: Int, link: Link) -> Bool {
  link.beyond(room) is some(next) and can_avoid(network, room, next, network.places.size)
}

pub spec fn ways_out_of(network: Network, room: Int) -> List<Link> {
  network.links.filter(link => is_way_out_of(network, room, link))
}

pub spec data Route { doors: List<Int> }

// Whether these usable doors, taken in turn, lead from a place to the outside, and never into a
// space that has already been entered.
pub spec fn is_route(network: Network, place: Int, entered: Group, doors: [Int]) -> Bool {
  claim if result {
    every door in doors { network.links.get(door) is some(link) and link.capacity > 0 }
  }

  decreases doors.size

  if place == network.places.size { return doors.is_empty() }
  door = doors.first() else return false
  link = network.links.get(door) else return false
  next = if link.from == place { link.to } else { link.from }
  link.capacity > 0
    and (link.from == place or link.to == place)
    and not has(entered, next)
    and is_route(network, next, entered | only(next), doors[1..])
}

pub spec fn is_on_a_route(network: Network, room: Int, door: Int) -> Bool {
  0 <= room < network.places.size and any route: Route {
    is_route(network, room, only(room), route.doors) and route.doors.has(door)
  }
}

// The numbers of its usable doors that reach the outside without coming back through it.
pub fn of_room(network: Network, room: Int) -> List<Int> {
  proved require 0 <= room < network.places.size
  claim every door: Int {
    result.has(door)
      == (network.links.get(door) is some(link) and is_way_out_of(network, room, link))
  }

  claim result.map(door => network.links[door]) == ways_out_of(network, room)

  is_clear = places_that_can_avoid(network, room)
  var doors = List<Int>()
  for door, link in network.links {
    if link.beyond(room) is some(next) and is_clear[next] { doors.push(door) }
  }

  doors
}

// Whether each place reaches the outside without passing through the room.
fn places_that_can_avoid(network: Network, room: Int) -> List<Bool> {
  proved require 0 <= room < network.places.size
  claim result.size == network.places.size + 1
  claim every place in 0..result.size {
    result[place] == can_avoid(network, room, place, network.places.size)
  }

  outside = network.outside()
  var is_clear = List.filled_by(outside + 1, place => place == outside)
  for doors in 0..outside {
    invariant is_clear.size == outside + 1 and every place in 0..is_clear.size {
      is_clear[place] == can_avoid(network, room, place, doors)
    }

    is_clear = List.filled_by(
      outside + 1,
      place => place == outside
        or place != room
          and network.links.any(link => link.beyond(place) is some(next) and is_clear[next]),
    )
  }

  is_clear
}

// Whether each door is on one of the room's routes to the outside, as its own ways out are.
pub fn doors_on_routes(network: Network, room: Int) -> List<Bool> {
  proved require 0 <= room < network.places.size
  claim result.size == network.links.size
  claim every door in 0..result.size { result[door] == is_on_a_route(network, room, door) }

  var is_taken = List.filled(network.links.size, false)
  _ = mark_routes(network, room, only(room), edit is_taken)
  is_taken
}

// Follows every route from a place, and marks its doors. Returns whether there's any. A floor has
// so few doors that there are only some thousands.
fn mark_routes(network: Network, place: Int, entered: Group, edit is_taken: List<Bool>) -> Bool {
  proved require 0 <= place <= network.places.size and is_taken.size == network.links.size
  claim result == any route: Route { is_route(network, place, entered, route.doors) }
  claim is_taken.size == network.links.size and every door in 0..is_taken.size {
    is_taken[door]
      == ((old is_taken)[door] or any route: Route {
        is_route(network, place, entered, route.doors) and route.doors.has(door)
      })
  }

  decreases Group.max_value() - entered

  if place == network.outside() { return true }

  var has_route = false
  for first, link in network.links {
    invariant has_route == any route: Route { begins_before(network, place, entered, route, first) }
    invariant is_taken.size == network.links.size and every door in 0..is_taken.size {
      is_taken[door]
        == ((old is_taken)[door] or any route: Route {
          begins_before(network, place, entered, route, first) and route.doors.has(door)
        })
    }

    proof routes_that_begin_with(network, place, entered, first)
    next = link.beyond(place) else continue
    if not has(entered, next) and mark_routes(network, next, entered | only(next), edit is_taken) {
      is_taken[first] = true
      has_route = true
    }
  }

  has_route
}
