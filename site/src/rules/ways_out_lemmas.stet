part of ways_out

spec fn begins_before(
  network: Network,
  place: Int,
  entered: Group,
  route: Route,
  door: Int,
) -> Bool {
  is_route(network, place, entered, route.doors)
    and route.doors.first() is some(first)
    and first < door
}

// They're that door, and then any route from its far side.
proof fn routes_that_begin_with(network: Network, place: Int, entered: Group, first: Int) {
  require 0 <= place < network.places.size and 0 <= first < network.links.size
  claim every route: Route {
    rest = Route { doors: route.doors[min(1, route.doors.size)..] }
    if is_route(network, place, entered, route.doors) and route.doors[0] == first {
      network.links[first].beyond(place) is some(next)
        and not has(entered, next)
        and is_route(network, next, entered | only(next), rest.doors)
        and every door: Int {
          route.doors.has(door) == (door == first or rest.doors.has(door))
        }
    }
  }

  claim every rest: Route {
    if network.links[first].beyond(place) is some(next)
        and not has(entered, next)
        and is_route(network, next, entered | only(next), rest.doors) {
      begins_before(network, place, entered, Route { doors: [first] + rest.doors }, first + 1)
    }
  }
}
