// Only a room's nearest exit has to be within the walking limit, so its share may rest on others
// that are far away. This finds those rooms, judging each alone and with every door open.
import ./network { Network }
import ./safety { can_walk_from }
import ./walks { Walks }

// The room may hold `allowed`, but its near exits carry only `carried` between them.
pub data DistantExits { room: Int, allowed: Int, carried: Int }

// Whether someone in the middle of a room could get outside by this door, within the longest walk.
spec fn is_near_exit(network: Network, room: Int, door: Int) -> Bool {
  outline = network.places.get(room)?.outline else return false
  network.links.get(door)?.to == network.places.size
    and can_walk_from(
      network.with_only_exit(door),
      safety.the_outside(network),
      room,
      outline.middle(),
      network.longest_walk,
      network.links.size,
    )
}

// A door that can't be used has no capacity, and so adds nothing.
spec fn near_capacity(network: Network, room: Int) -> Int {
  range_list(0, network.links.size).sum(door => if is_near_exit(network, room, door) {
    Int(network.links[door].capacity)
  } else {
    0
  })
}

pub fn of_crowd(network: Network, allowed: [Int]) -> List<DistantExits> {
  require allowed.size == network.places.size
  claim every room in 0..allowed.size {
    (any caution in result { caution.room == room })
      == (allowed[room] > near_capacity(network, room))
  }

  claim every caution in result {
    allowed.get(caution.room) == caution.allowed
      and caution.carried == near_capacity(network, caution.room)
  }

  carried = carried_nearby(network)
  var found = List<DistantExits>()
  for room, count in allowed {
    if count > carried[room] {
      found.push(DistantExits { room, allowed: count, carried: carried[room] })
    }
  }

  found
}

// What each room's near exits carry between them.
fn carried_nearby(network: Network) -> List<Int> {
  claim result.size == network.places.size
  claim every room in 0..result.size { result[room] == near_capacity(network, room) }

  is_near = List.filled_by(network.links.size, door => rooms_near(network, door))
  List.filled_by(network.places.size, room => {
    var carried = 0
    for door, link in network.links {
      if is_near[door][room] { carried += link.capacity }
    }

    carried
  })
}

// Whether this door is a near exit, for each room.
fn rooms_near(network: Network, door: Int) -> List<Bool> {
  proved require 0 <= door < network.links.size
  claim result.size == network.places.size
  claim every room in 0..result.size { result[room] == is_near_exit(network, room, door) }

  outside = network.outside()
  if network.links[door].to != outside { return List.filled(outside, false) }
  alone = network.with_only_exit(door)
  to_it = Walks.to(alone, List.filled_by(outside + 1, place => place == outside))
  List.filled_by(
    outside,
    room => walks.is_within(
      to_it.from(alone, room, network.places[room].outline.middle()),
      network.longest_walk,
    ),
  )
}
