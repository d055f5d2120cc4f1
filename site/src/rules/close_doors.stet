// One fire could cut off all of a room's ways out, if they're close together. This finds the rooms
// where that's so.
import ./network { Link, Network }
import ./ways_out { ways_out_of }

// The room may hold `allowed`, but no two of its ways out are more than `apart` decimeters apart.
pub data CloseDoors { room: Int, allowed: Int, apart: Int }

spec fn leg_between(network: Network, room: Int, one: Link, other: Link) -> Int {
  place = network.places.get(room) else return 0
  place.leg(one.spot_in(room), other.spot_in(room))
}

spec fn are_close(network: Network, room: Int) -> Bool {
  place = network.places.get(room) else return false
  ways = ways_out_of(network, room)
  ways.size >= 2 and every one in ways {
    one.spot_in(room) is not none
      and every other in ways { 2 * leg_between(network, room, one, other) < place.crossing }
  }
}

spec fn is_farthest(network: Network, room: Int, ways: [Link], apart: Int) -> Bool {
  (every one in ways {
    every other in ways { leg_between(network, room, one, other) <= apart }
  })
    and any one in ways {
      any other in ways { leg_between(network, room, one, other) == apart }
    }
}

pub fn of_crowd(network: Network, allowed: [Int]) -> List<CloseDoors> {
  require allowed.size == network.places.size
  claim every room in 0..allowed.size {
    (any caution in result { caution.room == room })
      == (allowed[room] > network.allowance and are_close(network, room))
  }

  claim every caution in result {
    allowed.get(caution.room) == caution.allowed
      and is_farthest(network, caution.room, ways_out_of(network, caution.room), caution.apart)
  }

  var found = List<CloseDoors>()
  for room, count in allowed {
    if count > network.allowance and spread_if_close(network, room) is some(apart) {
      found.push(CloseDoors { room, allowed: count, apart })
    }
  }

  found
}

fn spread_if_close(network: Network, room: Int) -> Int? {
  proved require 0 <= room < network.places.size
  claim (result is not none) == are_close(network, room)
  claim if result is some(apart) {
    is_farthest(network, room, ways_out_of(network, room), apart)
  }

  ways = ways_out.of_room(network, room).map(door => network.links[door])
  if ways.size < 2 or ways.any(way => way.spot_in(room) is none) { return none }

  apart = farthest_apart(network, room, ways)
  if 2 * apart < network.places[room].crossing { apart } else { none }
}

fn farthest_apart(network: Network, room: Int, ways: [Link]) -> Int {
  proved require 0 <= room < network.places.size and ways.size > 0
  claim is_farthest(network, room, ways, result)

  place = network.places[room]
  legs = ways.flat_map(one => ways.map(other => place.leg(one.spot_in(room), other.spot_in(room))))
  legs.max() else panic("there's a way out")
}
