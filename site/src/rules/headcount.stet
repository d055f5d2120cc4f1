// The headcount limit, which is the size of the largest crowd that's safe.
import ./code { Code }
import ./exits
import ./floor { Floor }
import ./groups { Cap, Group, inside, is_at_most, respects }
import ./network { Network }
import ./routes
import ./safety { all_can_leave, can_leave, is_group, is_safe }
import ./sharing

pub fn limit(floor: Floor, code: Code) -> Int {
  spec network = Network.of(floor, code)
  claim any people: List<Int> { is_safe(network, people) and people.sum() == result }
  claim every people: List<Int> {
    if is_safe(network, people) { people.sum() <= result }
  }

  largest_crowd(Network.of(floor, code)).sum()
}

// How many people to allow in each space. The one crowd passes every test, so it's safe whichever
// door turns out to be lost.
pub fn largest_crowd(network: Network) -> List<Int> {
  claim is_safe(network, result)
  claim every people: List<Int> {
    if is_safe(network, people) { people.sum() <= result.sum() }
  }

  room = room_for_people(network)
  caps = caps_that_matter(network, room)

  // Between them, the room and the caps say exactly what's safe.
  prove every people: List<Int> { is_safe(network, people) == sharing.fits(caps, room, people) }

  sharing.fullest(caps, room)
}

// What each space could hold if its doors were wide enough.
fn room_for_people(network: Network) -> List<Int> {
  claim result.size == network.places.size
  claim every space in 0..result.size {
    result[space]
      == if safety.is_near_enough(network, space) { network.places[space].load } else { 0 }
  }

  found = routes.of_each_space(network)
  List.filled_by(found.size, space => if found[space].are_short_enough(network) {
    Int(network.places[space].load)
  } else {
    0
  })
}

// A cap for each group of spaces that can't get everyone out when it's full.
fn caps_that_matter(network: Network, room: [Int]) -> List<Cap> {
  claim every cap in result { cap.most >= 0 }
  claim every people: List<Int> {
    if is_at_most(people, room) { respects(result, people) == all_can_leave(network, people) }
  }

  var caps = List<Cap>()
  for group in 0..network.group_count() {
    invariant every people: List<Int> {
      if is_at_most(people, room) {
        respects(caps, people) == every done: Group {
          if done < group { can_leave(network, done, inside(done, people)) }
        }
      }
    }

    most = exits.most_in(network, group)
    prove every people: List<Int> {
      if is_at_most(people, room) {
        inside(group, people) <= inside(group, room)
          and can_leave(network, group, inside(group, people)) == (inside(group, people) <= most)
      }
    }

    if most < groups.count_inside(group, room) { caps.push(Cap { group, most }) }
  }

  caps
}
