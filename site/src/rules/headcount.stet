// The headcount limit, which is the size of the largest crowd that's safe.
import ./closed_rooms
import ./code { Code }
import ./exits
import ./floor { Floor }
import ./groups { Cap, Group, inside, is_at_most, respects }
import ./network { Network }
import ./routes
import ./safety { all_can_escape, can_escape, is_group, is_limit, is_safe }
import ./sharing { Unsettled }
import ./simplex

// Nearly every floor takes one step. The search runs on each change, and the floor is saved, so one
// that went on and on would freeze the page every time that it was opened.
pub const most_steps = 500

// How many people to allow in each space, which add up to the limit that the page shows. The one
// crowd passes every test, so it's safe whichever door turns out to be lost.
pub fn largest_crowd(network: Network) -> List<Int> fails Unsettled {
  claim if succeeds { is_safe(network, result) and is_limit(network, result.sum()) }
  claim if succeeds { safety.closes_no_room_needlessly(network, result) }

  // It gives up only when it has taken all of its steps.
  claim simplex.solve.calls.size <= most_steps
  claim if fails { simplex.solve.calls.size == most_steps }

  var steps_left: Size = most_steps
  var fullest = Fullest.of(network, edit steps_left)
  closed_rooms.hand_over_places(fullest.caps, fullest.loads, edit fullest.people)
  fullest.people
}

// The same limit without the shares, for trying door changes. Their searches share their steps.
pub fn limit_within(floor: Floor, code: Code, edit steps_left: Size) -> Int fails Unsettled {
  claim if succeeds { is_limit(Network.of(floor, code), result) }
  claim simplex.solve.calls.size <= old steps_left
  claim steps_left == old steps_left - simplex.solve.calls.size

  Fullest.of(Network.of(floor, code), edit steps_left).people.sum()
}

// As many people as is safe. Between them, the caps and the loads say exactly what that is.
data Fullest { people: List<Int>, caps: List<Cap>, loads: List<Int> }

fn Fullest.of(network: Network, edit steps_left: Size) -> Fullest fails Unsettled {
  claim if succeeds {
    is_safe(network, result.people) and safety.holds_at_most(network, result.people.sum())
  }

  claim if succeeds {
    every people: List<Int> {
      is_safe(network, people) == sharing.fits(result.caps, result.loads, people)
    }
  }

  claim simplex.solve.calls.size <= old steps_left
  claim steps_left == old steps_left - simplex.solve.calls.size
  claim if fails { steps_left == 0 }

  loads = loads_within_reach(network)
  caps = caps_that_matter(network, loads)
  Fullest { people: sharing.fullest(caps, loads, edit steps_left), caps, loads }
}

// What each space could hold if its doors were wide enough: its load, or none if it's too far away.
fn loads_within_reach(network: Network) -> List<Int> {
  claim result.size == network.places.size
  claim every space in 0..result.size {
    result[space]
      == if safety.is_near_enough(network, space) { network.places[space].load } else { 0 }
  }

  found = routes.of_each_space(network)
  List.filled_by(found.size, space => if found[space].are_short_enough(network) {
    Int(network.places[space].load)
  } else {
    0
  })
}

// A cap for each set of rooms that can't get everyone out when it's full.
fn caps_that_matter(network: Network, loads: [Int]) -> List<Cap> {
  claim every cap in result { cap.most >= 0 }
  claim every people: List<Int> {
    if is_within_loads(people, loads) {
      respects(result, people) == all_can_escape(network, people)
    }
  }

  most = exits.most_in_each(network)
  var caps = List<Cap>()
  for group in reverse 0..network.group_count() {
    invariant every cap in caps { cap.group < most.size and cap.most == most[cap.group] }
    invariant every people: List<Int> {
      if is_within_loads(people, loads) and respects(caps, people) {
        are_kept_above(most, people, group)
      }
    }

    spec before = caps
    if matters(network, most, loads, group) { caps.push(Cap { group, most: most[group] }) }
    prove every people: List<Int> {
      if is_within_loads(people, loads) and respects(caps, people) {
        are_kept_above(most, people, Int(group) - 1)
      }
    } by {
      prove respects(before, people)
      prove are_kept_above(most, people, group) and inside(group, people) <= most[group]
    }
  }

  prove every people: List<Int> {
    all_can_escape(network, people) == are_kept_above(most, people, -1)
  } by {
    prove every rooms: Group {
      if is_group(network, rooms) {
        can_escape(network, rooms, inside(rooms, people)) == (inside(rooms, people) <= most[rooms])
      }
    }
  }

  caps
}

spec fn is_within_loads(people: [Int], loads: [Int]) -> Bool {
  (every count in people { count >= 0 }) and is_at_most(people, loads)
}

// No group with a higher number than this has more people than its most.
spec fn are_kept_above(most: [Int], people: [Int], number: Int) -> Bool {
  every group: Group {
    if number < group < most.size { inside(group, people) <= most[group] }
  }
}

// A group needs no cap if a larger one may hold no more. Thousands can tie in that way, and the
// simplex method would use up its pivots going from one to another.
fn matters(network: Network, most: [Int], loads: [Int], group: Group) -> Bool {
  proved require group < most.size == network.group_count()
  claim result or every people: List<Int> {
    if is_within_loads(people, loads) and are_kept_above(most, people, group) {
      inside(group, people) <= most[group]
    }
  }

  for space in 0..network.places.size {
    larger = group | groups.only(space)
    if larger != group and most[larger] <= most[group] { return false }
  }

  most[group] < groups.count_inside(group, loads)
}
