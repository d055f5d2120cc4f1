// The ways out of a group of spaces, and how many people they allow it to hold.
import ./groups { Group, has }
import ./network { Link, Network }
import ./safety { Trial, arriving, can_leave, is_small, leads, outflow, passing }

pub data Exits {
  // How many people get out with every door open.
  all_open: Int,
  // The door whose loss costs the most, unless no loss costs anything.
  worst_loss: Int?,
  after_worst_loss: Int,
}

spec fn Exits.worst_trial(self) -> Trial {
  if @worst_loss is some(door) { :without(door) } else { :all_open }
}

pub fn Exits.of(network: Network, group: Group) -> Exits {
  claim result.all_open == outflow(network, group, :all_open)
  claim result.after_worst_loss == outflow(network, group, result.worst_trial())
  claim if result.worst_loss is some(door) { 0 <= door < network.links.size }
  claim every door in 0..network.links.size {
    result.after_worst_loss <= outflow(network, group, :without(door))
  }

  arrivals = arrivals_from(network, group, :all_open)
  all_open = total_passing(network, group, :all_open, arrivals)
  var exits = Exits { all_open, worst_loss: none, after_worst_loss: all_open }
  for door, link in network.links {
    invariant exits.all_open == all_open and exits.after_worst_loss <= all_open

    proof losing_one_door(network, group, door)
    place = far_side(link, group) else continue
    cost = network.lets_through(place, arrivals[place])
      - network.lets_through(place, arrivals[place] - link.capacity)
    if all_open - cost < exits.after_worst_loss {
      (exits.worst_loss, exits.after_worst_loss) = (door, all_open - cost)
    }
  }

  exits
}

// The most people that the group may hold.
pub fn most_in(network: Network, group: Group) -> Int {
  claim result >= 0
  claim can_leave(network, group, result) and not can_leave(network, group, result + 1)

  exits = Exits.of(network, group)
  min(exits.all_open, max(exits.after_worst_loss, largest_small_crowd(network, group)))
}

fn largest_small_crowd(network: Network, group: Group) -> Int {
  claim is_small(network, group, result) and not is_small(network, group, result + 1)

  by_doors = getting_out(network, group, :rationed)
  small_crowds = network.places.map(place => Int(min(place.load, network.allowance)))
  min(by_doors, groups.count_inside(group, small_crowds))
}

pub fn getting_out(network: Network, group: Group, trial: Trial) -> Int {
  claim result == outflow(network, group, trial)

  total_passing(network, group, trial, arrivals_from(network, group, trial))
}

// Where a door leads, if it's a way out of the group.
pub fn far_side(link: Link, group: Group) -> Int? {
  if has(group, link.from) == has(group, link.to) { return none }
  if has(group, link.from) { link.to } else { link.from }
}

spec fn are_arrivals(network: Network, group: Group, trial: Trial, arrivals: [Int]) -> Bool {
  arrivals.size == network.places.size + 1 and every place in 0..arrivals.size {
    arrivals[place] == arriving(network, group, place, trial)
  }
}

// How many people the group's doors let into each place, and last into the outside.
pub fn arrivals_from(network: Network, group: Group, trial: Trial) -> List<Int> {
  claim are_arrivals(network, group, trial, result)

  var arrivals = List.filled(network.places.size + 1, 0)
  for door, link in network.links {
    place = far_side(link, group) else continue
    arrivals[place] += match trial {
      :without(lost) if lost == door => 0
      :rationed => min(link.capacity, network.allowance)
      else => link.capacity
    }
  }

  arrivals
}

fn total_passing(network: Network, group: Group, trial: Trial, arrivals: [Int]) -> Int {
  proved require are_arrivals(network, group, trial, arrivals)
  claim result == outflow(network, group, trial)

  var total = 0
  for place, count in arrivals {
    invariant total == range_list(0, place).sum(done => passing(network, group, done, trial))

    total += network.lets_through(place, count)
  }

  total
}

// A lost door only changes what arrives at the place that it leads to.
proof fn losing_one_door(network: Network, group: Group, door: Int) {
  require 0 <= door < network.links.size
  claim match far_side(network.links[door], group) {
    none => outflow(network, group, :without(door)) == outflow(network, group, :all_open)
    some(place) => arriving(network, group, place, :without(door))
        == arriving(network, group, place, :all_open) - network.links[door].capacity
      and outflow(network, group, :without(door)) - passing(network, group, place, :without(door))
        == outflow(network, group, :all_open) - passing(network, group, place, :all_open)
  }

  link = network.links[door]
  places = range_list(0, network.places.size + 1)
  prove every place in places {
    arriving(network, group, place, :without(door))
      == arriving(network, group, place, :all_open)
        - if leads(link, group, place) { link.capacity } else { 0 }
  } by {
    sum_differs_at(
      range_list(0, network.links.size),
      door,
      other => safety.carried(network, group, place, :without(door), other),
      other => safety.carried(network, group, place, :all_open, other),
    )
  }

  sum_differs_at(
    places,
    far_side(link, group) else 0,
    place => passing(network, group, place, :without(door)),
    place => passing(network, group, place, :all_open),
  )
}
