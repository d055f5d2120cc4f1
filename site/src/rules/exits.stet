// The ways out of a group of spaces, and how many people they allow it to hold.
import ./groups { Cap, Group, has, inside }
import ./network { Link, Network }
import ./safety { arriving, can_leave, is_group, leads, none_lost, outflow, passing }

pub data Exits {
  // How many people get out with every door open.
  all_open: Int,
  // The door whose loss costs the most, unless no loss costs anything.
  worst_loss: Int?,
  after_worst_loss: Int,
}

pub fn Exits.of(network: Network, group: Group) -> Exits {
  claim result.all_open == outflow(network, group, none_lost)
  claim result.after_worst_loss == outflow(network, group, result.worst_loss else none_lost)
  claim if result.worst_loss is some(door) { 0 <= door < network.links.size }
  claim every lost in 0..network.links.size {
    result.after_worst_loss <= outflow(network, group, lost)
  }

  arrivals = arrivals_from(network, group)
  var all_open = 0
  for place, count in arrivals {
    invariant all_open == range_list(0, place).sum(done => passing(network, group, done, none_lost))

    prove network.lets_through(place, count) == passing(network, group, place, none_lost)
    all_open += network.lets_through(place, count)
  }

  var exits = Exits { all_open, worst_loss: none, after_worst_loss: all_open }
  for door, link in network.links {
    invariant exits.all_open == all_open and exits.after_worst_loss <= all_open
    invariant exits.after_worst_loss == outflow(network, group, exits.worst_loss else none_lost)
    invariant every lost in 0..door { exits.after_worst_loss <= outflow(network, group, lost) }

    proof losing_one_door(network, group, door)
    place = far_side(link, group) else continue
    cost = network.lets_through(place, arrivals[place])
      - network.lets_through(place, arrivals[place] - link.capacity)
    prove all_open - cost == outflow(network, group, door)
    if all_open - cost < exits.after_worst_loss {
      (exits.worst_loss, exits.after_worst_loss) = (door, all_open - cost)
    }
  }

  exits
}

// Where a door leads, if it's a way out of the group.
pub fn far_side(link: Link, group: Group) -> Int? {
  if has(group, link.from) == has(group, link.to) { return none }
  if has(group, link.from) { link.to } else { link.from }
}

// How many people the group's doors let into each place, and last into the outside.
pub fn arrivals_from(network: Network, group: Group) -> List<Int> {
  claim result.size == network.places.size + 1
  claim every place in 0..result.size {
    result[place] == arriving(network, group, place, none_lost)
  }

  var arrivals = List.filled(network.places.size + 1, 0)
  for link in network.links {
    if far_side(link, group) is some(place) { arrivals[place] += link.capacity }
  }

  arrivals
}

// The most people that the group may hold.
pub fn most_in(network: Network, group: Group) -> Int {
  claim result >= 0
  claim can_leave(network, group, result) and not can_leave(network, group, result + 1)

  exits = Exits.of(network, group)
  min(exits.all_open, max(exits.after_worst_loss, network.allowance))
}

// A lost door only changes what arrives at the place that it leads to.
proof fn losing_one_door(network: Network, group: Group, door: Int) {
  require 0 <= door < network.links.size
  claim match far_side(network.links[door], group) {
    none => outflow(network, group, door) == outflow(network, group, none_lost)
    some(place) => arriving(network, group, place, door)
        == arriving(network, group, place, none_lost) - network.links[door].capacity
      and outflow(network, group, door) - passing(network, group, place, door)
        == outflow(network, group, none_lost) - passing(network, group, place, none_lost)
  }

  link = network.links[door]
  places = range_list(0, network.places.size + 1)
  prove every place in places {
    arriving(network, group, place, door)
      == arriving(network, group, place, none_lost)
        - if leads(link, group, place) { link.capacity } else { 0 }
  } by {
    sum_differs_at(
      range_list(0, network.links.size),
      door,
      other => safety.carried(network, group, place, door, other),
      other => safety.carried(network, group, place, none_lost, other),
    )
  }

  sum_differs_at(
    places,
    far_side(link, group) else 0,
    place => passing(network, group, place, door),
    place => passing(network, group, place, none_lost),
  )
}
