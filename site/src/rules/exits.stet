// The ways out of a group of spaces, and how many people they allow it to hold.
import ./groups { Group, has, is_least_around }
import ./network { Link, Network }
import ./safety { Scenario, arriving, can_escape, can_leave, is_group, leads, outflow, passing }

pub data Exits {
  // How many people get out with every door open.
  all_open: Int,
  // The door whose loss costs the most, unless no loss costs anything.
  worst_loss: Int?,
  after_worst_loss: Int,
  // How many get out if no door takes more than the allowance.
  rationed: Int,
}

spec fn Exits.worst_scenario(self) -> Scenario {
  if @worst_loss is some(door) { :without(door) } else { :all_open }
}

spec fn Exits.are_those_of(self, network: Network, group: Group) -> Bool {
  @all_open == outflow(network, group, :all_open)
    and @rationed == outflow(network, group, :rationed)
    and @after_worst_loss == outflow(network, group, @worst_scenario())
    and 0 <= @after_worst_loss <= @all_open
    and (if @worst_loss is some(door) { 0 <= door < network.links.size })
    and every door in 0..network.links.size {
      @after_worst_loss <= outflow(network, group, :without(door))
    }
}

pub fn Exits.of(network: Network, group: Group) -> Exits {
  claim result.are_those_of(network, group)

  arrivals = arrivals_from(network, group, :all_open)
  all_open = total_passing(network, group, :all_open, arrivals)
  rationed = getting_out(network, group, :rationed)
  var exits = Exits { all_open, worst_loss: none, after_worst_loss: all_open, rationed }
  for door, link in network.links {
    invariant exits.all_open == all_open and exits.after_worst_loss <= all_open

    proof losing_one_door(network, group, door)
    place = far_side(link, group) else continue
    cost = network.lets_through(place, arrivals[place])
      - network.lets_through(place, arrivals[place] - link.capacity)
    if all_open - cost < exits.after_worst_loss {
      (exits.worst_loss, exits.after_worst_loss) = (door, all_open - cost)
    }
  }

  exits
}

// The most people that some of a group's rooms may hold, going by the ways out of that group.
pub fn most_in(network: Network, rooms: Group, group: Group) -> Int {
  claim is_most_to_leave(network, rooms, group, result)

  exits = Exits.of(network, group)
  proof the_exits_decide(network, rooms, group, exits)
  min(exits.with_any_rooms(), max(exits.after_worst_loss, allowance_of(network, rooms)))
}

// The most people that each set of rooms may hold, going by every group that it's part of.
pub fn most_in_each(network: Network) -> List<Int> {
  claim result.size == network.group_count()
  claim every rooms: Group {
    if is_group(network, rooms) { is_most_to_escape(network, rooms, result[rooms]) }
  }

  all = List.filled_by(network.group_count(), group => Exits.of(network, Group(group)))
  by_doorways = groups.least_around(all.map(exits => exits.with_any_rooms()), network.places.size)
  after_loss = groups.least_around(all.map(exits => exits.after_worst_loss), network.places.size)
  prove every rooms: Group {
    if is_group(network, rooms) {
      is_most_to_escape(
        network,
        rooms,
        min(by_doorways[rooms], max(after_loss[rooms], safety.allowance_of(network, rooms))),
      )
    }
  } by {
    the_tightest_groups_decide(network, all, rooms, by_doorways[rooms], after_loss[rooms])
  }

  List.filled_by(
    all.size,
    rooms => min(by_doorways[rooms], max(after_loss[rooms], allowance_of(network, Group(rooms)))),
  )
}

pub spec fn is_most_to_leave(network: Network, rooms: Group, group: Group, most: Int) -> Bool {
  most >= 0 and every count: Int { can_leave(network, rooms, group, count) == (count <= most) }
}

pub spec fn is_most_to_escape(network: Network, rooms: Group, most: Int) -> Bool {
  most >= 0 and every count: Int { can_escape(network, rooms, count) == (count <= most) }
}

// The most that can leave, however many rooms they're spread over.
fn Exits.with_any_rooms(self) -> Int { min(@all_open, max(@after_worst_loss, @rationed)) }

spec fn Exits.most_for(self, allowance: Int) -> Int {
  min(@with_any_rooms(), max(@after_worst_loss, allowance))
}

fn allowance_of(network: Network, rooms: Group) -> Int {
  claim result == safety.allowance_of(network, rooms)

  var total = 0
  for space, place in network.places {
    if has(rooms, space) { total += min(place.load, network.allowance) }
  }

  total
}

pub fn getting_out(network: Network, group: Group, scenario: Scenario) -> Int {
  claim result == outflow(network, group, scenario)

  total_passing(network, group, scenario, arrivals_from(network, group, scenario))
}

// Where a door leads, if it's a way out of the group.
pub fn far_side(link: Link, group: Group) -> Int? {
  if has(group, link.from) == has(group, link.to) { return none }
  if has(group, link.from) { link.to } else { link.from }
}

spec fn are_arrivals(network: Network, group: Group, scenario: Scenario, arrivals: [Int]) -> Bool {
  arrivals.size == network.places.size + 1 and every place in 0..arrivals.size {
    arrivals[place] == arriving(network, group, place, scenario)
  }
}

// How many people the group's doors let into each place, and last into the outside.
pub fn arrivals_from(network: Network, group: Group, scenario: Scenario) -> List<Int> {
  claim are_arrivals(network, group, scenario, result)

  var arrivals = List.filled(network.places.size + 1, 0)
  for door, link in network.links {
    place = far_side(link, group) else continue
    arrivals[place] += match scenario {
      :without(lost) if lost == door => 0
      :rationed => min(link.capacity, network.allowance)
      else => link.capacity
    }
  }

  arrivals
}

fn total_passing(network: Network, group: Group, scenario: Scenario, arrivals: [Int]) -> Int {
  proved require are_arrivals(network, group, scenario, arrivals)
  claim result == outflow(network, group, scenario)

  var total = 0
  for place, count in arrivals {
    invariant total == range_list(0, place).sum(done => passing(network, group, done, scenario))

    total += network.lets_through(place, count)
  }

  total
}

proof fn the_tightest_groups_decide(
  network: Network,
  all: [Exits],
  rooms: Group,
  by_doorways: Int,
  after_loss: Int,
) {
  require all.size == network.group_count() and is_group(network, rooms)
  require every group: Group {
    if is_group(network, group) { all[group].are_those_of(network, group) }
  }

  spec spaces = network.places.size

  require is_least_around(all.map(exits => exits.with_any_rooms()), rooms, spaces, by_doorways)
  require is_least_around(all.map(exits => exits.after_worst_loss), rooms, spaces, after_loss)

  spec small = safety.allowance_of(network, rooms)
  claim is_most_to_escape(network, rooms, min(by_doorways, max(after_loss, small)))

  prove every group: Group {
    groups.is_around(rooms, group, spaces)
      == (is_group(network, group) and groups.is_part(rooms, group))
  }

  prove every group: Group {
    if is_group(network, group) {
      is_most_to_leave(network, rooms, group, all[group].most_for(small))
    }
  } by {
    the_exits_decide(network, rooms, group, all[group])
  }
}

proof fn the_exits_decide(network: Network, rooms: Group, group: Group, exits: Exits) {
  require exits.are_those_of(network, group)
  claim is_most_to_leave(network, rooms, group, exits.most_for(safety.allowance_of(network, rooms)))

  prove every count: Int {
    if can_leave(network, rooms, group, count) {
      count <= exits.after_worst_loss or safety.is_small(network, rooms, group, count)
    }
  }
}

// A lost door only changes what arrives at the place that it leads to.
proof fn losing_one_door(network: Network, group: Group, door: Int) {
  require 0 <= door < network.links.size
  claim match far_side(network.links[door], group) {
    none => outflow(network, group, :without(door)) == outflow(network, group, :all_open)
    some(place) => arriving(network, group, place, :without(door))
        == arriving(network, group, place, :all_open) - network.links[door].capacity
      and outflow(network, group, :without(door)) - passing(network, group, place, :without(door))
        == outflow(network, group, :all_open) - passing(network, group, place, :all_open)
  }

  link = network.links[door]
  places = range_list(0, network.places.size + 1)
  prove every place in places {
    arriving(network, group, place, :without(door))
      == arriving(network, group, place, :all_open)
        - if leads(link, group, place) { link.capacity } else { 0 }
  } by {
    sum_differs_at(
      range_list(0, network.links.size),
      door,
      other => safety.carried(network, group, place, :without(door), other),
      other => safety.carried(network, group, place, :all_open, other),
    )
  }

  sum_differs_at(
    places,
    far_side(link, group) else 0,
    place => passing(network, group, place, :without(door)),
    place => passing(network, group, place, :all_open),
  )
}
