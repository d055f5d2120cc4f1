// What it means to route a crowd to the outside, and the proof that a safe crowd can be routed.
// safety.stet only compares each group's people with its ways out. None of this runs.
import ./flows { Arc, Nodes, capacity_out, is_in, sent_from, waiting_in }
import ./groups { Group, has, inside }
import ./network { Link, Network }
import ./safety { Scenario, arriving, can_leave, carried, is_group, is_safe, outflow, passing }

part routing_lemmas

// `through` is how many go through each door, and is negative if they go toward the door's `from`.
// `stranded` is how many are left in each space.
pub spec data Routing { through: List<Int>, stranded: List<Int> }

// How many people a door brings into a place, when `count` go through it.
pub spec fn brought_into(place: Int, link: Link, count: Int) -> Int {
  (if link.to == place { max(count, 0) } else { 0 })
    + if link.from == place { max(-count, 0) } else { 0 }
}

pub spec fn entering(network: Network, through: [Int], place: Int) -> Int {
  require through.size == network.links.size

  range_list(0, through.size).sum(door => brought_into(place, network.links[door], through[door]))
}

pub spec fn leaving(network: Network, through: [Int], place: Int) -> Int {
  require through.size == network.links.size

  range_list(0, through.size).sum(door => brought_into(place, network.links[door], -through[door]))
}

// No door takes more than it carries, the lost one takes nobody, and nobody comes in from outside.
pub spec fn may_take(network: Network, lost: Int?, door: Int, count: Int) -> Bool {
  link = network.links.get(door) else return false
  most = if lost == door { 0 } else { link.capacity }
  -most <= count <= most and (count >= 0 or link.to != network.places.size)
}

// Whoever enters a space leaves it again, and so do all of its own people who aren't stranded. No
// more enter it than it carries.
pub spec fn is_cleared(network: Network, people: [Int], routing: Routing, space: Int) -> Bool {
  require routing.through.size == network.links.size
  require network.places.size == people.size == routing.stranded.size and 0 <= space < people.size

  visitors = entering(network, routing.through, space)
  0 <= routing.stranded[space] <= people[space]
    and leaving(network, routing.through, space)
      == visitors + people[space] - routing.stranded[space]
    and visitors <= network.places[space].throughput
}

pub spec fn is_routing(network: Network, people: [Int], lost: Int?, routing: Routing) -> Bool {
  routing.through.size == network.links.size
    and network.places.size == people.size == routing.stranded.size
    and (every door, count in routing.through { may_take(network, lost, door, count) })
    and every space in 0..people.size { is_cleared(network, people, routing, space) }
}

// How many people may be left behind: nobody with every door open, and otherwise the allowance.
pub spec fn may_strand(network: Network, lost: Int?) -> Int {
  if lost is none { 0 } else { network.allowance }
}

pub spec fn scenario_for(lost: Int?) -> Scenario {
  if lost is some(door) { :without(door) } else { :all_open }
}

// How many more people a group has than can get out of it.
pub spec fn shortfall(network: Network, people: [Int], lost: Int?, group: Group) -> Int {
  inside(group, people) - outflow(network, group, scenario_for(lost))
}

// With every door open, the whole of a safe crowd can be sent outside. Whichever door is lost, all
// but the allowance still can.
pub proof fn a_safe_crowd_can_be_routed(network: Network, people: [Int], lost: Int?) {
  require is_safe(network, people)
  claim any routing: Routing {
    is_routing(network, people, lost, routing)
      and routing.stranded.sum() <= may_strand(network, lost)
  }

  (arcs, waiting, outside) = (arcs_of(network, people, lost), waiting_of(people), people.size)
  it_is_a_problem(network, people, lost)
  prove every set: Nodes {
    if not is_in(set, outside) { waiting_in(set, waiting) <= capacity_out(set, arcs) }
  } by {
    a_safe_crowd_falls_little_short(network, people, lost, spaces_in(set, outside))
    a_set_has_enough(network, people, lost, arcs, set)
  }

  flows.everyone_reaches_the_goal(arcs, waiting, outside)
  a_flow_is_a_routing(network, people, lost, arcs, flows.flow_for(arcs, waiting, outside))
}

// A small crowd is excused from a loss, but each of its doorways only counts for the allowance.
pub proof fn a_safe_crowd_falls_little_short(
  network: Network,
  people: [Int],
  lost: Int?,
  group: Group,
) {
  require is_safe(network, people) and is_group(network, group)
  claim shortfall(network, people, lost, group) <= may_strand(network, lost)

  if lost is some(door) {
    those_who_can_leave_fall_little_short(network, group, inside(group, people), door)
  }
}

// However a crowd is routed, it leaves behind at least as many as any group has too many. So the
// definition never counts a door for less than it could take.
pub proof fn a_shortfall_is_stranded(
  network: Network,
  people: [Int],
  lost: Int?,
  routing: Routing,
  group: Group,
) {
  require is_routing(network, people, lost, routing) and is_group(network, group)
  claim shortfall(network, people, lost, group) <= routing.stranded.sum()

  places = range_list(0, people.size + 1)
  the_cleared_go_out(network, people, lost, routing, group)
  more_go_out_than_come_back(network, routing.through, group)
  prove every place in places {
    received(network, routing.through, group, place)
      <= passing(network, group, place, scenario_for(lost))
  } by {
    a_place_receives_what_passes(network, people, lost, routing, group, place)
  }
}
