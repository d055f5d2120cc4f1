// Sends a crowd to the outside door by door, to show who goes where. The headcount doesn't use it,
// so the tests can check each against the other.
import graph
import ./exits
import ./groups { Group }
import ./network { Network }
import ./routing { Routing, is_cleared, is_routing, may_strand }
import ./safety { Scenario, is_safe }

// A door is split into lanes, each less inviting than the last, so that people spread over the
// exits and don't all take the nearest. The cost is in decimeters of walking.
const lanes = 8
const cost_of_a_lane = 60

pub data Evacuation {
  escaped: Int,
  // How many go through each door. It's negative if they go toward the door's `from`.
  through: List<Int>,
  // How many are left in each space.
  stranded: List<Int>,
}

type Purpose = leaving(Int) | forward(Int) | backward(Int) | crossing
type Arc { from: Int, to: Int, capacity: Int, cost: Int, purpose: Purpose }

// Each place is two nodes, with its throughput on the arc between them. Its own people start at the
// second, so they use none of that.
fn way_in(place: Int) -> Int { 2 * place }
fn way_out(place: Int) -> Int { 2 * place + 1 }

pub spec fn Evacuation.routing(self) -> Routing {
  Routing { through: @through, stranded: @stranded }
}

// The flow calculation isn't proved, so its answer is checked on every call.
pub fn Evacuation.of(network: Network, people: [Int], lost: Int?) -> Evacuation {
  claim is_routing(network, people, lost, result.routing())
  claim result.escaped + result.stranded.sum() == people.sum()

  // No other way of sending them leaves fewer behind.
  claim every other: Routing {
    if is_routing(network, people, lost, other) { result.stranded.sum() <= other.stranded.sum() }
  }

  // At the limit, all get out, and no more than the allowance depend on any one doorway.
  claim if is_safe(network, people) { result.stranded.sum() <= may_strand(network, lost) }

  (found, cut_off) = propose(network, people, lost)
  if not found.is_possible(network, people, lost) { panic("the routing breaks a limit") }
  if cut_off >= network.group_count()
      or found.stranded.sum() != shortfall(network, people, lost, cut_off) {
    panic("the routing leaves too many behind")
  }

  prove every other: Routing {
    if is_routing(network, people, lost, other) { found.stranded.sum() <= other.stranded.sum() }
  } by {
    routing.a_shortfall_is_stranded(network, people, lost, other, cut_off)
  }

  prove if is_safe(network, people) { found.stranded.sum() <= may_strand(network, lost) } by {
    routing.a_safe_crowd_falls_little_short(network, people, lost, cut_off)
  }

  found
}

fn Evacuation.is_possible(self, network: Network, people: [Int], lost: Int?) -> Bool {
  claim if result {
    is_routing(network, people, lost, @routing()) and @escaped + @stranded.sum() == people.sum()
  }

  if @through.size != network.links.size
      or not network.places.size == people.size == @stranded.size {
    return false
  }

  for door, link in network.links {
    if @through[door].abs() > (if lost == door { 0 } else { link.capacity }) { return false }
    if @through[door] < 0 and link.to == network.outside() { return false }
  }

  for space in 0..people.size {
    invariant every done in 0..space { is_cleared(network, people, @routing(), done) }

    (entering, leaving) = traffic(network, @through, space)
    if not 0 <= @stranded[space] <= people[space] { return false }
    if leaving != entering + people[space] - @stranded[space] { return false }
    if network.lets_through(space, entering) < entering { return false }
  }

  @escaped + @stranded.sum() == people.sum()
}

// How many people enter a space, and how many leave it.
fn traffic(network: Network, through: [Int], space: Int) -> (Int, Int) {
  require through.size == network.links.size
  claim result.0 == routing.entering(network, through, space)
  claim result.1 == routing.leaving(network, through, space)

  var entering = 0, leaving = 0
  for door, link in network.links {
    (onward, back) = (max(through[door], 0), max(-through[door], 0))
    if link.to == space { (entering, leaving) = (entering + onward, leaving + back) }
    if link.from == space { (entering, leaving) = (entering + back, leaving + onward) }
  }

  (entering, leaving)
}

fn shortfall(network: Network, people: [Int], lost: Int?, group: Group) -> Int {
  claim result == routing.shortfall(network, people, lost, group)

  scenario: Scenario = if lost is some(door) { :without(door) } else { :all_open }
  groups.count_inside(group, people) - exits.getting_out(network, group, scenario)
}

// A routing, and the group of spaces whose ways out are all full, which shows that none is better.
fn propose(network: Network, people: [Int], lost: Int?) -> (Evacuation, Group) {
  // Nobody comes back in, so the outside's second node is free to be where everyone starts.
  (start, safety) = (way_out(network.outside()), way_in(network.outside()))
  arcs = place_arcs(network, people, start) + door_arcs(network, lost)
  paths = graph.Network.from_edges(start + 1, arcs.map(arc => (arc.from, arc.to)))
    else panic("every arc joins two places")
  flow = paths.min_cost_flow(
    start,
    safety,
    arcs.map(arc => u32(arc.capacity)),
    arcs.map(arc => u32(arc.cost)),
    people.sum(),
  )

  var through = List.filled(network.links.size, 0), stranded: List<Int> = people
  for index, arc in arcs {
    count = Int(flow.edge_flows[index])
    match arc.purpose {
      :leaving(space) => stranded[space] -= count
      :forward(door) => through[door] += count
      :backward(door) => through[door] -= count
      :crossing => {}
    }
  }

  var cut_off = Group(0)
  for space in 0..people.size {
    if flow.total < people.sum() and flow.is_source_side[way_out(space)] {
      cut_off |= groups.only(space)
    }
  }

  (Evacuation { escaped: flow.total, through, stranded }, cut_off)
}

fn place_arcs(network: Network, people: [Int], start: Int) -> List<Arc> {
  var arcs = List<Arc>()
  for space, place in network.places {
    (to, cost) = (way_out(space), place.crossing)
    arcs.push(Arc { from: start, to, capacity: people[space], cost, purpose: :leaving(space) })
    arcs.push(Arc { from: way_in(space), to, capacity: place.throughput, cost, purpose: :crossing })
  }

  arcs
}

fn door_arcs(network: Network, lost: Int?) -> List<Arc> {
  var arcs = List<Arc>()
  for door, link in network.links {
    if lost == door { continue }
    for lane in 0..lanes {
      // The lanes' capacities add up to exactly the door's.
      (capacity, cost) = ((link.capacity + lane) / lanes, lane * cost_of_a_lane)
      arcs.push(Arc {
        from: way_out(link.from),
        to: way_in(link.to),
        capacity,
        cost,
        purpose: :forward(door),
      })

      if link.to == network.outside() { continue }
      arcs.push(Arc {
        from: way_out(link.to),
        to: way_in(link.from),
        capacity,
        cost,
        purpose: :backward(door),
      })
    }
  }

  arcs
}
