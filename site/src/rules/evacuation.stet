// Sends a crowd to the outside door by door, to show who goes where. The headcount doesn't use it,
// so the tests can check each against the other.
import graph
import ./network { Network }

// A door is split into lanes, each less inviting than the last, so that people spread over the
// exits and don't all take the nearest. The cost is in decimeters of walking.
const lanes = 8
const cost_of_a_lane = 60

pub data Evacuation {
  escaped: Int,
  // How many go through each door. It's negative if they go toward the door's `from`.
  through: List<Int>,
  // How many are left in each space.
  stranded: List<Int>,
}

type Purpose = leaving(Int) | forward(Int) | backward(Int) | crossing
type Arc { from: Int, to: Int, capacity: Int, cost: Int, purpose: Purpose }

// Each place is two nodes, with its throughput on the arc between them.
fn way_in(place: Int) -> Int { 2 * place }
fn way_out(place: Int) -> Int { 2 * place + 1 }

pub fn Evacuation.of(network: Network, people: [Int], lost: Int?) -> Evacuation {
  // Nobody comes back in, so the outside's second node is free to be where everyone starts.
  (start, safety) = (way_out(network.outside()), way_in(network.outside()))
  arcs = place_arcs(network, people, start) + door_arcs(network, lost)
  paths = graph.Network.from_edges(start + 1, arcs.map(arc => (arc.from, arc.to)))
    else panic("every arc joins two places")
  flow = paths.min_cost_flow(
    start,
    safety,
    arcs.map(arc => u32(arc.capacity)),
    arcs.map(arc => u32(arc.cost)),
    people.sum(),
  )

  var through = List.filled(network.links.size, 0), stranded: List<Int> = people
  for index, arc in arcs {
    count = Int(flow.edge_flows[index])
    match arc.purpose {
      :leaving(space) => stranded[space] -= count
      :forward(door) => through[door] += count
      :backward(door) => through[door] -= count
      :crossing => {}
    }
  }

  Evacuation { escaped: flow.total, through, stranded }
}

fn place_arcs(network: Network, people: [Int], start: Int) -> List<Arc> {
  var arcs = List<Arc>()
  for space, place in network.places {
    (from, to) = (way_in(space), way_out(space))
    capacity = network.lets_through(space, people.sum())
    arcs.push(Arc {
      from: start,
      to: from,
      capacity: people[space],
      cost: 0,
      purpose: :leaving(space),
    })

    arcs.push(Arc { from, to, capacity, cost: place.crossing, purpose: :crossing })
  }

  arcs
}

fn door_arcs(network: Network, lost: Int?) -> List<Arc> {
  var arcs = List<Arc>()
  for door, link in network.links {
    if lost == door { continue }
    for lane in 0..lanes {
      // The lanes' capacities add up to exactly the door's.
      (capacity, cost) = ((link.capacity + lane) / lanes, lane * cost_of_a_lane)
      arcs.push(Arc {
        from: way_out(link.from),
        to: way_in(link.to),
        capacity,
        cost,
        purpose: :forward(door),
      })

      if link.to == network.outside() { continue }
      arcs.push(Arc {
        from: way_out(link.to),
        to: way_in(link.from),
        capacity,
        cost,
        purpose: :backward(door),
      })
    }
  }

  arcs
}
