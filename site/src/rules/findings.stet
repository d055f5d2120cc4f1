// What an inspection finds: the limit, each room's share of it, and what holds it down.
import ./bottlenecks { Bottleneck }
import ./causes { are_bottlenecks }
import ./code { Code }
import ./floor { Floor }
import ./headcount
import ./network { Network }
import ./routes { Routes, are_routes }
import ./safety { is_limit, is_safe }
import ./sharing { Unsettled }
import ./simplex

pub data Findings {
  network: Network,
  routes: List<Routes>,
  // How many people each space may hold.
  allowed: List<Int>,
  limit: Int,
  // The one that keeps the most people out comes first.
  bottlenecks: List<Bottleneck>,
}

pub fn Findings.of(floor: Floor, code: Code) -> Findings fails Unsettled {
  claim terminates
  claim simplex.solve.calls.size <= headcount.most_steps
  claim if succeeds { result.network == Network.of(floor, code) }
  claim if succeeds {
    is_safe(result.network, result.allowed) and result.limit == result.allowed.sum()
  }

  claim if succeeds { is_limit(result.network, result.limit) }
  claim if succeeds {
    safety.closes_no_room_needlessly(result.network, result.allowed)
  }

  claim if succeeds { are_routes(result.network, result.routes) }
  claim if succeeds {
    are_bottlenecks(result.network, result.allowed, result.bottlenecks)
  }

  network = Network.of(floor, code)
  (found, allowed) = (routes.of_each_space(network), headcount.largest_crowd(network))
  worst_first = bottlenecks.of_crowd(network, found, allowed)
  Findings { limit: allowed.sum(), network, routes: found, allowed, bottlenecks: worst_first }
}

// Enough to draw a floor whose limit couldn't be settled.
pub fn Findings.with_nobody(floor: Floor, code: Code) -> Findings {
  network = Network.of(floor, code)
  allowed = List.filled(floor.spaces.size, 0)
  Findings { routes: routes.of_each_space(network), network, allowed, limit: 0, bottlenecks: [] }
}

// How many people the floor area alone has room for, in each space.
pub fn Findings.full_house(self) -> List<Int> { @network.places.map(place => Int(place.load)) }
