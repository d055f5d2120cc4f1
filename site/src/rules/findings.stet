// What an inspection finds: the limit, each room's share of it, and what holds it down.
import ./code { Code }
import ./exits { Exits }
import ./floor { Floor }
import ./groups { Group }
import ./headcount
import ./network { Network }
import ./routes { Routes }
import ./safety { Trial, is_limit, is_safe }
import ./sharing { Unsettled }
import ./simplex

pub data Findings {
  network: Network,
  routes: List<Routes>,
  // How many people each space may hold.
  allowed: List<Int>,
  limit: Int,
  // The one that keeps the most people out comes first.
  bottlenecks: List<Bottleneck>,
}

// Something that keeps these rooms from holding all that their floor area could.
pub data Bottleneck { cause: Cause, rooms: List<Int>, kept_out: Int }

pub type Cause = no_way_out | long_walk | long_dead_end | squeeze(Squeeze)

// A group of spaces that has as many people as its ways out can take, in one of the trials.
pub data Squeeze { group: Group, people: Int, trial: Trial, ways: List<Way> }

// A corridor stands in for the doors onto it, if it carries fewer than they do.
pub type Way = door(Int) | corridor(Int)

pub fn Findings.of(floor: Floor, code: Code) -> Findings fails Unsettled {
  claim terminates
  claim simplex.solve.calls.size <= headcount.most_steps
  claim if succeeds { result.network == Network.of(floor, code) }
  claim if succeeds {
    is_safe(result.network, result.allowed) and result.limit == result.allowed.sum()
  }

  claim if succeeds { is_limit(result.network, result.limit) }

  network = Network.of(floor, code)
  (found, allowed) = (routes.of_each_space(network), headcount.largest_crowd(network))
  bottlenecks = find_bottlenecks(network, found, allowed)
  Findings { limit: allowed.sum(), network, routes: found, allowed, bottlenecks }
}

// Enough to draw a floor whose limit couldn't be settled.
pub fn Findings.with_nobody(floor: Floor, code: Code) -> Findings {
  network = Network.of(floor, code)
  allowed = List.filled(floor.spaces.size, 0)
  Findings { routes: routes.of_each_space(network), network, allowed, limit: 0, bottlenecks: [] }
}

// How many people the floor area alone has room for, in each space.
pub fn Findings.full_house(self) -> List<Int> { @network.places.map(place => Int(place.load)) }

fn find_bottlenecks(network: Network, found: [Routes], allowed: [Int]) -> List<Bottleneck> {
  full = full_groups(network, allowed)
  var bottlenecks = List<Bottleneck>()
  for room, place in network.places {
    kept_out = place.load - allowed[room]
    if kept_out == 0 { continue }
    cause = cause_for(network, room, found[room], full)
    if cause is :squeeze(_)
        and bottlenecks.find_where(other => other.cause == cause) is some(shared) {
      bottlenecks[shared].rooms.push(room)
      bottlenecks[shared].kept_out += kept_out
    } else {
      bottlenecks.push(Bottleneck { cause, rooms: [room], kept_out })
    }
  }

  bottlenecks.sorted_by(bottleneck => -bottleneck.kept_out)
}

// The groups that can't take one more person, with the smallest first.
fn full_groups(network: Network, allowed: [Int]) -> List<Group> {
  var full = List<Group>()
  for group in 0..network.group_count() {
    if groups.count_inside(group, allowed) == exits.most_in(network, group) { full.push(group) }
  }

  full.sorted_by(group => group.count_ones())
}

fn cause_for(network: Network, room: Int, found: Routes, full: [Group]) -> Cause {
  if found.count == 0 { return :no_way_out }
  if not routes.is_within(found.walk, network.longest_walk) { return :long_walk }
  if not routes.is_within(found.dead_end, network.longest_dead_end) { return :long_dead_end }
  group = full.first_where(group => groups.has(group, room))
    else panic("the largest crowd would have had one more in this room")
  :squeeze(Squeeze.of(network, group))
}

fn Squeeze.of(network: Network, group: Group) -> Squeeze {
  (found, people) = (Exits.of(network, group), exits.most_in(network, group))
  trial: Trial = match found.worst_loss {
    _ if people == found.all_open => :all_open
    some(door) if people == found.after_worst_loss and people > 0 => :without(door)
    else => :rationed
  }

  Squeeze { group, people, trial, ways: ways_out(network, group, trial) }
}

fn ways_out(network: Network, group: Group, trial: Trial) -> List<Way> {
  arrivals = exits.arrivals_from(network, group, trial)
  var ways = List<Way>()
  for door, link in network.links {
    place = exits.far_side(link, group) else continue
    if link.capacity == 0 or trial == :without(door) { continue }
    is_pinched = network.lets_through(place, arrivals[place]) < arrivals[place]
    way: Way = if is_pinched { :corridor(place) } else { :door(door) }
    if not ways.has(way) { ways.push(way) }
  }

  ways
}

pub fn Way.capacity(self, network: Network) -> Int {
  match self {
    :door(door) => network.links[door].capacity
    :corridor(space) => network.places[space].throughput else panic("only a corridor can pinch")
  }
}
