// Finds what keeps each room from being full. causes.stet says when a bottleneck is rightly named.
import ./causes { are_bottlenecks, counted_toward, empty_places, holds_back, is_bottleneck }
import ./exits { Exits }
import ./groups { Group, has, inside, is_part, only }
import ./network { Network }
import ./routes { Routes, are_routes }
import ./safety { Scenario, can_escape, can_leave, is_group, is_safe }
import ./walks

// Something that keeps these rooms from holding all that their floor area could. `rooms` are
// those that are put down to it, and `behind` has all that it holds down, even with a tighter
// cause.
pub data Bottleneck { cause: Cause, rooms: List<Int>, behind: Group, kept_out: Int }

pub type Cause = no_way_out | long_walk | long_dead_end | squeeze(Squeeze)

// Some or all of a group's rooms, which have as many people as the ways out of that group can take
// in one of the scenarios.
pub data Squeeze { rooms: Group, group: Group, people: Int, scenario: Scenario, ways: List<Way> }

// A space stands in for the doors onto it, if it carries fewer than they do.
pub type Way = door(Int) | space(Int)

// The largest safe crowd, with all that it takes to say why it's no larger. `full` has the sets of
// rooms that can't take one more person.
type Crowd { network: Network, routes: List<Routes>, allowed: List<Int>, full: List<Group> }
  claim is_safe(@network, @allowed) and safety.holds_at_most(@network, @allowed.sum())
  claim are_routes(@network, @routes)
  claim every group: Group { @full.has(group) == is_full(@network, @allowed, group) }

// Each room that isn't full is put down to one cause, and rooms may share a squeeze.
pub fn of_crowd(network: Network, found: [Routes], allowed: List<Int>) -> List<Bottleneck> {
  proved require is_safe(network, allowed) and safety.holds_at_most(network, allowed.sum())
  proved require are_routes(network, found)
  claim are_bottlenecks(network, allowed, result)

  crowd = Crowd { network, routes: found, allowed, full: full_groups(network, allowed) }
  var bottlenecks = List<Bottleneck>()
  for room, place in network.places {
    invariant every done in bottlenecks {
      is_bottleneck(network, allowed, done) and every other in done.rooms { other < room }
    }

    invariant every space in 0..room {
      empty_places(network, allowed, space) == 0
        or any done in bottlenecks { done.rooms.has(space) }
    }

    if allowed[room] == place.load { continue }
    cause = crowd.cause_for(room)
    if cause is :squeeze(_)
        and bottlenecks.find_where(other => other.cause == cause) is some(shared) {
      bottlenecks[shared].rooms.push(room)
    } else {
      bottlenecks.push(crowd.bottleneck(cause, room))
    }
  }

  bottlenecks.sorted_by(bottleneck => -bottleneck.kept_out)
}

fn Crowd.cause_for(self, room: Int) -> Cause {
  proved require 0 <= room < @allowed.size and empty_places(@network, @allowed, room) > 0
  claim holds_back(@network, @allowed, result, room)

  found = @routes[room]
  if found.count == 0 { return :no_way_out }
  if not walks.is_within(found.walk, @network.longest_walk) { return :long_walk }
  if not walks.is_within(found.dead_end, @network.longest_dead_end) { return :long_dead_end }

  proof causes.a_short_room_is_in_a_full_group(@network, @allowed, room)

  // So the panic below can't happen.
  prove any group in @full { has(group, room) }

  rooms = @full.first_where(group => groups.has(group, room))
    else panic("the largest crowd would have had one more in this room")
  group = tightest_group(@network, rooms, groups.count_inside(rooms, @allowed))
  :squeeze(Squeeze.of(@network, rooms, group))
}

// `room` is the first that's put down to the cause.
fn Crowd.bottleneck(self, cause: Cause, room: Int) -> Bottleneck {
  proved require 0 <= room < @allowed.size and empty_places(@network, @allowed, room) > 0
  proved require holds_back(@network, @allowed, cause, room)
  claim is_bottleneck(@network, @allowed, result) and result.rooms == [room]

  behind = if cause is :squeeze(squeeze) { @rooms_behind(squeeze) } else { only(room) }
  counted = List.filled_by(@allowed.size, space => @places_counted(cause, space))
  proof sum_same(
    range_list(0, @allowed.size),
    space => if has(behind, space) { counted[space] } else { 0 },
    space => if has(behind, space) { counted_toward(@network, @allowed, cause, space) } else { 0 },
  )
  Bottleneck { cause, rooms: [room], behind, kept_out: groups.count_inside(behind, counted) }
}

// A room that's emptied by a walk, a dead end or having no way out counts only toward that.
fn Crowd.places_counted(self, cause: Cause, space: Int) -> Int {
  proved require 0 <= space < @allowed.size
  claim result == counted_toward(@network, @allowed, cause, space)

  if cause is :squeeze(_) and not @routes[space].are_short_enough(@network) { return 0 }
  @network.places[space].load - @allowed[space]
}

// Two kinds of room are behind a squeeze: those that fill it, and closed ones that have no way
// round it, and for which it leaves no place.
fn Crowd.rooms_behind(self, squeeze: Squeeze) -> Group {
  proved require is_full(@network, @allowed, squeeze.rooms)
  claim is_part(squeeze.rooms, result) and is_full(@network, @allowed, result)
  claim inside(result, @allowed) == inside(squeeze.rooms, @allowed)

  has_way_round = squeeze.places_with_a_way_round(@network)
  var behind = squeeze.rooms
  for room in 0..@allowed.size {
    if @is_crowded_out(room) and not has_way_round[room] and @full.has(behind | only(room)) {
      behind |= only(room)
    }
  }

  behind
}

// Whether a room holds nobody, though its area and its walks would allow someone.
fn Crowd.is_crowded_out(self, room: Int) -> Bool {
  @allowed[room] == 0
    and @network.places[room].load > 0
    and @routes[room].are_short_enough(@network)
}

spec fn is_full(network: Network, allowed: [Int], rooms: Group) -> Bool {
  is_group(network, rooms) and not can_escape(network, rooms, inside(rooms, allowed) + 1)
}

// The sets of rooms that can't take one more person. Those that fill their own ways out come first,
// since they take in everyone who shares those ways, and then the smallest.
fn full_groups(network: Network, allowed: [Int]) -> List<Group> {
  proved require is_safe(network, allowed)
  claim every group: Group { result.has(group) == is_full(network, allowed, group) }

  most = exits.most_in_each(network)
  var full = List<Group>()
  for group in 0..network.group_count() {
    invariant every done: Group {
      full.has(done) == (done < group and is_full(network, allowed, done))
    }

    if groups.count_inside(group, allowed) == most[group] { full.push(group) }
  }

  full.sorted_by(group => (most[group] < exits.most_in(network, group, group), group.count_ones()))
}

// The first group whose ways out hold these rooms to this many people.
fn tightest_group(network: Network, rooms: Group, people: Int) -> Group {
  proved require can_escape(network, rooms, people) and not can_escape(network, rooms, people + 1)
  claim is_group(network, result) and is_part(rooms, result)
  claim not can_leave(network, rooms, result, people + 1)

  for group in 0..network.group_count() {
    if is_part(rooms, group) and exits.most_in(network, rooms, group) == people { return group }
  }

  panic("one more person could have escaped")
}

fn Squeeze.of(network: Network, rooms: Group, group: Group) -> Squeeze {
  proved require is_group(network, group) and is_part(rooms, group)
  claim result.rooms == rooms and result.group == group
  claim can_leave(network, rooms, group, result.people) and causes.is_squeeze(network, result)

  (found, people) = (Exits.of(network, group), exits.most_in(network, rooms, group))
  proof causes.nobody_is_a_small_crowd(network, rooms, group)
  scenario: Scenario = match found.worst_loss {
    _ if people == found.all_open => :all_open
    some(door) if people == found.after_worst_loss and people > 0 => :without(door)
    else => :rationed
  }

  Squeeze { rooms, group, people, scenario, ways: ways_from(network, group, scenario) }
}

// Whether each place reaches the outside by none of the squeeze's ways, and without its lost door.
fn Squeeze.places_with_a_way_round(self, network: Network) -> List<Bool> {
  var is_clear = List.filled_by(network.outside() + 1, place => place == network.outside())
  for _ in network.places {
    for door, link in network.links {
      if @ways.has(:door(door)) or @scenario == :without(door) { continue }
      for place in [link.from, link.to] {
        next = link.beyond(place) else continue
        if is_clear[next] and not @ways.has(:space(next)) { is_clear[place] = true }
      }
    }
  }

  is_clear
}

fn ways_from(network: Network, group: Group, scenario: Scenario) -> List<Way> {
  claim causes.are_the_ways(network, group, scenario, result)

  arrivals = exits.arrivals_from(network, group, scenario)
  var ways = List<Way>()
  for door, link in network.links {
    invariant every way: Way {
      ways.has(way) == any done in 0..door { causes.way_by(network, group, scenario, done) == way }
    }

    place = exits.far_side(link, group) else continue
    if link.capacity == 0 or scenario == :without(door) { continue }
    is_pinched = network.lets_through(place, arrivals[place]) < arrivals[place]
    way: Way = if is_pinched { :space(place) } else { :door(door) }
    if not ways.has(way) { ways.push(way) }
  }

  ways
}

pub fn Way.capacity(self, network: Network) -> Int {
  match self {
    :door(door) => network.links[door].capacity
    :space(space) => network.places[space].throughput
  }
}
