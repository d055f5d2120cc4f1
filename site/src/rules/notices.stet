// What's posted at each room's door: how many it may hold, its ways out, and the doors beyond them.
import ./code { Code }
import ./fidelity { is_usable }
import ./findings { Findings }
import ./floor { Door, Floor }
import ./network { Network }
import ./safety { is_safe }
import ./ways_out { can_avoid, is_on_a_route, is_way_out_of }

part notices_lemmas

// A room that may hold nobody lists no doors.
pub data Notice { room: Int, allowed: Int, ways_out: List<Door>, further_on: List<Door> }

// `findings` are those of this floor.
pub fn of_floor(floor: Floor, findings: Findings) -> List<Notice> {
  require findings.allowed.size == findings.network.places.size
  require findings.network.links.size == floor.doors.size
  claim result.map(notice => notice.room)
    == range_list(0, findings.allowed.size).filter(room => findings.network.places[room].load > 0)
  claim every room, place in findings.network.places {
    if place.load > 0 {
      any notice in result { notice.room == room }
    }
  }

  claim every notice in result { is_true_of(notice, floor, findings) }
  claim if is_safe(findings.network, findings.allowed) {
    result.sum(notice => notice.allowed) == findings.allowed.sum()
  }

  var notices = List<Notice>()
  for room, allowed in findings.allowed {
    // A corridor has room for nobody.
    if findings.network.places[room].load == 0 { continue }
    var notice = Notice { room, allowed, ways_out: [], further_on: [] }
    if allowed != 0 {
      notice.ways_out = doors_out(floor, findings.network, room)
      notice.further_on = doors_further_on(floor, findings.network, room, notice.ways_out)
    }

    notices.push(notice)
  }

  notices
}

// A new door may take the letter of one that was removed, so the floor's own order won't do.
fn doors_out(floor: Floor, network: Network, room: Int) -> List<Door> {
  proved require 0 <= room < network.places.size and network.links.size == floor.doors.size
  claim are_the_ways_out(floor, network, room, result)

  ways_out.of_room(network, room).map(door => floor.doors[door]).sorted_by(door => door.letter)
}

fn doors_further_on(floor: Floor, network: Network, room: Int, first: [Door]) -> List<Door> {
  proved require 0 <= room < network.places.size and network.links.size == floor.doors.size
  claim are_further_on(floor, network, room, first, result)

  is_taken = ways_out.doors_on_routes(network, room)
  var doors = List<Door>()
  for index, door in floor.doors {
    if is_taken[index] and not first.has(door) { doors.push(door) }
  }

  doors.sorted_by(door => door.letter)
}

// The page runs none of the rest, which says what makes a notice true, and what follows from that.

// The doors are just the room's ways out, in letter order.
spec fn are_the_ways_out(floor: Floor, network: Network, room: Int, doors: [Door]) -> Bool {
  (every door: Door {
    doors.has(door) == any index, link in network.links {
      floor.doors.get(index) == door and is_way_out_of(network, room, link)
    }
  }) and is_in_letter_order(doors)
}

// Those further on are just the other doors of the room's routes, in letter order.
spec fn are_further_on(
  floor: Floor,
  network: Network,
  room: Int,
  ways_out: [Door],
  doors: [Door],
) -> Bool {
  opaque
  (every door: Door {
    doors.has(door)
      == (not ways_out.has(door) and any index in 0..floor.doors.size {
        floor.doors[index] == door and is_on_a_route(network, room, index)
      })
  }) and is_in_letter_order(doors)
}

spec fn is_in_letter_order(doors: [Door]) -> Bool {
  every at in 1..doors.size { doors[at - 1].letter <= doors[at].letter }
}

spec fn is_true_of(notice: Notice, floor: Floor, findings: Findings) -> Bool {
  findings.allowed.get(notice.room) == notice.allowed
    and if notice.allowed == 0 {
      notice.ways_out.is_empty() and notice.further_on.is_empty()
    } else {
      are_the_ways_out(floor, findings.network, notice.room, notice.ways_out)
        and are_further_on(floor, findings.network, notice.room, notice.ways_out, notice.further_on)
    }
}

pub proof fn the_figures_add_up_to_the_limit(floor: Floor, code: Code) {
  claim if Findings.of(floor, code) returns findings {
    of_floor(floor, findings).sum(notice => notice.allowed) == findings.limit
  }
}

fn Notice.names(self, door: Door) -> Bool { @ways_out.has(door) or @further_on.has(door) }

spec fn Notice.names_every_route(self, floor: Floor, network: Network) -> Bool {
  opaque
  every index, door in floor.doors {
    if is_on_a_route(network, @room, index) { @names(door) }
  }
}

pub proof fn no_door_of_a_route_is_left_off(floor: Floor, code: Code) {
  claim if Findings.of(floor, code) returns findings {
    every room in 0..floor.spaces.size {
      if findings.allowed[room] > 0 {
        any notice in of_floor(floor, findings) {
          notice.room == room and notice.names_every_route(floor, Network.of(floor, code))
        }
      }
    }
  }

  prove every findings: Findings {
    every notice: Notice {
      if is_true_of(notice, floor, findings) and notice.allowed > 0 {
        notice.names_every_route(floor, findings.network)
      }
    }
  }
}

// `of_floor` claims that each of its notices is true of the floor.
pub proof fn every_door_further_on_is_usable(
  floor: Floor,
  code: Code,
  findings: Findings,
  notice: Notice,
  door: Door,
) {
  require findings.network == Network.of(floor, code) and is_true_of(notice, floor, findings)
  require notice.further_on.has(door)
  claim floor.doors.has(door) and is_usable(door, code)

  prove every index in 0..floor.doors.size {
    if is_on_a_route(findings.network, notice.room, index) { is_usable(floor.doors[index], code) }
  } by {
    fidelity.a_door_is_as_recorded(floor, code, index)
  }
}

// Whether this usable door of a space begins a route to the outside that never enters the room, and
// takes at most this many more doors. It's defined from the floor alone, so that a slip in the
// network shows up.
spec fn leads_outside(
  floor: Floor,
  code: Code,
  room: Int,
  space: Int,
  door: Door,
  more: Int,
) -> Bool {
  decreases more

  if not is_usable(door, code) or not (door.from == space or door.to == :space(space)) {
    return false
  }

  :space(far_side) = door.to else return true
  next = if door.from == space { far_side } else { door.from }
  next != room
    and more > 0
    and any onward in floor.doors { leads_outside(floor, code, room, next, onward, more - 1) }
}

pub proof fn every_door_on_a_notice_leads_outside(floor: Floor, code: Code) {
  claim if Findings.of(floor, code) returns findings {
    every notice in of_floor(floor, findings) { all_lead_outside(floor, code, notice) }
  }

  prove if Findings.of(floor, code) returns findings {
    every notice in of_floor(floor, findings) {
      notice.ways_out.is_empty()
        or are_the_ways_out(floor, Network.of(floor, code), notice.room, notice.ways_out)
    }
  }

  prove every notice: Notice {
    if 0 <= notice.room < floor.spaces.size
        and are_the_ways_out(floor, Network.of(floor, code), notice.room, notice.ways_out) {
      all_lead_outside(floor, code, notice)
    }
  } by {
    ways_out_lead_outside(floor, code, notice)
  }
}

spec fn all_lead_outside(floor: Floor, code: Code, notice: Notice) -> Bool {
  opaque
  every door in notice.ways_out {
    floor.doors.has(door)
      and is_usable(door, code)
      and leads_outside(floor, code, notice.room, notice.room, door, floor.spaces.size)
  }
}
