// No walk that's reported is shorter than the real one. A real walk is defined here from the floor
// alone, with no tiles and no diagonals, so that a slip in those shows up. None of this runs.
import ./code { Code }
import ./fidelity { is_usable }
import ./floor { Door, Floor, Space }
import ./guarantees
import ./network { Network }
import ./patches { Patch }
import ./routes { Routes }
import ./safety { can_walk, can_walk_by, can_walk_from, ends_of_dead_ends, the_outside }
import ./spots { Spot }

part real_walks_lemmas

// It's in half millimeters, from a space's top left corner.
pub spec data Point { x: Int, y: Int }

spec fn middle_of(spot: Spot, space: Space) -> Point {
  (along, length, width) = (spot.along.units * 20, space.length.units * 20, space.width.units * 20)
  match spot.wall {
    :top => Point { x: along, y: 0 }
    :bottom => Point { x: along, y: width }
    :left => Point { x: 0, y: along }
    :right => Point { x: length, y: along }
  }
}

// Where a door is in a space, if it touches that space and has been placed there.
spec fn door_in(floor: Floor, door: Door, index: Int) -> Point? {
  space = try floor.spaces.get(index)
  if door.from == index { return middle_of(try door.from_spot, space) }
  if door.to == :space(index) { middle_of(try door.to_spot, space) } else { none }
}

// The outside is numbered after the last space.
spec fn other_side(floor: Floor, door: Door, space: Int) -> Int {
  if door.from != space { return door.from }
  if door.to is :space(other) { other } else { floor.spaces.size }
}

spec fn is_within_reach(from: Point, to: Point, decimeters: Int) -> Bool {
  (across, down, most) = (from.x - to.x, from.y - to.y, decimeters * 200)
  decimeters >= 0 and across * across + down * down <= most * most
}

// Whether someone at this very point can reach a goal, in straight legs that add up to no more than
// the distance.
spec fn can_really_walk(
  floor: Floor,
  code: Code,
  goals: [Bool],
  space: Int,
  from: Point?,
  distance: Int,
  doors: Int,
) -> Bool {
  decreases doors

  if distance < 0 { return false }
  if goals.get(space) == true { return true }
  if doors <= 0 { return false }
  here = from else return false
  any door in floor.doors {
    beyond = other_side(floor, door, space)
    is_usable(door, code) and door_in(floor, door, space) is some(there) and any leg: Int {
      is_within_reach(here, there, leg)
        and can_really_walk(
          floor,
          code,
          goals,
          beyond,
          door_in(floor, door, beyond),
          distance - leg,
          doors - 1,
        )
    }
  }
}

spec fn is_fully_placed(floor: Floor) -> Bool {
  every door in floor.doors {
    door.from_spot is not none and if door.to is :space(_) { door.to_spot is not none }
  }
}

spec fn is_in_space(point: Point, space: Space) -> Bool {
  0 <= point.x <= space.length.units * 20 and 0 <= point.y <= space.width.units * 20
}

// `real` is the floor with its unplaced doors wherever they really are. From any point in a room,
// there's then a real walk that's no longer than the one that's reported, and so for a dead end.
pub proof fn no_walk_is_shorter_than_the_real_one(
  recorded: Floor,
  real: Floor,
  code: Code,
  room: Int,
  found: Routes,
  point: Point,
) {
  spec network = Network.of(recorded, code)

  require guarantees.is_placed_further(recorded, real) and is_fully_placed(real)
  require 0 <= room < real.spaces.size and is_in_space(point, real.spaces[room])
  require found.are_those_of(network, room)

  claim if found.walk is some(walk) {
    can_really_walk(real, code, the_outside(network), room, point, walk, real.doors.size)
  }

  claim if found.dead_end is some(walk) {
    can_really_walk(real, code, ends_of_dead_ends(network), room, point, walk, real.doors.size)
  }

  if found.walk is some(walk) {
    a_rooms_walk_is_real(recorded, real, code, the_outside(network), room, point, walk)
  }

  if found.dead_end is some(walk) {
    a_rooms_walk_is_real(recorded, real, code, ends_of_dead_ends(network), room, point, walk)
  }
}
