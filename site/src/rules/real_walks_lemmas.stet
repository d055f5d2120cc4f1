part of real_walks

spec fn is_in(point: Point, patch: Patch) -> Bool {
  patch.left <= point.x <= patch.right and patch.top <= point.y <= patch.bottom
}

spec fn stands_for(start: Patch?, from: Point?) -> Bool {
  start is some(patch) and from is some(point) and is_in(point, patch)
}

proof fn a_rooms_walk_is_real(
  recorded: Floor,
  real: Floor,
  code: Code,
  goals: [Bool],
  room: Int,
  point: Point,
  distance: Int,
) {
  require guarantees.is_placed_further(recorded, real) and is_fully_placed(real)
  require 0 <= room < real.spaces.size and is_in_space(point, real.spaces[room])
  require can_walk(Network.of(recorded, code), goals, room, distance)
  claim can_really_walk(real, code, goals, room, point, distance, real.doors.size)

  exact = Network.of(real, code)
  guarantees.placing_is_no_worse(recorded, real, code)
  guarantees.walks_remain(Network.of(recorded, code), exact, goals, goals, room, distance)
  outline = exact.places[room].outline
  tile = outline.tile(tile_at(point.x, outline.length), tile_at(point.y, outline.width))
  a_walk_is_real(real, code, goals, room, tile, point, distance, real.doors.size)
}

spec fn tile_at(position: Int, side: Int) -> Int {
  require side > 0 and 0 <= position <= side * 20
  claim 0 <= result < 20 and result * side <= position <= result * side + side

  min(position / side, 19)
}

proof fn a_walk_is_real(
  floor: Floor,
  code: Code,
  goals: [Bool],
  space: Int,
  start: Patch?,
  from: Point?,
  distance: Int,
  doors: Int,
) {
  spec network = Network.of(floor, code)

  require is_fully_placed(floor) and (space == floor.spaces.size or stands_for(start, from))
  decreases doors

  claim if can_walk_from(network, goals, space, start, distance, doors) {
    can_really_walk(floor, code, goals, space, from, distance, doors)
  }

  if distance < 0 or doors <= 0 or not 0 <= space < floor.spaces.size { return }
  prove every index in 0..floor.doors.size {
    if can_walk_by(network, goals, space, start, index, distance, doors) {
      can_really_walk(floor, code, goals, space, from, distance, doors)
    }
  } by {
    (door, link) = (floor.doors[index], network.links[index])
    beyond = other_side(floor, door, space)
    leg = network.places[space].leg(start, link.spot_in(space))
    a_link_is_its_door(floor, code, index, space)
    a_walk_is_real(
      floor,
      code,
      goals,
      beyond,
      link.spot_in(beyond),
      door_in(floor, door, beyond),
      distance - leg,
      doors - 1,
    )
    if start is some(one)
        and link.spot_in(space) is some(other)
        and from is some(here)
        and door_in(floor, door, space) is some(there) {
      a_leg_is_long_enough(one, other, here, there)
    }
  }
}

proof fn a_link_is_its_door(floor: Floor, code: Code, index: Int, space: Int) {
  require is_fully_placed(floor)
    and 0 <= index < floor.doors.size
    and 0 <= space < floor.spaces.size

  spec door = floor.doors[index]
  spec link = Network.of(floor, code).links[index]
  spec beyond = other_side(floor, door, space)

  require link.beyond(space) is not none

  claim is_usable(door, code) and link.beyond(space) == beyond
  claim stands_for(link.spot_in(space), door_in(floor, door, space))
  claim beyond == floor.spaces.size
    or stands_for(link.spot_in(beyond), door_in(floor, door, beyond))
}

proof fn a_leg_is_long_enough(one: Patch, other: Patch, from: Point, to: Point) {
  require is_in(from, one) and is_in(to, other)
  claim is_within_reach(from, to, patches.apart(one, other))

  // Neither across nor down are the points farther apart than the patches' farthest edges.
  patches.squares_grow(from.x - to.x, max(one.right - other.left, other.right - one.left))
  patches.squares_grow(from.y - to.y, max(one.bottom - other.top, other.bottom - one.top))
}
