import ./code { Code }
import ./floor { Door, Floor }
import ./helpers {
  GeneratedFloor, floor_of, hall_of, largest_floor, limit_of, routes_of, school, sports_hall, spot,
  with_spots,
}
import ./routes { Routes }

fn walks_of(floor: Floor) -> List<Int> { routes_of(floor).map(found => found.walk else -1) }

test "classrooms are measured along the corridor, to its nearer end" {
  expect walks_of(school())[1..] == [171, 310, 171, 171, 310, 171]
  expect limit_of(school(), Code {}) == 168
}

test "a leg to or from a door with no spot is the diagonal" {
  (space, walk, limit) = each((2, 318, 168), (0, 520, 140))
  var floor = school()
  floor.place_door(3, space, none)
  expect walks_of(floor)[2] == walk and limit_of(floor, Code {}) == limit
}

test "each tile takes its own nearest exit" {
  expect walks_of(sports_hall()) == [137] and limit_of(sports_hall(), Code {}) == 1760
}

test "a dead end is measured from the farthest corner" {
  limits = [spot(:top, 1.04), spot(:top, 1.03)].map(
    exit => limit_of(hall_of(:tables, 16, 10, 900, [exit]), Code {})
  )
  expect limits == [60, 0]
}

// The spaces don't fit together, so the cupboard is a short cut along the corridor.
test "the shortest walk may take more doors than there are spaces" {
  var floor = floor_of([(:tables, 4, 3), (:corridor, 200, 2), (:storage, 1, 1)], [])
  floor.place_door(floor.add_door(1, :space(0), 900), 1, spot(:top, 0))
  for along in [spot(:top, 1), spot(:top, 199)] {
    floor.place_door(floor.add_door(1, :space(2), 900), 1, along)
  }

  floor.place_door(floor.add_door(1, :outside, 900), 1, spot(:top, 200))
  expect walks_of(floor)[0] == 50 + 10 + 15 + 10
}

// What follows is a slow model, from the floor itself and in meters.

const far = 1.0e9

fn is_usable(door: Door) -> Bool {
  not door.is_locked and door.to != :unexplored and door.width >= 750
}

fn sides(floor: Floor, space: Int) -> (F64, F64) {
  (F64(floor.spaces[space].length.units) / 100.0, F64(floor.spaces[space].width.units) / 100.0)
}

fn position(floor: Floor, door: Door, space: Int) -> (F64, F64)? {
  found = try door.spot_in(space)
  ((length, width), along) = (sides(floor, space), F64(found.along.units) / 100.0)
  match found.wall {
    :top => (along, 0.0)
    :bottom => (along, width)
    :left => (0.0, along)
    :right => (length, along)
  }
}

fn straight(floor: Floor, space: Int, from: (F64, F64)?, to: (F64, F64)?) -> F64 {
  (across, down) = if from is some(start) and to is some(end) {
    (start.0 - end.0, start.1 - end.1)
  } else {
    sides(floor, space)
  }

  (across * across + down * down).sqrt()
}

// The small amount makes up for the floats' own error.
fn measured(meters: F64, is_rounded: Bool) -> F64 {
  if is_rounded { (meters * 10.0 - 1.0e-10).ceil() / 10.0 } else { meters }
}

// How far it is from each door to the outside, or to one of these spaces.
fn from_each_door(floor: Floor, goals: [Int], is_rounded: Bool) -> List<F64> {
  var left = floor.doors.map(door => {
    is_last = door.to == :outside or goals.any(goal => door.touches(goal))
    if is_usable(door) and is_last { 0.0 } else { far }
  })

  loop {
    before = copy left
    for index, door in floor.doors {
      for next, other in floor.doors {
        for space in 0..floor.spaces.size {
          if not (is_usable(door) and door.touches(space) and other.touches(space)) { continue }
          leg = straight(floor, space, position(floor, door, space), position(floor, other, space))
          left[index] = min(left[index], measured(leg, is_rounded) + left[next])
        }
      }
    }

    if left == before { return left }
  }
}

// The shortest walk that one door gives to all of these points.
fn from_points(
  floor: Floor,
  space: Int,
  points: [(F64, F64)],
  left: [F64],
  is_rounded: Bool,
) -> F64 {
  var shortest = far
  for index, door in floor.doors {
    if not door.touches(space) { continue }
    var first = 0.0
    for point in points {
      first = max(first, straight(floor, space, point, position(floor, door, space)))
    }

    shortest = min(shortest, measured(first, is_rounded) + left[index])
  }

  shortest
}

fn modeled_walks(floor: Floor, goals: [Int]) -> List<Int?> {
  left = from_each_door(floor, goals, true)
  List.filled_by(floor.spaces.size, space => {
    (length, width) = sides(floor, space)
    var longest = 0.0
    for tile in 0..if goals.has(space) { 0 } else { 400 } {
      corners = [(0, 0), (0, 1), (1, 0), (1, 1)].map(
        ((across, down)) => (
          length * F64(tile % 20 + across) / 20.0,
          width * F64(tile / 20 + down) / 20.0,
        )
      )
      longest = max(longest, from_points(floor, space, corners, left, true))
    }

    if longest < far { (longest * 10.0).round().to_int() } else { none }
  })
}

fn with_two_routes(found: [Routes]) -> List<Int> {
  List.filled_by(found.size, space => space).filter(space => found[space].count >= 2)
}

fn expect_the_models_walks(floor: Floor) {
  found = routes_of(floor)
  expect found.map(one => one.walk) == modeled_walks(floor, [])
  expect found.map(one => one.dead_end) == modeled_walks(floor, with_two_routes(found))
}

test "walks and dead ends are those of a slow model" (generated: GeneratedFloor, seed: u16) {
  set_time_limit(120s)
  expect_the_models_walks(with_spots(generated.floor(), seed, 2 + seed % 3))
}

test "so are those of the largest floors" {
  seed = each(0..6)
  expect_the_models_walks(with_spots(largest_floor(seed, 14 + seed * 12 / 5), seed, 3 + seed % 2))
}

test "no walk is shorter than a real one, wherever the unplaced doors are" (
  generated: GeneratedFloor,
  seed: u16,
  across: u8,
  down: u8,
) {
  set_time_limit(120s)
  recorded = with_spots(generated.floor(), seed, seed % 5)
  (real, found) = (with_spots(copy recorded, Int(seed) + 1, 4), routes_of(recorded))
  choices = with_two_routes(found)
  (to_exits, to_choices) = (from_each_door(real, [], false), from_each_door(real, choices, false))
  for space, one in found {
    (walk, dead_end) = (one.walk else continue, one.dead_end else panic("it has a way out"))
    (length, width) = sides(real, space)
    point = (length * F64(across) / 255.0, width * F64(down) / 255.0)
    expect from_points(real, space, [point], to_exits, false) <= F64(walk) / 10.0 + 1.0e-9
    expect choices.has(space)
      or from_points(real, space, [point], to_choices, false) <= F64(dead_end) / 10.0 + 1.0e-9
  }
}

// This is how a walk was measured before doors had spots: each space on it adds its diagonal.
fn corner_to_corner(floor: Floor, space: Int, goals: [Int], crossed: List<Int>) -> Int? {
  if goals.has(space) { return 0 }
  if crossed.has(space) { return none }
  rests = floor.doors
    .filter(door => is_usable(door) and door.touches(space))
    .filter_map(door => match door.to {
      :space(other) => corner_to_corner(floor, door.from + other - space, goals, crossed + [space])
      else => some(0)
    })

  diagonal = measured(straight(floor, space, none, none), true)
  try (diagonal * 10.0).round().to_int() + try rests.min()
}

test "a floor with no spots is crossed from corner to corner, as it always was" (
  generated: GeneratedFloor,
) {
  floor = generated.floor()
  found = routes_of(floor)
  for space, one in found {
    expect one.walk == corner_to_corner(floor, space, [], [])
    expect one.dead_end == corner_to_corner(floor, space, with_two_routes(found), [])
  }
}
