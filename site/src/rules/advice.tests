import ./helpers { GeneratedFloor, floor_of, hall_of, limit_of, spot, with_spots }

test "a door is widened only as far as helps, and the widest door isn't worth widening" {
  floor = floor_of([(:standing, 20, 12)], [(0, :outside, 1420), (0, :outside, 900)])
  expect suggestions(floor, Code {}) == [
    Suggestion { change: :add_exit(0, 900, none), limit: 360 },
    Suggestion { change: :widen(1, 1450), limit: 284 },
  ]
}

test "unlocking beats building when they help equally" {
  var floor = floor_of([(:standing, 10, 8)], [(0, :outside, 900)])
  floor.add_door(0, :outside, 900, is_locked: true)
  expect suggestions(floor, Code {}) == [
    Suggestion { change: :unlock(1), limit: 160 },
    Suggestion { change: :add_exit(0, 900, none), limit: 160 },
  ]
}

test "no width makes up for having one exit" {
  floor = floor_of([(:standing, 10, 8)], [(0, :outside, 900), (0, :unexplored, 900)])
  expect suggestions(floor, Code {}).map(found => found.change) == [:add_exit(0, 900, none)]
}

test "a floor that's full needs no advice" {
  expect suggestions(floor_of([(:tables, 5, 4)], [(0, :outside, 900)]), Code {}) == []
}

test "each suggestion does what it says, and no door can do better than the first" (
  generated: GeneratedFloor,
) {
  (floor, code) = (generated.floor(), Code { door_width_each: 12 })
  found = suggestions(floor, code)
  for suggestion in found {
    expect limit_of(suggestion.change.made_to(copy floor), code) == suggestion.limit
  }

  best = found.first()?.limit else limit_of(floor, code)
  for index, door in floor.doors {
    for changed in [Door { ..door, is_locked: false }, Door { ..door, width: door.width + 900 }] {
      var other = copy floor
      other.set_door(index, changed)
      expect limit_of(other, code) <= best
    }
  }
}

test "under any code, a door is widened no more than it takes" (
  generated: GeneratedFloor,
  code: Code,
) {
  (floor, lenient) = (generated.floor(), Code { ..code, longest_walk: 500, longest_dead_end: 500 })
  for found in suggestions(floor, lenient) {
    :widen(door, width) = found.change else continue
    narrower = Change.widen(door, max((width - 1).round_down(50), floor.doors[door].width))
    expect limit_of(narrower.made_to(copy floor), lenient) < found.limit
  }
}

fn new_exit(floor: Floor) -> Spot? {
  :add_exit(_, _, found) = suggestions(floor, Code {})[0].change else panic("it's a new exit")
  found
}

test "only the best wall is listed, and of those that tie, the farthest from a placed door" {
  expect suggestions(hall_of(:tables, 16, 10, 900, [spot(:top, 1.03)]), Code {})
    == [Suggestion { change: :add_exit(0, 900, spot(:right, 5)), limit: 106 }]
  expect new_exit(hall_of(:tables, 16, 10.01, 900, [spot(:right, 1)])) == spot(:left, 5)

  // The bottom is a centimeter farther than the top.
  expect new_exit(hall_of(:tables, 6.01, 20, 900, [spot(:left, 9.99)])) == spot(:bottom, 3)
}

test "walls that still tie go top, right, bottom, left" {
  expect new_exit(hall_of(:tables, 6, 20, 900, [spot(:left, 10)])) == spot(:top, 3)
  expect new_exit(hall_of(:tables, 20, 6, 900, [spot(:top, 10)])) == spot(:right, 3)
}

test "a locked door counts as a placed one" {
  var floor = floor_of([(:standing, 12, 9)], [(0, :outside, 900)])
  floor.add_door(0, :unexplored, 900, is_locked: true, from_spot: spot(:right, 4))
  expect new_exit(floor) == spot(:left, 4.5)
}

// Every corner is within 45 m of the middle of a long wall, but not of an end wall.
test "a wall that raises the limit beats one that's farther away" {
  var floor = floor_of([(:storage, 80, 10)], [(0, :outside, 900)])
  floor.add_door(0, :unexplored, 900, from_spot: spot(:top, 0))
  expect new_exit(floor) == spot(:bottom, 40)
}

test "no exit in the middle of any wall does better than the first change" (
  generated: GeneratedFloor,
  seed: u16,
) {
  set_time_limit(120s)
  (floor, code) = (with_spots(generated.floor(), seed, 4), Code { longest_walk: 14 })
  best = suggestions(floor, code).first()?.limit else limit_of(floor, code)
  for index, space in floor.spaces {
    if not floor.doors.any(door => door.touches(index)) { continue }
    for wall in Wall.all {
      var other = copy floor
      along = Hundredths.units(space.wall_length(wall).units / 2)
      other.add_door(index, :outside, 900, from_spot: spot(wall, along))
      expect limit_of(other, code) <= best
    }
  }
}
