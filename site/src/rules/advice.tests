import ./helpers { Sketch, floor_of }

test "a door is widened only as far as helps, and the widest door isn't worth widening" {
  floor = floor_of([(:standing, 20, 12)], [(0, :outside, 1420), (0, :outside, 900)])
  expect suggestions(floor, Code {}) == [
    Suggestion { change: :add_exit(0, 900), limit: 360 },
    Suggestion { change: :widen(1, 1450), limit: 284 },
  ]
}

test "unlocking beats building when they help equally" {
  var floor = floor_of([(:standing, 10, 8)], [(0, :outside, 900)])
  floor.add_door(0, :outside, 900, is_locked: true)
  expect suggestions(floor, Code {}) == [
    Suggestion { change: :unlock(1), limit: 160 },
    Suggestion { change: :add_exit(0, 900), limit: 160 },
  ]
}

test "no width makes up for having one exit" {
  floor = floor_of([(:standing, 10, 8)], [(0, :outside, 900), (0, :unexplored, 900)])
  expect suggestions(floor, Code {}).map(found => found.change) == [:add_exit(0, 900)]
}

test "a floor that's full needs no advice" {
  expect suggestions(floor_of([(:tables, 5, 4)], [(0, :outside, 900)]), Code {}) == []
}

test "each suggestion does what it says, and no door can do better than the first" (
  sketch: Sketch,
) {
  (floor, code) = (sketch.floor(), Code { door_width_each: 12 })
  found = suggestions(floor, code)
  for suggestion in found {
    expect headcount.limit(suggestion.change.made_to(copy floor), code) == suggestion.limit
  }

  best = found.first()?.limit else headcount.limit(floor, code)
  for index, door in floor.doors {
    for changed in [Door { ..door, is_locked: false }, Door { ..door, width: door.width + 900 }] {
      var other = copy floor
      other.set_door(index, changed)
      expect headcount.limit(other, code) <= best
    }
  }
}

test "under any code, a door is widened no more than it takes" (sketch: Sketch, code: Code) {
  (floor, lenient) = (sketch.floor(), Code { ..code, longest_walk: 500, longest_dead_end: 500 })
  for found in suggestions(floor, lenient) {
    :widen(door, width) = found.change else continue
    narrower = Change.widen(door, max((width - 1).round_down(50), floor.doors[door].width))
    expect headcount.limit(narrower.made_to(copy floor), lenient) < found.limit
  }
}
