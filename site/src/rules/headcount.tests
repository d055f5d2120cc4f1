import ./code { Use }
import ./floor { Side }
import ./hard_floors
import ./helpers { GeneratedFloor, floor_of, largest_floor, limit_of }

fn crowd_of(floor: Floor) -> List<Int> { largest_crowd(Network.of(floor, Code {})) }

test "a hall's limit is what its doors carry once the widest is lost" {
  floor =
    floor_of([(:standing, 20, 12)], [(0, :outside, 1500), (0, :outside, 900), (0, :outside, 800)])
  expect crowd_of(floor) == [180 + 160]
}

test "with doors to spare, the floor area is the limit" {
  expect crowd_of(floor_of([(:tables, 20, 12)], [(0, :outside, 900), (0, :outside, 900)])) == [160]
}

test "rooms that share a corridor share its capacity, in whole people" {
  floor = floor_of(
    [(:standing, 10, 10), (:standing, 10, 10), (:corridor, 10, 1.1)],
    [
      (0, :space(2), 1200), (0, :space(2), 1200), (1, :space(2), 1200), (1, :space(2), 1200),
      (2, :outside, 1800), (2, :outside, 1800),
    ],
  )

  expect crowd_of(floor) == [110, 110, 0]
  expect largest_crowd(Network.of(floor, Code { corridor_width_each: 7 })) == [79, 78, 0]
}

// The first four spaces hold most if they share unevenly, and no door joins them to the rest.
test "an uneven split in one wing doesn't upset the shares in another" {
  floor = floor_of(
    [
      (:standing, 14, 9), (:workplace, 8, 11), (:standing, 9, 9), (:standing, 14, 5),
      (:standing, 10, 10), (:standing, 10, 10), (:corridor, 10, 1.1),
    ],
    [
      (0, :space(1), 1800), (0, :space(2), 800), (2, :space(3), 850), (0, :outside, 1800),
      (3, :outside, 1500), (4, :space(6), 1200), (4, :space(6), 1200), (5, :space(6), 1200),
      (5, :space(6), 1200), (6, :outside, 1800), (6, :outside, 1800),
    ],
  )

  expect crowd_of(floor)[4..] == [110, 110, 0]
}

test "a room stays closed if one person in it would cost a place in each of two halls" {
  floor = floor_of(
    [
      (:standing, 16, 12), (:corridor, 4, 3), (:standing, 10, 8), (:corridor, 4, 3),
      (:standing, 16, 12),
    ],
    [
      (0, :outside, 1800), (0, :space(1), 1800), (1, :outside, 900), (1, :space(2), 900),
      (4, :outside, 1800), (4, :space(3), 1800), (3, :outside, 900), (3, :space(2), 900),
    ],
  )

  expect crowd_of(floor) == [360, 0, 0, 0, 360]
}

test "rooms behind one doorway share its allowance, however many doors lead to it" {
  floor = floor_of(
    [(:standing, 8, 5), (:standing, 8, 5), (:corridor, 4, 3)],
    [(0, :space(2), 900), (0, :space(2), 900), (1, :space(2), 900), (2, :outside, 3000)],
  )

  expect crowd_of(floor) == [30, 30, 0]
}

// Losing any one door still lets 540 out, but no one crowd of 540 survives every loss.
test "each room keeps its own spare exit" {
  floor = floor_of(
    [(:standing, 20, 12), (:standing, 20, 12)],
    [(0, :outside, 900), (0, :outside, 900), (1, :outside, 900), (1, :outside, 900)],
  )

  expect crowd_of(floor) == [180, 180]
}

test "a walk may be just as long as the code allows, and no longer" {
  floor = floor_of([(:standing, 16, 12)], [(0, :outside, 900)])
  expect limit_of(floor, Code { longest_dead_end: 20, longest_walk: 20 }) == 60
  expect limit_of(floor, Code { longest_dead_end: 19.9, longest_walk: 20 }) == 0
  expect limit_of(floor, Code { longest_dead_end: 20, longest_walk: 19.9 }) == 0
}

test "a floor with no spaces, or no doors, holds nobody" {
  expect limit_of(Floor(), Code {}) == 0
  expect limit_of(floor_of([(:standing, 5, 5)], []), Code {}) == 0
}

test "a locked or unexplored door is as good as a wall" (generated: GeneratedFloor) {
  var walled = generated.floor()
  for index, door in reverse generated.floor().doors {
    if door.is_locked or door.to == :unexplored { walled.remove_door(index) }
  }

  expect crowd_of(walled) == crowd_of(generated.floor())
}

test "separate rooms each have their own allowance, but one room can't claim two" {
  narrow = Code { door_width_each: 10 }
  rooms: List<(Use, Side, Side)> = [(:standing, 10, 10), (:standing, 10, 10)]
  expect limit_of(floor_of(rooms, [(0, :outside, 900), (1, :outside, 900)]), narrow) == 60 + 60
  expect limit_of(floor_of(rooms, [(0, :outside, 900), (0, :outside, 900)]), narrow) == 90
}

// Each of the hall's exits carries 90. The back room is too long a dead end to hold anyone.
test "a hall can't borrow the allowance of the room behind it" {
  floor = floor_of(
    [(:standing, 10, 10), (:standing, 18, 5)],
    [(0, :outside, 900), (0, :outside, 900), (0, :space(1), 900)],
  )

  expect largest_crowd(Network.of(floor, Code { door_width_each: 10 })) == [90, 0]
}

// If every dead end had to share one allowance, some of these would take minutes to settle.
test "the largest floors are settled quickly, even with narrow doors" {
  for seed in 0..24 {
    code = Code { door_width_each: 23, single_exit_allowance: 49, longest_dead_end: 100 }
    expect limit_of(largest_floor(seed, 14 + seed / 2), code) > 0
  }
}

fn steps_for(floor: Floor, code: Code) -> Int {
  var steps_left: Size = most_steps
  _ = limit_within(floor, code, edit steps_left)
  most_steps - steps_left
}

test "the floors that once took longest are settled in a few steps" {
  floors = [hard_floors.half_people(), hard_floors.empty_corridors()]
  expect floors.map(((floor, code)) => limit_of(floor, code)) == [1249, 566]
  expect floors.map(((floor, code)) => steps_for(floor, code)) == [3, 1]
}

// The search is proved to stop, but one that always gave up would too.
test "the largest floors are settled in a few steps, under any code" (seed: u16, code: Code) {
  set_time_limit(120s)
  floor = largest_floor(seed, 14 + seed % 13)
  expect steps_for(floor, code) <= 10

  // Most codes keep most rooms empty, which leaves nothing to search.
  expect steps_for(floor, Code {
    ..code,
    narrowest_door: 750,
    longest_walk: 500,
    longest_dead_end: 500,
  }) <= 10
}
