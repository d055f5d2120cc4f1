import ./helpers { floor_of, routes_of }

test "two doors that lead on to one doorway are one route" {
  floor = floor_of(
    [(:standing, 8, 6), (:corridor, 4, 3)],
    [(0, :space(1), 900), (0, :space(1), 900), (1, :outside, 1800)],
  )

  expect routes_of(floor)[0] == Routes { count: 1, walk: 150, dead_end: 150 }
}

test "a dead end stops at the first place with two routes" {
  floor = floor_of(
    [(:standing, 16, 12), (:workplace, 4, 3), (:corridor, 8, 6)],
    [(0, :space(1), 900), (0, :outside, 900), (0, :space(2), 900), (2, :outside, 900)],
  )

  expect routes_of(floor) == [
    Routes { count: 2, walk: 200, dead_end: 0 },
    Routes { count: 1, walk: 250, dead_end: 50 },
    Routes { count: 2, walk: 100, dead_end: 0 },
  ]
}

test "the shortest walk may not be the one with the fewest doors" {
  floor = floor_of(
    [(:tables, 4, 3), (:standing, 40, 30), (:corridor, 4, 3), (:corridor, 4, 3)],
    [
      (0, :space(1), 900), (1, :outside, 900), (0, :space(2), 900), (3, :space(2), 900),
      (3, :outside, 900),
    ],
  )

  expect routes_of(floor)[0].walk == 150
}

test "locked, unexplored and narrow doors aren't routes" {
  var floor = floor_of([(:tables, 4, 3)], [(0, :unexplored, 900), (0, :outside, 700)])
  floor.add_door(0, :outside, 900, is_locked: true)
  expect routes_of(floor) == [Routes { count: 0, walk: none, dead_end: none }]
}
