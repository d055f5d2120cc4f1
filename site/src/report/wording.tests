import ../rules/code { DoorWidth }
import ../rules/floor { Beyond }
import ../rules/helpers { GeneratedFloor, floor_of, hall_of, school, spot }

fn told(floor: Floor, code: Code) -> List<Text> {
  findings = Findings.of(floor, code)
  findings.bottlenecks.map(
    found => "{headline(found, floor)}. {explanation(found, floor, code, findings)}"
  )
}

test "each reason for keeping a room empty gives its figures" {
  floor = floor_of(
    [(:standing, 5, 5), (:standing, 16, 12), (:storage, 48, 14)],
    [(1, :outside, 900), (2, :outside, 900), (2, :outside, 900)],
  )

  expect told(floor, Code {}) == [
    "The dead end at Space 1. It's 20.0 m to an exit or a choice of routes, and the code allows 18.0 m. Placing the doors may shorten this.",
    "No way out of Space 0. No route reaches the outside. Locked, unexplored and narrow doors don't count.",
    "The walk from Space 2. The nearest exit is 50.0 m away, and the code allows 45.0 m. Placing the doors may shorten this.",
  ]
}

test "placing the doors is suggested just when a usable one lacks a spot" {
  var hall = hall_of(:tables, 16, 10, 900, [spot(:top, 1.03)])
  hall.add_door(0, :outside, 900, is_locked: true)
  hall.add_door(0, :outside, 700)
  hall.add_door(0, :unexplored, 900)
  expect told(hall, Code {}) == [
    "The dead end at Hall. It's 18.1 m to an exit or a choice of routes, and the code allows 18.0 m.",
  ]

  var floor = school()
  floor.place_door(3, each(0, 2), none)
  expect told(floor, Code { longest_walk: 31 })[0].ends_with("Placing the doors may shorten this.")
}

test "two doors that are too narrow to cover for each other" {
  floor = floor_of([(:standing, 8, 8)], [(0, :outside, 900), (0, :outside, 900)])
  expect told(floor, Code { door_width_each: 20 }) == [
    "No spare exit. The ways out of Space 0 can't cover for each other, so the limit there is 60 people. That allows 60 for each doorway and for each room.",
  ]
}

test "a hall with a room behind it is told its own limit, and the one that they share" {
  doors: List<(Int, Beyond, DoorWidth)> = [
    (0, :outside, 900), (0, :outside, 900), (0, :space(1), 900),
  ]
  narrow = Code { door_width_each: 10 }
  expect told(floor_of([(:standing, 10, 10), (:standing, 18, 5)], doors), narrow)[1]
    == "Losing door A. Everyone in Space 0 then has to get out by door B (90 people)."
  expect told(floor_of([(:standing, 10, 10), (:tables, 10, 9)], doors), narrow) == [
    "No spare exit. The ways out of Space 0 and Space 1 can't cover for each other, so the limit there is 120 people. That allows 60 for each doorway and for each room.",
  ]
}

// The corridor carries 200. Space 1 has one door, and Space 2 is 46 m from corner to corner.
test "a closed room behind a full corridor counts toward it, unless a walk is what closed it" {
  floor = floor_of(
    [(:standing, 12, 9), (:seated, 9, 9), (:storage, 45, 9), (:corridor, 20, 1)],
    [
      (0, :space(3), 1200), (0, :space(3), 1200), (1, :space(3), 900), (2, :space(3), 900),
      (3, :outside, 1500), (3, :outside, 1500),
    ],
  )

  code = Code { single_exit_allowance: 0 }
  findings = Findings.of(floor, code)
  expect findings.bottlenecks.map(found => (headline(found, floor), found.kept_out)) == [
    ("The width of Space 3", 16 + 108),
    ("Only one way out, by door C", 108),
    ("The walk from Space 2", 13),
  ]
  expect explanation(findings.bottlenecks[0], floor, code, findings)
    .starts_with("Everyone in Space 0 and Space 1 has")
}

test "a corridor isn't called a doorway" {
  floor = floor_of(
    [(:standing, 8, 8), (:corridor, 4, 0.5)],
    [(0, :space(1), 900), (0, :space(1), 900), (1, :outside, 3000), (1, :outside, 3000)],
  )

  expect told(floor, Code { door_width_each: 16.3 }) == [
    "No spare exit. The ways out of Space 0 can't cover for each other, so the limit there is 60 people. That allows 60 for each doorway and for each room.",
  ]
}

test "a code with no allowance still names the one way out" {
  floor = floor_of([(:standing, 8, 8)], [(0, :outside, 900)])
  expect told(floor, Code { single_exit_allowance: 0 }) == [
    "Only one way out, by door A. Every route from Space 0 goes that way, and only 0 people may depend on one doorway.",
  ]
}

test "under any code, every bottleneck can be told, and a squeeze names a way out" (
  generated: GeneratedFloor,
  code: Code,
) {
  floor = generated.floor()
  for varied in [
    code,
    Code { ..code, narrowest_door: 750, longest_walk: 500, longest_dead_end: 500 },
  ] {
    expect told(floor, varied).all(text => not text.contains(" ."))
  }
}

expect [people(1), people(1200)] == ["1 person", "1,200 people"]
expect [decimals(20), decimals(1.1), decimals(1.05)] == ["20.0", "1.1", "1.05"]
expect listed(["A", "B", "C"]) == "A, B and C"

test "the summary of the code has each of its figures" {
  code = Code { corridor_width_each: 4, single_exit_allowance: 49 }
  expect code_summary(code)
    == "Each person needs 5.0 mm of door and 4.0 mm of corridor. A door counts from 750 mm, and 49 people may depend on one. Walks may be 45.0 m, and dead ends 18.0 m. Floor area per person: standing crowd 0.50 m², rows of chairs 0.75 m², tables 1.50 m², classroom 2.00 m², workplace 6.00 m² and storage 30.00 m²."
}
