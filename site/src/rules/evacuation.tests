import ./code { Code }
import ./floor { Door }
import ./headcount { largest_crowd }
import ./helpers { GeneratedFloor, floor_of, hall_and_passage }
import ./routes

test "people take the doors that are left, and the rest are stranded" {
  floor = floor_of(
    [(:standing, 20, 12), (:corridor, 10, 1)],
    [(0, :outside, 900), (1, :space(0), 1500), (1, :outside, 1500)],
  )

  network = Network.of(floor, Code {})
  expect Evacuation.of(network, [480, 0], none)
    == Evacuation { escaped: 380, through: [180, -200, 200], stranded: [100, 0] }
  expect Evacuation.of(network, [480, 0], 2)
    == Evacuation { escaped: 180, through: [180, 0, 0], stranded: [300, 0] }
}

test "a room lets through as many as its width carries, and its own people as well" {
  network = Network.of(hall_and_passage(:standing, 0.9), Code {})
  expect Evacuation.of(network, [480, 10], none).stranded == [300, 0]
}

test "a crowd spreads over two like doors" {
  floor = floor_of([(:standing, 20, 12)], [(0, :outside, 800), (0, :outside, 800)])
  expect Evacuation.of(Network.of(floor, Code {}), [120], none).through == [60, 60]
}

test "a routing that breaks any limit is refused" {
  // A hall has doors of 180 to the outside and of 300 to a corridor of 200, which has an exit.
  floor = floor_of(
    [(:standing, 20, 12), (:corridor, 10, 1)],
    [(0, :outside, 900), (1, :space(0), 1500), (1, :outside, 1500)],
  )

  network = Network.of(floor, Code {})
  full = Evacuation { escaped: 380, through: [180, -200, 200], stranded: [100, 0] }
  expect full.is_possible(network, [480, 0], none) and not full.is_possible(network, [480, 0], 0)
  for broken in [
    Evacuation { escaped: 381, through: [181, -200, 200], stranded: [99, 0] },
    Evacuation { escaped: 381, through: [180, -201, 201], stranded: [99, 0] },
    Evacuation { ..full, through: [180, -200, 199] },
    Evacuation { ..full, escaped: 480 },
  ] {
    expect not broken.is_possible(network, [480, 0], none)
  }
}

fn most_stranded(network: Network, people: [Int]) -> Int {
  var most = Evacuation.of(network, people, none).stranded.sum()
  for door in 0..network.links.size {
    most = max(most, Evacuation.of(network, people, door).stranded.sum())
  }

  most
}

test "at the limit all get out, and a lost door strands at most the allowance" (
  generated: GeneratedFloor,
) {
  code = Code { door_width_each: each(5, 12, 30), corridor_width_each: 20 }
  network = Network.of(generated.floor(), code)
  people = largest_crowd(network)
  expect Evacuation.of(network, people, none).escaped == people.sum()
  expect most_stranded(network, people) <= 60
}

test "the rooms that hold more than the allowance can be emptied, whichever door is lost" (
  generated: GeneratedFloor,
) {
  code = Code { door_width_each: each(12, 20, 30), single_exit_allowance: each(30, 60) }
  network = Network.of(generated.floor(), code)
  crowded = largest_crowd(network).map(count => if count > network.allowance { count } else { 0 })
  expect most_stranded(network, crowded) == 0
}

// This would panic if the flow calculation's answer ever failed its check.
test "under any code, a full house can be drilled, and loses no fewer than the limit's crowd" (
  generated: GeneratedFloor,
  code: Code,
) {
  network = Network.of(generated.floor(), Code {
    ..code,
    narrowest_door: 750,
    longest_walk: 500,
    longest_dead_end: 500,
  })

  at_the_limit = most_stranded(network, largest_crowd(network))
  expect at_the_limit <= code.single_exit_allowance
  expect most_stranded(network, network.places.map(place => Int(place.load))) >= at_the_limit
}

test "with no allowance nobody is stranded, but one more person would be" (
  generated: GeneratedFloor,
) {
  code = Code {
    single_exit_allowance: 0,
    longest_walk: 500,
    longest_dead_end: 500,
    door_width_each: 13,
  }

  network = Network.of(generated.floor(), code)
  people = largest_crowd(network)
  expect most_stranded(network, people) == 0
  for space, place in network.places {
    if people[space] == place.load { continue }
    var more = copy people
    more[space] += 1
    expect most_stranded(network, more) == 1
  }
}

test "a space's independent routes are as many as can be walked with no door used twice" (
  generated: GeneratedFloor,
) {
  // Under this code, each door carries six people.
  var floor = generated.floor()
  for index, door in generated.floor().doors { floor.set_door(index, Door { ..door, width: 300 }) }
  network =
    Network.of(floor, Code { narrowest_door: 300, door_width_each: 50, corridor_width_each: 1 })
  for space, found in routes.of_each_space(network) {
    people = List.filled_by(network.places.size, other => if other == space { 100 } else { 0 })
    expect Evacuation.of(network, people, none).escaped == 6 * found.count
  }
}
