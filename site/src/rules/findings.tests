import ./helpers { Sketch, floor_of }

fn bottlenecks_of(floor: Floor) -> List<Bottleneck> { Findings.of(floor, Code {}).bottlenecks }

test "the bottleneck is the doors that are left after the worst loss" {
  floor =
    floor_of([(:standing, 20, 12)], [(0, :outside, 900), (0, :outside, 1500), (0, :outside, 800)])
  squeeze = Squeeze {
    rooms: 1,
    group: 1,
    people: 340,
    trial: :without(1),
    ways: [:door(0), :door(2)],
  }

  expect bottlenecks_of(floor)
    == [Bottleneck { cause: :squeeze(squeeze), rooms: [0], kept_out: 140 }]
}

test "rooms that share a narrow corridor have one bottleneck" {
  floor = floor_of(
    [(:standing, 10, 10), (:standing, 10, 10), (:corridor, 10, 1.1)],
    [
      (0, :space(2), 1200), (0, :space(2), 1200), (1, :space(2), 1200), (1, :space(2), 1200),
      (2, :outside, 1800), (2, :outside, 1800),
    ],
  )

  squeeze = Squeeze { rooms: 0b11, group: 0b11, people: 220, trial: :all_open, ways: [:space(2)] }

  expect bottlenecks_of(floor)
    == [Bottleneck { cause: :squeeze(squeeze), rooms: [0, 1], kept_out: 180 }]
}

test "each room gets its own reason, and the one that keeps most people out comes first" {
  floor = floor_of(
    [(:standing, 10, 5), (:standing, 5, 5), (:standing, 20, 10), (:storage, 60, 10)],
    [(0, :outside, 900), (2, :outside, 900), (3, :outside, 900), (3, :outside, 900)],
  )

  single_exit = Squeeze { rooms: 1, group: 1, people: 60, trial: :rationed, ways: [:door(0)] }
  expect bottlenecks_of(floor).map(found => (found.cause, found.kept_out))
    == [(:long_dead_end, 400), (:no_way_out, 50), (:squeeze(single_exit), 40), (:long_walk, 20)]
}

test "the bottlenecks account for everyone who's kept out, and their ways add up" (sketch: Sketch) {
  findings = Findings.of(sketch.floor(), Code { door_width_each: each(5, 20) })
  expect findings.limit + findings.bottlenecks.sum(found => found.kept_out)
    == findings.full_house().sum()
  for found in findings.bottlenecks {
    :squeeze(squeeze) = found.cause else continue
    expect squeeze.people == groups.count_inside(squeeze.rooms, findings.allowed)
    if squeeze.trial == :rationed { continue }
    expect squeeze.ways.sum(way => way.capacity(findings.network)) == squeeze.people
  }
}
