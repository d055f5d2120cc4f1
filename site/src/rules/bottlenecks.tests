import ./code { Code }
import ./findings { Findings }
import ./floor { Door, Floor }
import ./helpers { GeneratedFloor, floor_of, routes_from }

fn bottlenecks_of(floor: Floor) -> List<Bottleneck> { Findings.of(floor, Code {}).bottlenecks }

test "the bottleneck is the doors that are left after the worst loss" {
  floor =
    floor_of([(:standing, 20, 12)], [(0, :outside, 900), (0, :outside, 1500), (0, :outside, 800)])
  squeeze = Squeeze {
    rooms: 1,
    group: 1,
    people: 340,
    scenario: :without(1),
    ways: [:door(0), :door(2)],
  }

  expect bottlenecks_of(floor)
    == [Bottleneck { cause: :squeeze(squeeze), rooms: [0], behind: 1, kept_out: 140 }]
}

test "rooms that share a narrow corridor have one bottleneck" {
  floor = floor_of(
    [(:standing, 10, 10), (:standing, 10, 10), (:corridor, 10, 1.1)],
    [
      (0, :space(2), 1200), (0, :space(2), 1200), (1, :space(2), 1200), (1, :space(2), 1200),
      (2, :outside, 1800), (2, :outside, 1800),
    ],
  )

  squeeze = Squeeze {
    rooms: 0b11,
    group: 0b11,
    people: 220,
    scenario: :all_open,
    ways: [:space(2)],
  }

  expect bottlenecks_of(floor)
    == [Bottleneck { cause: :squeeze(squeeze), rooms: [0, 1], behind: 0b11, kept_out: 180 }]
}

test "each room gets its own reason, and the one that keeps most people out comes first" {
  floor = floor_of(
    [(:standing, 10, 5), (:standing, 5, 5), (:standing, 20, 10), (:storage, 60, 10)],
    [(0, :outside, 900), (2, :outside, 900), (3, :outside, 900), (3, :outside, 900)],
  )

  single_exit = Squeeze { rooms: 1, group: 1, people: 60, scenario: :rationed, ways: [:door(0)] }
  expect bottlenecks_of(floor).map(found => (found.cause, found.kept_out))
    == [(:long_dead_end, 400), (:no_way_out, 50), (:squeeze(single_exit), 40), (:long_walk, 20)]
}

fn empty_in(findings: Findings, room: Int) -> Int {
  findings.full_house()[room] - findings.allowed[room]
}

test "the bottlenecks account for everyone who's kept out, and their ways add up" (
  generated: GeneratedFloor,
) {
  findings = Findings.of(generated.floor(), Code { door_width_each: each(5, 20) })
  listed = findings.bottlenecks.flat_map(found => copy found.rooms)
  expect findings.limit + listed.sum(room => empty_in(findings, room))
    == findings.full_house().sum()
  for found in findings.bottlenecks {
    :squeeze(squeeze) = found.cause else continue
    expect squeeze.people == groups.count_inside(squeeze.rooms, findings.allowed)
    if squeeze.scenario == :rationed { continue }
    expect squeeze.ways.sum(way => way.capacity(findings.network)) == squeeze.people
  }
}

// Whether a route from the room takes one of the squeeze's ways, or the door that's lost.
fn is_caught(squeeze: Squeeze, floor: Floor, room: Int, route: [Door]) -> Bool {
  (squeeze.scenario is :without(lost) and route.has(floor.doors[lost]))
    or squeeze.ways.any(way => match way {
      :door(door) => route.has(floor.doors[door])
      :space(space) => space != room and route.any(door => door.touches(space))
    })
}

// With no allowance, a room that has one door is closed, but may still be behind a wider cause.
test "a squeeze keeps out the empty places of each room that has no way round it" (
  generated: GeneratedFloor,
) {
  floor = generated.floor()
  findings =
    Findings.of(floor, each(Code {}, Code { single_exit_allowance: 0, corridor_width_each: 20 }))
  squeezed = findings.bottlenecks
    .filter(found => found.cause is :squeeze(_))
    .flat_map(found => copy found.rooms)
  for found in findings.bottlenecks {
    behind = match found.cause {
      :squeeze(squeeze) => squeezed.filter(
        room => routes_from(floor, room, [room])
          .all(route => is_caught(squeeze, floor, room, route))
      )
      else => copy found.rooms
    }

    expect found.kept_out == behind.sum(room => empty_in(findings, room))
    expect found.kept_out <= findings.bottlenecks[0].kept_out
  }
}
