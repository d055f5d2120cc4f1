import ./code { Code }
import ./helpers { GeneratedFloor, floor_of, routes_from }
import ./samples { Sample }

fn notices_of(floor: Floor) -> List<Notice> { of_floor(floor, Findings.of(floor, Code {})) }

fn in_brief(floor: Floor) -> List<Text> {
  notices_of(floor).map(notice => {
    letters = notice.ways_out.map(door => door.name()).join("")
    "{floor.spaces[notice.room].name}: {notice.allowed} [{letters}]"
  })
}

test "each room has its share and its ways out, and a corridor has no notice" {
  expect in_brief(Sample.village_hall.floor())
    == ["Main hall: 315 [ACD]", "Meeting room: 23 [E]", "Kitchen: 2 [F]"]
  expect in_brief(Sample.cellar.floor()) == ["Dance floor: 42 [AC]", "Bar: 18 [CD]"]
  expect in_brief(Sample.chapel.floor()) == ["Large studio: 160 [AB]", "Small studio: 80 [DE]"]
}

test "the doors are in letter order, even when a letter has been used again" {
  var floor = floor_of([(:standing, 5, 4)], List.filled(3, (0, :outside, 900)))
  floor.remove_door(0)
  floor.add_door(0, :outside, 900)
  expect floor.doors[2].name() == "A" and in_brief(floor) == ["Space 0: 40 [ABC]"]
}

test "so are those further on, which leave out a loop that comes back to the same corridor" {
  var floor = floor_of(
    [(:standing, 5, 4), (:corridor, 3, 2), (:corridor, 3, 2)],
    [
      (1, :outside, 900), (0, :space(1), 900), (1, :outside, 900), (1, :space(2), 900),
      (2, :space(1), 900),
    ],
  )
  floor.remove_door(0)
  floor.add_door(1, :outside, 900)
  expect notices_of(floor)[0].further_on.map(door => door.name()) == ["A", "C"]
}

test "two doors into a room that has no other are no way out" {
  floor = floor_of(
    [(:standing, 5, 4), (:workplace, 3, 2)],
    [(0, :space(1), 900), (1, :space(0), 900), (0, :outside, 900)],
  )
  expect in_brief(floor) == ["Space 0: 40 [C]", "Space 1: 1 [AB]"]
}

test "a way out may pass through every other space" {
  var floor =
    floor_of([(:workplace, 3, 2)] + List.filled(11, (:corridor, 0.8, 0.8)), [(11, :outside, 900)])
  for space in 0..11 { floor.add_door(space, :space(space + 1), 900) }
  expect in_brief(floor) == ["Space 0: 1 [B]"]
}

test "the notices are those of a slow model, and nobody is told to stay with no way out" (
  generated: GeneratedFloor,
) {
  floor = generated.floor()
  findings = Findings.of(floor, Code {})
  var expected = List<Notice>()
  for room, space in floor.spaces {
    each_needs = Code {}.area_each(space.use) else continue
    if space.length.units * space.width.units < each_needs.units * 100 { continue }
    allowed = findings.allowed[room]
    routes = routes_from(floor, room, [room]).filter(_ => allowed > 0)
    ways_out = floor.doors.filter(door => routes.any(route => route[0] == door))
    further_on = floor.doors.filter(door => routes.any(route => route[1..].has(door)))
    expected.push(Notice { room, allowed, ways_out, further_on })
  }

  notices = of_floor(floor, findings)
  expect notices == expected and notices.sum(notice => notice.allowed) == findings.limit
  expect notices.all(notice => notice.ways_out.is_empty() == (notice.allowed == 0))
}

test "locking every door that's on no notice leaves the limit as it was" (
  generated: GeneratedFloor,
) {
  var floor = generated.floor()
  notices = notices_of(floor)
  for index, door in copy floor.doors {
    if not notices.any(notice => notice.names(door)) {
      floor.set_door(index, Door { ..door, is_locked: true })
    }
  }

  expect Findings.of(floor, Code {}).limit == notices.sum(notice => notice.allowed)
}
