fn three_in_a_row() -> Floor {
  var floor = Floor()
  for name in ["West", "Middle", "East"] {
    floor.add_space(Space { name, use: :tables, length: 5, width: 4 })
  }

  floor.add_door(0, :space(1), 900)
  floor.add_door(1, :outside, 900)
  floor.add_door(1, :space(2), 900)
  floor.add_door(2, :outside, 900)
  floor
}

test "removing a space leaves its neighbors' doors unexplored" {
  var floor = three_in_a_row()
  floor.remove_space(1)
  expect floor.spaces.map(space => space.name) == ["West", "East"]
  expect floor.doors.map(door => (door.name(), door.from, door.to))
    == [("A", 0, :unexplored), ("C", 1, :unexplored), ("D", 1, :outside)]
}

test "the doors between other spaces still join them" {
  var floor = three_in_a_row()
  floor.remove_space(0)
  expect floor.doors[2] == Door { letter: 2, from: 0, to: :space(1), width: 900 }
}

test "doors keep their letters, and a new one takes the first that's free" {
  var floor = three_in_a_row()
  floor.remove_door(1)
  floor.add_door(0, :outside, 900)
  expect floor.doors.map(door => door.name()) == ["A", "C", "D", "B"]
}

test "a floor reads back from JSON, unless a door leads nowhere or has another's letter" {
  text = json.encode(three_in_a_row())
  expect json.try_decode<Floor>(text) == three_in_a_row()
  expect json.try_decode<Floor>(text.replace(`"space":2`, `"space":3`)) is none
  expect json.try_decode<Floor>(text.replace(`"letter":2`, `"letter":0`)) is none
}

// Door A is at right 1 in West and left 2 in Middle, and door C at top 5 in Middle and bottom 3 in
// East.
fn three_with_placed_doors() -> Floor {
  var floor = three_in_a_row()
  floor.place_door(0, 0, Spot { wall: :right, along: 1 })
  floor.place_door(0, 1, Spot { wall: :left, along: 2 })
  floor.place_door(2, 1, Spot { wall: :top, along: 5 })
  floor.place_door(2, 2, Spot { wall: :bottom, along: 3 })
  floor
}

fn spots_of(floor: Floor) -> List<Text> {
  var found = List<Text>()
  for door in floor.doors {
    for index, space in floor.spaces {
      spot = door.spot_in(index) else continue
      found.push("{door.name()} {space.name} {spot.wall.name} {spot.along}")
    }
  }

  found
}

test "removing a space forgets the spots in it, and keeps those on the other side" {
  (removed, left) = each(
    (0, "A Middle left 2.00, C Middle top 5.00, C East bottom 3.00"),
    (1, "A West right 1.00, C East bottom 3.00"),
    (2, "A West right 1.00, A Middle left 2.00, C Middle top 5.00"),
  )
  var floor = three_with_placed_doors()
  floor.remove_space(removed)
  expect spots_of(floor).join(", ") == left
}

test "a resize forgets just the spots that are beyond their walls" {
  var floor = three_with_placed_doors()
  floor.set_space(1, Space { ..floor.spaces[1], width: 2 })
  expect floor.doors == three_with_placed_doors().doors
  floor.set_space(1, Space { ..floor.spaces[1], length: 4.99 })
  expect spots_of(floor) == ["A West right 1.00", "A Middle left 2.00", "C East bottom 3.00"]
  floor.set_space(1, Space { ..floor.spaces[1], length: 5, width: 1.99 })
  expect spots_of(floor) == ["A West right 1.00", "C East bottom 3.00"]
}

test "spots read back from JSON, unless one is beyond its wall or in no space" {
  text = json.encode(three_with_placed_doors())
  expect json.try_decode<Floor>(text) == three_with_placed_doors()
  expect json.try_decode<Floor>(text.replace(`"along":5.00`, `"along":5.01`)) is none
  expect json.try_decode<Floor>(text.replace(`{"space":2}`, `"outside"`)) is none
}
