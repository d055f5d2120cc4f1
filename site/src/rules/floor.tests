fn three_in_a_row() -> Floor {
  var floor = Floor()
  for name in ["West", "Middle", "East"] {
    floor.add_space(Space { name, use: :tables, length: 5, width: 4 })
  }

  floor.add_door(0, :space(1), 900)
  floor.add_door(1, :outside, 900)
  floor.add_door(1, :space(2), 900)
  floor.add_door(2, :outside, 900)
  floor
}

test "removing a space leaves its neighbors' doors unexplored" {
  var floor = three_in_a_row()
  floor.remove_space(1)
  expect floor.spaces.map(space => space.name) == ["West", "East"]
  expect floor.doors.map(door => (door.name(), door.from, door.to))
    == [("A", 0, :unexplored), ("C", 1, :unexplored), ("D", 1, :outside)]
}

test "the doors between other spaces still join them" {
  var floor = three_in_a_row()
  floor.remove_space(0)
  expect floor.doors[2] == Door { letter: 2, from: 0, to: :space(1), width: 900 }
}

test "doors keep their letters, and a new one takes the first that's free" {
  var floor = three_in_a_row()
  floor.remove_door(1)
  floor.add_door(0, :outside, 900)
  expect floor.doors.map(door => door.name()) == ["A", "C", "D", "B"]
}

test "a floor reads back from JSON, unless a door leads nowhere or has another's letter" {
  text = json.encode(three_in_a_row())
  expect json.try_decode<Floor>(text) == three_in_a_row()
  expect json.try_decode<Floor>(text.replace(`"space":2`, `"space":3`)) is none
  expect json.try_decode<Floor>(text.replace(`"letter":2`, `"letter":0`)) is none
}
