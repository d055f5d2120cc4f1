import ./groups { Group }

fn after_turns(pairs: [(Group, Int)], loads: [Int], take people: List<Int>) -> List<Int> {
  hand_over_places(pairs.map(((group, most)) => Cap { group, most }), loads, edit people)
  people
}

test "the fullest for its load gives the place, and the earlier of two that tie" {
  expect after_turns([(0b111, 13)], [100, 10, 1], [10, 3, 0]) == [10, 2, 1]
  expect after_turns([(0b111, 12)], [20, 100, 1], [2, 10, 0]) == [1, 10, 1]
  expect after_turns([(0b111, 12)], [100, 20, 1], [10, 2, 0]) == [9, 2, 1]
}

test "a room that's fuller, but can't safely give, is passed over" {
  expect after_turns([(0b110, 3)], [10, 10, 1], [10, 3, 0]) == [10, 2, 1]
}

test "each turn goes by the shares as they then are" {
  expect after_turns([(0b1111, 10)], [10, 10, 1, 1], [5, 5, 0, 0]) == [4, 4, 1, 1]
}

test "the earlier room gets the only spare place, and no giver is left with none" {
  expect after_turns([(0b111, 2)], [1, 5, 100], [0, 0, 2]) == [1, 0, 1]
}

test "a room that nobody may be in stays closed" {
  expect after_turns([(0b11, 5)], [0, 10], [0, 5]) == [0, 5]
}

// The first room shares one full cap with the third, and another with the fourth.
test "a room gets a second turn, if a later one's place has made room for it" {
  expect after_turns([(0b0101, 5), (0b1001, 5), (0b0110, 5)], [1, 1, 9, 9], [0, 0, 5, 5])
    == [1, 1, 4, 4]
}
