import ./groups { Group }

fn caps_of(pairs: [(Group, Int)]) -> List<Cap> { pairs.map(((group, most)) => Cap { group, most }) }

test "rooms that share a cap get shares in proportion to their sizes" {
  expect fullest(caps_of([(0b11, 200)]), [300, 100]) == [150, 50]
}

test "a room is left empty if each person in it would cost two places elsewhere" {
  expect fullest(caps_of([(0b011, 100), (0b101, 100)]), [100, 100, 100]) == [0, 100, 100]
}

test "two half people in different parts of the floor don't make a whole one" {
  triangles = [Group(0b011), 0b110, 0b101, 0b011_000, 0b110_000, 0b101_000]
  caps = triangles.map(group => Cap { group, most: 101 })
  expect fullest(caps, List.filled(6, 200)).sum() == 302
}

test "with no spaces there's nobody" { expect fullest([], []) == [] }

type Few = Int where 0 <= it <= 5
type FewSpaces = Group where it < 16

test "it finds as many as trying every way does" (pairs: List<(FewSpaces, Few)>, room: [Few; 4]) {
  caps = pairs.map(((group, most)) => Cap { group, most })
  var most_found = 0
  for way in 0..6.pow(4) {
    people = List.filled_by(4, space => min(way / 6.pow(space) % 6, room[space]))
    if groups.is_within(caps, people) { most_found = max(most_found, people.sum()) }
  }

  expect fullest(caps, room.map(most => Int(most))).sum() == most_found
}
