import ./groups { Group }

fn caps_of(pairs: [(Group, Int)]) -> List<Cap> { pairs.map(((group, most)) => Cap { group, most }) }

fn shared(caps: [Cap], loads: [Int], take steps: Size = 500) -> List<Int> {
  fullest(caps, loads, edit steps)
}

test "rooms that share a cap get shares in proportion to their sizes" {
  expect shared(caps_of([(0b11, 200)]), [300, 100]) == [150, 50]
}

test "a room is left empty if each person in it would cost two places elsewhere" {
  expect shared(caps_of([(0b011, 100), (0b101, 100)]), [100, 100, 100]) == [0, 100, 100]
}

test "two half people in different parts of the floor don't make a whole one" {
  triangles = [Group(0b011), 0b110, 0b101, 0b011_000, 0b110_000, 0b101_000]
  caps = triangles.map(group => Cap { group, most: 101 })
  expect shared(caps, List.filled(6, 200), steps: 2).sum() == 302
  expect shared(caps, List.filled(6, 200), steps: 1) fails Unsettled {}
}

test "with no spaces there's nobody" { expect shared([], []) == [] }

type Few = Int where 0 <= it <= 5
type FewSpaces = Group where it < 16

test "it finds as many as trying every way does" (pairs: List<(FewSpaces, Few)>, loads: [Few; 4]) {
  caps = pairs.map(((group, most)) => Cap { group, most })
  var most_found = 0
  for way in 0..6.pow(4) {
    people = List.filled_by(4, space => min(way / 6.pow(space) % 6, loads[space]))
    if groups.is_within(caps, people) { most_found = max(most_found, people.sum()) }
  }

  expect shared(caps, loads.map(most => Int(most))).sum() == most_found
}

type Many = Int where 0 <= it <= 300
type SixSpaces = Group where it < 64

test "no place could be handed to a room that would still be the emptier of the two" (
  pairs: List<(SixSpaces, Many)>,
  sizes: [Many; 6],
) {
  (caps, loads) =
    (caps_of(pairs.map(((group, most)) => (Group(group), Int(most)))), sizes.map(most => Int(most)))
  people = shared(caps, loads)
  for giver in 0..6 {
    for taker in 0..6 {
      var moved = copy people
      moved[giver] -= 1
      moved[taker] += 1
      is_fairer = moved[taker] * loads[giver] < people[giver] * loads[taker]
      expect not (is_fairer and groups.is_within(caps, moved))
    }
  }
}
