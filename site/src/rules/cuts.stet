// Extra caps that whole people always keep, but that fractions of people needn't. If two parts of a
// floor each have room for half a person more, the simplex method counts one more between them, and
// splitting the search a space at a time can take thousands of steps to rule that out.
import ./ceiling
import ./groups { Cap, Group, has, inside, is_at_most, respects }
import ./simplex { Hint }

const tolerance = 0.000_1

// Caps that the hint breaks, and that nothing from `low` to `high` within `caps` does.
pub fn broken_by(hint: Hint, caps: [Cap], low: [Int], high: [Int]) -> List<Cap> {
  require hint.prices.size == caps.size and low.size == high.size
  proved require every count in low { count >= 0 }
  claim every people: List<Int> {
    if is_at_most(low, people) and is_at_most(people, high) and respects(caps, people) {
      respects(result, people)
    }
  }

  var found = List<Cap>()
  for group in separate_parts(caps, hint.prices) {
    most = ceiling_of(group, caps, hint.prices, low, high)
    if F64(most) + tolerance < hinted_in(group, hint) { found.push(Cap { group, most }) }
  }

  found
}

// The caps that have a price, joined up wherever they overlap.
fn separate_parts(caps: [Cap], prices: [F64]) -> List<Group> {
  var parts = List<Group>()
  for index, cap in caps {
    if prices[index] < tolerance { continue }
    var joined = cap.group
    for part in parts {
      if part & cap.group != 0 { joined |= part }
    }

    parts.retain(part => part & joined == 0)
    parts.push(joined)
  }

  parts
}

fn hinted_in(group: Group, hint: Hint) -> F64 {
  var total = 0.0
  for space, count in hint.people {
    if has(group, space) { total += count }
  }

  total
}

// The most that the group can hold, which it does when everyone else has gone home.
fn ceiling_of(group: Group, caps: [Cap], prices: [F64], low: [Int], high: [Int]) -> Int {
  require prices.size == caps.size and low.size == high.size
  proved require every count in low { count >= 0 }
  claim every people: List<Int> {
    if is_at_most(low, people) and is_at_most(people, high) and respects(caps, people) {
      inside(group, people) <= result
    }
  }

  own_prices = List.filled_by(caps.size, index => if caps[index].group & group == 0 {
    0.0
  } else {
    prices[index]
  })

  (own_low, own_high) = (just(group, low), just(group, high))
  most = ceiling.of(caps, own_prices, own_low, own_high)
  prove every people: List<Int> {
    if is_at_most(low, people) and is_at_most(people, high) and respects(caps, people) {
      inside(group, people) <= most
    }
  } by {
    staying = only_those_in(group, people)
    prove every cap in caps { inside(cap.group, staying) <= cap.most } by {
      groups.fewer_fit(cap.group, staying, people)
    }

    prove is_at_most(own_low, staying) and is_at_most(staying, own_high) and respects(caps, staying)
  }

  most
}

spec fn only_those_in(group: Group, people: [Int]) -> List<Int> {
  range_list(0, people.size).map(space => if has(group, space) { people[space] } else { 0 })
}

fn just(group: Group, people: [Int]) -> List<Int> {
  claim result == only_those_in(group, people)

  List.filled_by(people.size, space => if has(group, space) { people[space] } else { 0 })
}

test "each of two triangles loses its half a person" {
  triangles = [Group(0b011), 0b110, 0b101, 0b011_000, 0b110_000, 0b101_000]
  (caps, low, high) = (triangles.map(group => Cap { group, most: 101 }), [0; 6], [200; 6])
  expect broken_by(simplex.solve(caps, low, high), caps, low, high)
    == [Cap { group: 0b111, most: 151 }, Cap { group: 0b111_000, most: 151 }]
}
