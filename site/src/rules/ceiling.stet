// Turns the simplex method's prices into a number of people that certainly can't be beaten. Any
// prices give a true ceiling, and good ones give a low one.
import ./groups { Cap, Group, inside, is_at_most, respects }

// Prices are counted in these parts of a person. Every number up to 16 divides it.
const parts = 720_720

// No way of putting from `low` to `high` people in each space, within the caps, holds more.
pub fn of(caps: [Cap], prices: [F64], low: [Int], high: [Int]) -> Int {
  require prices.size == caps.size and low.size == high.size
  claim every people: List<Int> {
    if is_at_most(low, people) and is_at_most(people, high) and respects(caps, people) {
      people.sum() <= result
    }
  }

  // Each cap pays its price for every person that it allows. `unpaid` is what's left to pay for a
  // person in each space.
  var paid = 0, unpaid = List.filled(low.size, parts)

  for index, cap in caps {
    invariant every people: List<Int> {
      if people.size == low.size and respects(caps, people) {
        parts * people.sum() <= paid + worth(unpaid, people, people.size)
      }
    }

    price = (prices[index] * F64(parts)).round().to_int_clamped(0, parts)
    if price == 0 { continue }
    spec before = unpaid
    unpaid = discounted(unpaid, cap.group, price)
    paid += price * cap.most
    prove every people: List<Int> {
      if people.size == low.size and respects(caps, people) {
        worth(before, people, people.size) <= worth(unpaid, people, people.size) + price * cap.most
      }
    } by {
      discount_adds_up(before, unpaid, cap.group, price, people, people.size)
    }
  }

  (paid + greatest_worth(unpaid, low, high)).floor_div(parts)
}

// What the people in the first `count` spaces are worth, at these rates.
spec fn worth(rates: [Int], people: [Int], count: Int) -> Int {
  require count <= rates.size and count <= people.size
  decreases count

  if count <= 0 { return 0 }
  worth(rates, people, count - 1) + rates[count - 1] * people[count - 1]
}

spec fn is_discounted(before: [Int], after: [Int], group: Group, price: Int) -> Bool {
  before.size == after.size and every space in 0..before.size {
    after[space] == before[space] - if groups.has(group, space) { price } else { 0 }
  }
}

fn discounted(rates: [Int], group: Group, price: Int) -> List<Int> {
  claim is_discounted(rates, result, group, price)

  List.filled_by(
    rates.size,
    space => rates[space] - if groups.has(group, space) { price } else { 0 },
  )
}

fn greatest_worth(rates: [Int], low: [Int], high: [Int]) -> Int {
  require rates.size == low.size == high.size
  claim every people: List<Int> {
    if is_at_most(low, people) and is_at_most(people, high) {
      worth(rates, people, people.size) <= result
    }
  }

  var total = 0
  for space, rate in rates {
    total += rate * if rate > 0 { high[space] } else { low[space] }
  }

  total
}

proof fn discount_adds_up(
  before: [Int],
  after: [Int],
  group: Group,
  price: Int,
  people: [Int],
  count: Int,
) {
  require is_discounted(before, after, group, price) and 0 <= count <= people.size == before.size
  claim worth(before, people, count) - worth(after, people, count)
    == price
      * range_list(0, count).sum(space => if groups.has(group, space) { people[space] } else { 0 })

  if count > 0 {
    discount_adds_up(before, after, group, price, people, count - 1)
  }
}

test "half of each of three caps rounds down to whole people" {
  caps = [Group(0b011), 0b110, 0b101].map(group => Cap { group, most: 101 })
  expect of(caps, [0.5, 0.5, 0.5], [0, 0, 0], [200, 200, 200]) == 151
  expect of(caps, [0.0, 0.0, 0.0], [0, 0, 0], [200, 200, 200]) == 600
}
