// Groups of spaces, and limits on how many people a group may hold between them.

// A set of spaces, with a bit for each.
pub type Group = u16

pub fn has(group: Group, space: Int) -> Bool { 0 <= space < 16 and (group >> space) & 1 == 1 }

pub fn only(space: Int) -> Group {
  require 0 <= space < 16
  claim every other in 0..16 { has(result, other) == (other == space) }

  1 << space
}

pub fn is_part(part: Group, group: Group) -> Bool { part & group == part }

pub fn members(group: Group) -> List<Int> {
  claim result == range_list(0, 16).filter(space => has(group, space))

  var found = List<Int>()
  for space in 0..16 {
    if has(group, space) { found.push(space) }
  }

  found
}

// There's a value for each group of these spaces. This gives each group the least value of all the
// groups that it's part of.
pub fn least_around(values: [Int], spaces: Int) -> List<Int> {
  proved require 0 <= spaces < 16 and values.size == 1 << spaces
  claim result.size == values.size
  claim every inner: Group {
    if inner < values.size { is_least_around(values, inner, spaces, result[inner]) }
  }

  var least: List<Int> = values
  for space in 0..spaces {
    invariant least.size == values.size and every inner: Group {
      if inner < values.size { is_least_around(values, inner, space, least[inner]) }
    }

    prove every inner: Group {
      if inner < values.size {
        is_least_around(values, inner, space + 1, min(least[inner], least[inner | only(space)]))
      }
    } by {
      one_more_space(values, inner, space, least[inner], least[inner | only(space)])
    }

    least =
      List.filled_by(least.size, group => min(least[group], least[Group(group) | only(space)]))
  }

  least
}

// The outer group is the inner one, with any of the first `spaces` spaces added.
pub spec fn is_around(inner: Group, outer: Group, spaces: Int) -> Bool {
  require 0 <= spaces < 16

  is_part(inner, outer) and outer >> spaces == inner >> spaces
}

pub spec fn is_least_around(values: [Int], inner: Group, spaces: Int, least: Int) -> Bool {
  require 0 <= spaces < 16

  (any outer: Group {
    is_around(inner, outer, spaces) and values.get(outer) == least
  })
    and every outer: Group {
      if is_around(inner, outer, spaces) and outer < values.size { least <= values[outer] }
    }
}

proof fn one_more_space(values: [Int], inner: Group, space: Int, without: Int, within: Int) {
  require 0 <= space < 15 and is_least_around(values, inner, space, without)
  require is_least_around(values, inner | only(space), space, within)
  claim is_least_around(values, inner, space + 1, min(without, within))

  prove every outer: Group {
    is_around(inner, outer, space + 1)
      == (is_around(inner, outer, space) or is_around(inner | only(space), outer, space))
  }
}

pub data Cap { group: Group, most: Int }

// Throughout, `people` says how many are in each space.
pub spec fn inside(group: Group, people: [Int]) -> Int {
  range_list(0, people.size).sum(space => if has(group, space) { people[space] } else { 0 })
}

pub spec fn respects(caps: [Cap], people: [Int]) -> Bool {
  every cap in caps { inside(cap.group, people) <= cap.most }
}

pub spec fn is_at_most(fewer: [Int], more: [Int]) -> Bool {
  fewer.size == more.size and every space in 0..fewer.size { fewer[space] <= more[space] }
}

pub fn count_inside(group: Group, people: [Int]) -> Int {
  claim result == inside(group, people)

  var total = 0
  for space, count in people {
    if has(group, space) { total += count }
  }

  total
}

pub fn is_within(caps: [Cap], people: [Int]) -> Bool {
  claim result == respects(caps, people)

  caps.all(cap => count_inside(cap.group, people) <= cap.most)
}

// Sending people home never breaks a cap.
pub proof fn fewer_fit(group: Group, fewer: [Int], more: [Int]) {
  require is_at_most(fewer, more)
  claim inside(group, fewer) <= inside(group, more)
}

expect members(0b1010) == [1, 3]
expect least_around([9, 5, 8, 7], 2) == [5, 5, 7, 7]
expect count_inside(0b101, [1, 20, 300]) == 301
