// Groups of spaces, and limits on how many people a group may hold between them.

// A set of spaces, with a bit for each.
pub type Group = u16

pub fn has(group: Group, space: Int) -> Bool { 0 <= space < 16 and (group >> space) & 1 == 1 }

pub fn only(space: Int) -> Group {
  require 0 <= space < 16
  claim every other in 0..16 { has(result, other) == (other == space) }

  1 << space
}

pub fn members(group: Group) -> List<Int> {
  claim result == range_list(0, 16).filter(space => has(group, space))

  var found = List<Int>()
  for space in 0..16 {
    if has(group, space) { found.push(space) }
  }

  found
}

pub data Cap { group: Group, most: Int }

// Throughout, `people` says how many are in each space.
pub spec fn inside(group: Group, people: [Int]) -> Int {
  range_list(0, people.size).sum(space => if has(group, space) { people[space] } else { 0 })
}

pub spec fn respects(caps: [Cap], people: [Int]) -> Bool {
  every cap in caps { inside(cap.group, people) <= cap.most }
}

pub spec fn is_at_most(fewer: [Int], more: [Int]) -> Bool {
  fewer.size == more.size and every space in 0..fewer.size { fewer[space] <= more[space] }
}

pub fn count_inside(group: Group, people: [Int]) -> Int {
  claim result == inside(group, people)

  var total = 0
  for space, count in people {
    if has(group, space) { total += count }
  }

  total
}

pub fn is_within(caps: [Cap], people: [Int]) -> Bool {
  claim result == respects(caps, people)

  caps.all(cap => count_inside(cap.group, people) <= cap.most)
}

// Sending people home never breaks a cap.
pub proof fn fewer_fit(group: Group, fewer: [Int], more: [Int]) {
  require is_at_most(fewer, more)
  claim inside(group, fewer) <= inside(group, more)
}

expect members(0b1010) == [1, 3]
expect count_inside(0b101, [1, 20, 300]) == 301
