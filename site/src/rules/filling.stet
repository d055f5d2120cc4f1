// Quick ways to fill spaces under some caps. None is sure to fit the most people.
import ./groups { Cap }

// Even the largest room is full in a few hundred rounds, and any answer will do as a proposal.
const max_rounds = 10_000

// Keeps adding to whichever space is least full, so that those that share a cap get shares in
// proportion to their loads. It adds several people at a time while no cap is near.
pub fn evenly(caps: [Cap], loads: [Int]) -> List<Int> {
  var crowd = Filling.of(caps, List.filled(loads.size, 0))
  var open = List.filled_by(loads.size, space => space).filter(space => loads[space] > 0)
  for _ in 0..max_rounds {
    space = open.min_by(other => (crowd.people[other] + 1) * 1_000_000 / loads[other]) else break
    free = crowd.free_places(caps, space, loads[space])
    if free > 0 {
      crowd.add(caps, space, max(min(free / (2 * loads.size), loads[space] / 20), 1))
    } else {
      open.retain(other => other != space)
    }
  }

  crowd.people
}

// Adds to each space in turn as many as the caps let in, up to its `high`.
pub fn topped_up(caps: [Cap], high: [Int], take people: List<Int>) -> List<Int> {
  var crowd = Filling.of(caps, people)
  for space, most in high { crowd.add(caps, space, crowd.free_places(caps, space, most)) }
  crowd.people
}

// Hands places from fuller spaces to emptier ones for as long as the caps allow. The total stays
// the same.
pub fn leveled(caps: [Cap], loads: [Int], take people: List<Int>) -> List<Int> {
  var crowd = Filling.of(caps, people)
  for _ in 0..max_rounds {
    before = copy crowd.people
    for giver in 0..loads.size {
      for taker in 0..loads.size { crowd.hand_over(caps, loads, giver, taker) }
    }

    if crowd.people == before { break }
  }

  crowd.people
}

// `slack` is how many more each cap allows.
type Filling { people: List<Int>, slack: List<Int> }

fn Filling.of(caps: [Cap], take people: List<Int>) -> Filling {
  Filling { slack: caps.map(cap => cap.most - groups.count_inside(cap.group, people)), people }
}

fn Filling.free_places(self, caps: [Cap], space: Int, most: Int) -> Int {
  var free = most - @people[space]
  for index, cap in caps {
    if groups.has(cap.group, space) { free = min(free, @slack[index]) }
  }

  max(free, 0)
}

fn Filling.add(edit self, caps: [Cap], space: Int, count: Int) {
  @people[space] += count
  for index, cap in caps {
    if groups.has(cap.group, space) { @slack[index] -= count }
  }
}

// Moves as many as would leave the two spaces about as full as each other.
fn Filling.hand_over(edit self, caps: [Cap], loads: [Int], giver: Int, taker: Int) {
  lead = @people[giver] * loads[taker] - @people[taker] * loads[giver]
  if lead <= loads[giver] { return }

  var count = max(lead / (loads[giver] + loads[taker]), 1)
  for index, cap in caps {
    if groups.has(cap.group, taker) and not groups.has(cap.group, giver) {
      count = min(count, @slack[index])
      if count == 0 { return }
    }
  }

  @add(caps, giver, -count)
  @add(caps, taker, count)
}
