// Quick ways to fill spaces under some caps. Neither is sure to fit the most people.
import ./groups { Cap }

// Even the largest room is full in a few hundred rounds, and any answer will do as a proposal.
const max_rounds = 10_000

// Keeps adding to whichever space is least full, so that those that share a cap get shares in
// proportion to their sizes. It adds several people at a time while no cap is near.
pub fn evenly(caps: [Cap], room: [Int]) -> List<Int> {
  var crowd = Filling.of(caps, List.filled(room.size, 0))
  var open = List.filled_by(room.size, space => space).filter(space => room[space] > 0)
  for _ in 0..max_rounds {
    space = open.min_by(other => (crowd.people[other] + 1) * 1_000_000 / room[other]) else break
    free = crowd.free_places(caps, space, room[space])
    if free > 0 {
      crowd.add(caps, space, max(min(free / (2 * room.size), room[space] / 20), 1))
    } else {
      open.retain(other => other != space)
    }
  }

  crowd.people
}

// Adds to each space in turn as many as the caps let in.
pub fn topped_up(caps: [Cap], room: [Int], take people: List<Int>) -> List<Int> {
  var crowd = Filling.of(caps, people)
  for space, most in room { crowd.add(caps, space, crowd.free_places(caps, space, most)) }
  crowd.people
}

// `slack` is how many more each cap allows.
type Filling { people: List<Int>, slack: List<Int> }

fn Filling.of(caps: [Cap], take people: List<Int>) -> Filling {
  Filling { slack: caps.map(cap => cap.most - groups.count_inside(cap.group, people)), people }
}

fn Filling.free_places(self, caps: [Cap], space: Int, most: Int) -> Int {
  var free = most - @people[space]
  for index, cap in caps {
    if groups.has(cap.group, space) { free = min(free, @slack[index]) }
  }

  max(free, 0)
}

fn Filling.add(edit self, caps: [Cap], space: Int, count: Int) {
  @people[space] += count
  for index, cap in caps {
    if groups.has(cap.group, space) { @slack[index] -= count }
  }
}
