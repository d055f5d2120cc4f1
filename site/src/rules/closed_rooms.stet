// A small room's share can round down to nobody. This finds it one place, from a room with more.
import ./groups { Cap }
import ./safety { handed_over }
import ./sharing { fits }

spec fn can_hand_over(caps: [Cap], loads: [Int], people: [Int], giver: Int, taker: Int) -> Bool {
  0 <= giver < people.size
    and 0 <= taker < people.size
    and people[taker] == 0
    and people[giver] >= 2
    and fits(caps, loads, handed_over(people, giver, taker))
}

// A place that's handed over can leave one free under some other cap, so the turns go round again.
pub fn hand_over_places(caps: [Cap], loads: [Int], edit people: List<Int>) {
  proved require fits(caps, loads, people)
  claim fits(caps, loads, people) and people.sum() == (old people).sum()
  claim every space, was in old people {
    if was == 0 { people[space] <= 1 } else { 1 <= people[space] <= was }
  }

  claim every taker: Int {
    every giver: Int { not can_hand_over(caps, loads, people, giver, taker) }
  }

  loop {
    decreases people.count(count => count == 0)

    spec before = people
    var has_handed_one = false
    for taker in 0..loads.size {
      invariant if has_handed_one {
        people.count(count => count == 0) < before.count(count => count == 0)
      } else {
        people == before and every done in 0..taker {
          every giver: Int { not can_hand_over(caps, loads, people, giver, done) }
        }
      }

      giver = fullest_giver(caps, loads, people, taker) else continue
      people = handed(copy people, giver, taker)
      has_handed_one = true
    }

    if not has_handed_one { return }
  }
}

// The earliest wins a tie.
fn fullest_giver(caps: [Cap], loads: [Int], people: [Int], taker: Int) -> Int? {
  proved require fits(caps, loads, people) and 0 <= taker < people.size
  claim match result {
    some(giver) => can_hand_over(caps, loads, people, giver, taker)
    none => every giver: Int { not can_hand_over(caps, loads, people, giver, taker) }
  }

  if people[taker] > 0 or loads[taker] == 0 { return none }
  var fullest: Int? = none
  for giver, count in people {
    if count < 2 or not groups.is_within(caps, handed(copy people, giver, taker)) { continue }
    if fullest is some(other) and count * loads[other] <= people[other] * loads[giver] { continue }
    fullest = giver
  }

  fullest
}

fn handed(take people: List<Int>, giver: Int, taker: Int) -> List<Int> {
  proved require 0 <= giver < people.size and 0 <= taker < people.size
  claim result == handed_over(old people, giver, taker)

  people[giver] -= 1
  people[taker] = 1
  people
}
