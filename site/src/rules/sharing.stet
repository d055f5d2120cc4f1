// Shares people among spaces so that the total is as large as the caps allow. Filling the spaces
// one by one won't do, since one more person here can cost a place in each of two others.
import ./ceiling
import ./cuts
import ./filling
import ./groups { Cap, inside, is_at_most, respects }
import ./simplex

// No space has fewer than none or more than its load, and every cap is kept.
pub spec fn fits(caps: [Cap], loads: [Int], people: [Int]) -> Bool {
  (every count in people { count >= 0 }) and is_at_most(people, loads) and respects(caps, people)
}

// The search ran out of steps before it could tell which sharing holds the most.
pub data Unsettled {}

// Each step is one use of the simplex method, and is taken from `steps_left`.
pub fn fullest(caps: [Cap], loads: [Int], edit steps_left: Size) -> List<Int> fails Unsettled {
  proved require (every cap in caps { cap.most >= 0 }) and every most in loads { most >= 0 }
  claim if succeeds { fits(caps, loads, result) }
  claim if succeeds {
    every people: List<Int> {
      if fits(caps, loads, people) { people.sum() <= result.sum() }
    }
  }

  claim simplex.solve.calls.size <= old steps_left
  claim steps_left == old steps_left - simplex.solve.calls.size
  claim if fails { steps_left == 0 }

  nobody = List.filled(loads.size, 0)
  var best = copy nobody

  // The search keeps the first answer that it can't beat, so an even one wins any tie.
  consider(caps, loads, filling.evenly(caps, loads), edit best)
  search(caps, loads, caps, nobody, loads, edit best, edit steps_left)

  // Any other answer may be uneven even where that gains nothing. Leveled, it wins the tie too.
  var shared = copy nobody
  consider(caps, loads, filling.leveled(caps, loads, copy best), edit shared)
  consider(caps, loads, best, edit shared)
  shared
}

// Branch and cut: afterward, nothing with from `low` to `high` people in each space beats `best`.
// `tight` has the caps, and any cuts that have been found for this range.
fn search(
  caps: [Cap],
  loads: [Int],
  tight: [Cap],
  low: [Int],
  high: [Int],
  edit best: List<Int>,
  edit steps_left: Size,
) fails Unsettled {
  proved require fits(caps, loads, best) and (every count in low { count >= 0 })
  proved require is_at_most(low, high) and is_at_most(high, loads)
  proved require every people: List<Int> {
    if is_at_most(low, people) and is_at_most(people, high) and respects(caps, people) {
      respects(tight, people)
    }
  }

  claim fits(caps, loads, best) and best.sum() >= (old best).sum()
  claim if succeeds {
    every people: List<Int> {
      if is_at_most(low, people) and is_at_most(people, high) and respects(caps, people) {
        people.sum() <= best.sum()
      }
    }
  }

  claim simplex.solve.calls.size <= old steps_left
  claim steps_left == old steps_left - simplex.solve.calls.size
  claim if fails { steps_left == 0 }
  claim steps_left <= old steps_left
  decreases steps_left

  if not groups.is_within(tight, low) { return }

  if steps_left == 0 { fail Unsettled {} }
  steps_left -= 1
  hint = simplex.solve(tight, low, high)
  consider(caps, loads, filling.topped_up(tight, high, hint.people.map(whole_people)), edit best)
  if ceiling.of(tight, hint.prices, low, high) <= best.sum() { return }

  // One cut alone takes off less than a person, so it can't lower the ceiling.
  broken = cuts.broken_by(hint, tight, low, high)
  if broken.size > 1 {
    search(caps, loads, tight + broken, low, high, edit best, edit steps_left)
    return
  }

  space = space_to_split(hint.people, low, high) else {
    consider(caps, loads, low, edit best)
    prove every people: List<Int> {
      if is_at_most(low, people) and is_at_most(people, high) { people == low }
    }

    return
  }

  split = whole_people(hint.people[space]).clamp(low[space], high[space] - 1)
  search(
    caps,
    loads,
    tight,
    with_count(copy low, space, split + 1),
    high,
    edit best,
    edit steps_left,
  )
  search(caps, loads, tight, low, with_count(copy high, space, split), edit best, edit steps_left)
}

// Takes a proposal if it fits and holds more. Whatever made it needs no proof.
fn consider(caps: [Cap], loads: [Int], proposal: [Int], edit best: List<Int>) {
  proved require fits(caps, loads, best)
  claim fits(caps, loads, best) and best.sum() >= (old best).sum()
  claim if fits(caps, loads, proposal) { best.sum() >= proposal.sum() }

  if proposal.size != loads.size or proposal.sum() <= best.sum() { return }
  for space, count in proposal {
    if not 0 <= count <= loads[space] { return }
  }

  if groups.is_within(caps, proposal) { best = proposal }
}

// The space whose hint is furthest from a whole number, among those that aren't settled yet.
fn space_to_split(hinted: [F64], low: [Int], high: [Int]) -> Int? {
  claim match result {
    some(space) => 0 <= space < low.size and low[space] < high[space]
    none => every space in 0..low.size { low[space] >= high[space] }
  }

  var chosen: Int? = none, furthest = 0.0
  for space in 0..low.size {
    if low[space] >= high[space] { continue }
    gap = (hinted[space] - hinted[space].round()).abs()
    if chosen is none or gap > furthest { (chosen, furthest) = (space, gap) }
  }

  chosen
}

fn whole_people(hinted: F64) -> Int { (hinted + 0.000_01).floor().to_int_clamped(0, 1 << 30) }

fn with_count(take people: List<Int>, space: Int, count: Int) -> List<Int> {
  people[space] = count
  people
}
