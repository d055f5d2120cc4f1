// Tries each change that could be made to one door, to find those that would help most.
import ./code { Code, DoorWidth, Hundredths, widest_door }
import ./floor { Door, Floor, Space }
import ./guarantees
import ./headcount
import ./network { Network }
import ./patches { Patch }
import ./safety { holds_at_most, is_limit, is_safe }
import ./sharing { Unsettled }
import ./simplex
import ./spots { Spot, Wall }

part advice_lemmas

// A change adds at most one ordinary door's width, unless it takes more to make a door count.
pub const one_leaf = 900
const width_step = 50
const most_suggestions = 3

pub type Change =
  | unlock(door: Int)
  | widen(door: Int, width: DoorWidth)
  | add_exit(space: Int, width: DoorWidth, spot: Spot?)

// `limit` is the headcount limit once the change has been made.
pub data Suggestion { change: Change, limit: Int }

// Whether the second floor is the first with this change, and no other.
pub spec fn Change.turns(self, before: Floor, after: Floor) -> Bool {
  after.spaces == before.spaces and match self {
    :unlock(index) => before.doors.get(index) is some(door)
      and after.doors == before.doors.with_item_at(index, Door { ..door, is_locked: false })
    :widen(index, width) => before.doors.get(index) is some(door)
      and after.doors == before.doors.with_item_at(index, Door { ..door, width })
    :add_exit(from, width, from_spot) => after.doors.last() is some(added)
      and after.doors
        == before.doors + [Door { letter: added.letter, from, to: :outside, width, from_spot }]
  }
}

// The changes that the advice answers for: unlocking any door, widening any by up to one leaf, and
// adding an exit of up to one leaf. The last two may go wider if a door needs that to count.
// The figures are README.md's, written out so that a change to the constants doesn't change this.
pub spec fn Change.is_modest(self, floor: Floor, code: Code) -> Bool {
  match self {
    :unlock(index) => 0 <= index < floor.doors.size
    :widen(index, width) => floor.doors.get(index) is some(door)
      and door.width <= width <= max(door.width + 900, code.narrowest_door)
    :add_exit(space, width, spot) => is_place_for_an_exit(floor, space, spot)
      and floor.doors.size < 26
      and width <= max(900, code.narrowest_door)
  }
}

// In a space with a placed door, a new exit goes in the middle of a wall, rounded down to a
// centimeter. In any other it has no spot.
spec fn is_place_for_an_exit(floor: Floor, index: Int, spot: Spot?) -> Bool {
  space = floor.spaces.get(index) else return false
  has_placed_door = any door in floor.doors { door.spot_in(index) is not none }
  middle = spot else return not has_placed_door
  side = if middle.wall is :top | :bottom { space.length } else { space.width }
  has_placed_door and middle.along.units == side.units / 2
}

// The change is a modest one, and the floor then has this limit.
pub spec fn Suggestion.is_true_of(self, floor: Floor, code: Code) -> Bool {
  opaque
  @change.is_modest(floor, code) and any after: Floor {
    @change.turns(floor, after) and is_limit(Network.of(after, code), @limit)
  }
}

// No modest change makes room for a safe crowd that's larger than this.
pub spec fn cannot_be_beaten(floor: Floor, code: Code, most: Int) -> Bool {
  every change: Change {
    every after: Floor {
      if change.is_modest(floor, code) and change.turns(floor, after) {
        holds_at_most(Network.of(after, code), most)
      }
    }
  }
}

pub fn Change.made_to(self, take floor: Floor) -> Floor {
  claim @turns(old floor, result)

  match self {
    :unlock(door) => floor.set_door(door, Door { ..floor.doors[door], is_locked: false })
    :widen(door, width) => floor.set_door(door, Door { ..floor.doors[door], width })
    :add_exit(space, width, spot) => floor.add_door(space, :outside, width, from_spot: spot)
  }

  floor
}

// The changes that raise the limit most. Of those that tie, the least work comes first.
pub fn suggestions(floor: Floor, code: Code) -> List<Suggestion> fails Unsettled {
  claim terminates
  claim simplex.solve.calls.size <= headcount.most_steps

  // Each gives the limit that it says, which is more than the floor holds now.
  claim if succeeds {
    every found in result {
      found.is_true_of(floor, code) and holds_at_most(Network.of(floor, code), found.limit - 1)
    }
  }

  // No change does better than the first. If there's none, no change raises the limit.
  claim if succeeds and result.first() is some(best) { cannot_be_beaten(floor, code, best.limit) }
  claim if succeeds and result.is_empty() {
    any limit: Int {
      is_limit(Network.of(floor, code), limit) and cannot_be_beaten(floor, code, limit)
    }
  }

  var steps_left: Size = headcount.most_steps
  limit = headcount.limit_within(floor, code, edit steps_left)
  if limit == floor.spaces.sum(space => network.floor_load(space, code)) {
    proof a_full_floor_cannot_be_beaten(floor, code, limit)
    return []
  }

  candidates = try_each(boldest_changes(floor, code), floor, code, edit steps_left)
  best = most_helpful(candidates, limit)
  proof the_boldest_cannot_be_beaten(floor, code, candidates, limit, best.first()?.limit else limit)
  trim_each(best, floor, code, edit steps_left)
}

// Each modest change that might help, taken as far as it may go.
fn boldest_changes(floor: Floor, code: Code) -> List<Change> {
  claim every change in result { change.is_modest(floor, code) }
  claim are_boldest(floor, code, result)

  var changes = List<Change>()
  for index, door in floor.doors {
    if door.to != :unexplored { changes.push(boldest_for(index, door, code)) }
  }

  if not floor.can_add_door() { return changes }
  for space in 0..floor.spaces.size {
    for spot in places_for_an_exit(floor, space) {
      changes.push(:add_exit(space, max(one_leaf, code.narrowest_door), spot))
    }
  }

  changes
}

// The one that's farthest from its nearest placed door comes first, and so wins a tie.
fn places_for_an_exit(floor: Floor, index: Int) -> List<Spot?> {
  proved require 0 <= index < floor.spaces.size
  claim every spot: Spot? { result.has(spot) == is_place_for_an_exit(floor, index, spot) }

  (space, placed) = (floor.spaces[index], floor.doors.filter_map(door => door.spot_in(index)))
  if placed.is_empty() { return [none] }
  walls = Wall.all.sorted_by(wall => -clearance(middle_of(wall, space), placed, space))
  walls.map(wall => some(middle_of(wall, space)))
}

fn middle_of(wall: Wall, space: Space) -> Spot {
  Spot { wall, along: Hundredths.units(space.wall_length(wall).units / 2) }
}

// The square of the distance to the nearest of the others.
fn clearance(spot: Spot, others: [Spot], space: Space) -> Int {
  here = Patch.of_spot(spot, space)
  others.map(other => patches.square_apart(here, Patch.of_spot(other, space))).min()
    else panic("the space has a placed door")
}

fn boldest_for(index: Int, door: Door, code: Code) -> Change {
  if door.is_locked { return :unlock(index) }
  :widen(index, min(max(door.width + one_leaf, code.narrowest_door), widest_door))
}

fn try_each(changes: [Change], floor: Floor, code: Code, edit steps_left: Size) -> List<Suggestion>
    fails Unsettled {
  proved require every change in changes { change.is_modest(floor, code) }
  claim if succeeds { result.map(found => found.change) == changes }
  claim if succeeds {
    every found in result { found.is_true_of(floor, code) }
  }

  claim simplex.solve.calls.size <= old steps_left
  claim steps_left == old steps_left - simplex.solve.calls.size

  var candidates = List<Suggestion>()
  for change in changes { candidates.push(tried(change, floor, code, edit steps_left)) }
  candidates
}

fn tried(change: Change, floor: Floor, code: Code, edit steps_left: Size) -> Suggestion
    fails Unsettled {
  proved require change.is_modest(floor, code)
  claim if succeeds { result.change == change and result.is_true_of(floor, code) }
  claim simplex.solve.calls.size <= old steps_left
  claim steps_left == old steps_left - simplex.solve.calls.size

  Suggestion {
    change,
    limit: headcount.limit_within(change.made_to(copy floor), code, edit steps_left),
  }
}

fn most_helpful(candidates: [Suggestion], limit: Int) -> List<Suggestion> {
  claim every found in result { candidates.has(found) and found.limit > limit }
  claim every found in candidates { found.limit <= (result.first()?.limit else limit) }

  var ranked = candidates.filter(found => found.limit > limit)
  ranked.sort_by(found => (-found.limit, found.change.effort()))

  // New exits would otherwise crowd out the other changes, so only the best is listed.
  var best = List<Suggestion>()
  for found in ranked {
    is_another_exit =
      found.change is :add_exit(_, _, _) and best.any(other => other.change is :add_exit(_, _, _))
    if best.size < most_suggestions and not is_another_exit { best.push(found) }
  }

  best
}

table Change.effort(self) -> Int {
  :unlock(_)         => 0
  :widen(_, _)       => 1
  :add_exit(_, _, _) => 2
}

fn trim_each(
  best: [Suggestion],
  floor: Floor,
  code: Code,
  edit steps_left: Size,
) -> List<Suggestion> fails Unsettled {
  proved require every found in best { found.is_true_of(floor, code) }
  claim if succeeds {
    result.size == best.size and every index, found in result {
      found.limit == best[index].limit and found.is_true_of(floor, code)
    }
  }

  claim simplex.solve.calls.size <= old steps_left
  claim steps_left == old steps_left - simplex.solve.calls.size

  var done = List<Suggestion>()
  for found in best { done.push(trimmed(found, floor, code, edit steps_left)) }
  done
}

// Widens a door no more than it takes. Halving finds that width, since a wider door is never worse.
fn trimmed(found: Suggestion, floor: Floor, code: Code, edit steps_left: Size) -> Suggestion
    fails Unsettled {
  proved require found.is_true_of(floor, code)
  claim if succeeds {
    result.limit == found.limit and result.is_true_of(floor, code)
  }

  claim simplex.solve.calls.size <= old steps_left
  claim steps_left == old steps_left - simplex.solve.calls.size

  :widen(door, widest) = found.change else return found

  // These are counted in steps of width.
  var too_narrow = floor.doors[door].width / width_step, enough = widest.ceil_div(width_step)
  var narrowest = found
  while too_narrow + 1 < enough {
    middle = (too_narrow + enough) / 2
    narrower = tried(:widen(door, middle * width_step), floor, code, edit steps_left)
    if narrower.limit == found.limit {
      (narrowest, enough) = (narrower, middle)
    } else {
      too_narrow = middle
    }
  }

  narrowest
}

// "Try it" makes the change, and the limit that's then shown is the one that was promised.
pub proof fn trying_it_gives_the_limit(
  floor: Floor,
  code: Code,
  found: Suggestion,
  after: Floor,
  limit: Int,
) {
  require found.is_true_of(floor, code) and found.change.turns(floor, after)
  require is_limit(Network.of(after, code), limit)
  claim limit == found.limit
}
