// Tries each change that could be made to one door, to find those that would help most.
import ./code { Code, DoorWidth, widest_door }
import ./floor { Door, Floor }
import ./headcount
import ./network
import ./sharing { Unsettled }

// A change adds at most one ordinary door's width, unless it takes more to make a door count.
pub const one_leaf = 900
const width_step = 50
const most_suggestions = 3

pub type Change =
  | unlock(door: Int)
  | widen(door: Int, width: DoorWidth)
  | add_exit(space: Int, width: DoorWidth)

// `limit` is the headcount limit once the change has been made.
pub data Suggestion { change: Change, limit: Int }

pub fn Change.made_to(self, take floor: Floor) -> Floor {
  match self {
    :unlock(door) => floor.set_door(door, Door { ..floor.doors[door], is_locked: false })
    :widen(door, width) => floor.set_door(door, Door { ..floor.doors[door], width })
    :add_exit(space, width) => floor.add_door(space, :outside, width)
  }

  floor
}

// The changes that raise the limit most. Of those that tie, the least work comes first.
pub fn suggestions(floor: Floor, code: Code) -> List<Suggestion> fails Unsettled {
  claim terminates

  var steps_left: Size = headcount.most_steps
  limit = headcount.limit_within(floor, code, edit steps_left)
  if limit == floor.spaces.sum(space => network.floor_load(space, code)) { return [] }

  var helpful = List<Suggestion>()
  for change in changes_to_doors(floor, code) {
    found = tried(change, floor, code, edit steps_left)
    if found.limit > limit { helpful.push(found) }
  }

  // A new exit does much the same wherever it goes, so only the best is worth listing.
  exits = new_exits(floor, code).map(change => tried(change, floor, code, edit steps_left))
  if exits.min_by(found => -found.limit) is some(best) and best.limit > limit { helpful.push(best) }

  helpful.sort_by(found => (-found.limit, found.change.effort()))
  helpful.truncate(most_suggestions)
  helpful.map(found => trimmed(found, floor, code, edit steps_left))
}

fn tried(change: Change, floor: Floor, code: Code, edit steps_left: Size) -> Suggestion {
  Suggestion {
    change,
    limit: headcount.limit_within(change.made_to(copy floor), code, edit steps_left),
  }
}

fn changes_to_doors(floor: Floor, code: Code) -> List<Change> {
  var changes = List<Change>()
  for index, door in floor.doors {
    if door.to == :unexplored { continue }
    width = min(max(door.width + one_leaf, code.narrowest_door), widest_door)
    changes.push(if door.is_locked { :unlock(index) } else { :widen(index, width) })
  }

  changes
}

fn new_exits(floor: Floor, code: Code) -> List<Change> {
  if not floor.can_add_door() { return [] }
  List.filled_by(
    floor.spaces.size,
    space => Change.add_exit(space, max(one_leaf, code.narrowest_door)),
  )
}

table Change.effort(self) -> Int {
  :unlock(_)      => 0
  :widen(_, _)    => 1
  :add_exit(_, _) => 2
}

// Widens a door no more than it takes. Halving finds that width, since a wider door is never worse.
fn trimmed(found: Suggestion, floor: Floor, code: Code, edit steps_left: Size) -> Suggestion {
  :widen(door, widest) = found.change else return found
  start = floor.doors[door].width.round_down(width_step) + width_step
  widths = List.filled_by(
    (widest - start).ceil_div(width_step).to_size_clamped(),
    step => start + step * width_step,
  )
  enough = widths.partition_point(
    width => tried(:widen(door, width), floor, code, edit steps_left).limit < found.limit
  )
  Suggestion { ..found, change: :widen(door, widths.get(enough) else widest) }
}
