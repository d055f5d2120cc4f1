part of advice

spec fn are_boldest(floor: Floor, code: Code, changes: [Change]) -> Bool {
  (every index, door in floor.doors {
    door.to == :unexplored or changes.has(boldest_for(index, door, code))
  })
    and every space in 0..floor.spaces.size {
      every spot: Spot? {
        if floor.can_add_door() and is_place_for_an_exit(floor, space, spot) {
          changes.has(:add_exit(space, max(one_leaf, code.narrowest_door), spot))
        }
      }
    }
}

spec fn Change.is_no_bolder_than(self, bolder: Change) -> Bool {
  match (self, bolder) {
    (:unlock(door), :unlock(other)) => door == other
    (:widen(door, width), :widen(other, wider)) => door == other and width <= wider
    (:add_exit(space, width, spot), :add_exit(other, wider, same)) =>
      space == other and spot == same and width <= wider
    else => false
  }
}

proof fn bolder_is_no_worse(
  floor: Floor,
  code: Code,
  change: Change,
  after: Floor,
  bolder: Change,
  further: Floor,
) {
  require change.is_no_bolder_than(bolder)
    and change.turns(floor, after)
    and bolder.turns(floor, further)
  claim guarantees.is_no_worse(Network.of(after, code), Network.of(further, code))

  network.a_floor_is_to_scale(further, code)
}

proof fn holds_no_more(narrow: Network, wide: Network, most: Int) {
  require guarantees.is_no_worse(narrow, wide) and holds_at_most(wide, most)
  claim holds_at_most(narrow, most)

  prove every people: List<Int> {
    if is_safe(narrow, people) { is_safe(wide, people) }
  } by {
    guarantees.stays_safe(narrow, wide, people)
  }
}

// The bolder change that was tried in place of this one, or none if this one does nothing.
spec fn stand_in(change: Change, floor: Floor, code: Code) -> Change? {
  match change {
    :unlock(index) => {
      door = try floor.doors.get(index)
      if door.to != :unexplored and door.is_locked { boldest_for(index, door, code) } else { none }
    }
    :widen(index, _) => {
      door = try floor.doors.get(index)
      if door.to != :unexplored and not door.is_locked {
        boldest_for(index, door, code)
      } else {
        none
      }
    }
    :add_exit(space, _, spot) => Change.add_exit(space, max(one_leaf, code.narrowest_door), spot)
  }
}

proof fn the_boldest_cannot_be_beaten(
  floor: Floor,
  code: Code,
  candidates: [Suggestion],
  limit: Int,
  most: Int,
) {
  require are_boldest(floor, code, candidates.map(found => found.change))
  require every found in candidates { found.is_true_of(floor, code) and found.limit <= most }
  require holds_at_most(Network.of(floor, code), limit) and limit <= most
  claim cannot_be_beaten(floor, code, most)

  prove every change: Change {
    every after: Floor {
      if change.is_modest(floor, code) and change.turns(floor, after) {
        holds_at_most(Network.of(after, code), most)
      }
    }
  } by {
    match stand_in(change, floor, code) {
      none => an_idle_change_is_no_better(floor, code, change, after)
      some(bolder) => {
        prove change.is_no_bolder_than(bolder) and candidates.map(found => found.change).has(bolder)
        prove every found in candidates {
          if found.change == bolder { holds_at_most(Network.of(after, code), most) }
        } by {
          a_bolder_change_answers_for_it(floor, code, change, after, found)
        }
      }
    }
  }
}

proof fn an_idle_change_is_no_better(floor: Floor, code: Code, change: Change, after: Floor) {
  require stand_in(change, floor, code) is none and change.turns(floor, after)
  claim guarantees.is_no_worse(Network.of(after, code), Network.of(floor, code))
}

proof fn a_bolder_change_answers_for_it(
  floor: Floor,
  code: Code,
  change: Change,
  after: Floor,
  found: Suggestion,
) {
  require change.is_no_bolder_than(found.change)
    and change.turns(floor, after)
    and found.is_true_of(floor, code)
  claim holds_at_most(Network.of(after, code), found.limit)

  prove every further: Floor {
    if found.change.turns(floor, further) and is_limit(Network.of(further, code), found.limit) {
      holds_at_most(Network.of(after, code), found.limit)
    }
  } by {
    bolder_is_no_worse(floor, code, change, after, found.change, further)
    holds_no_more(Network.of(after, code), Network.of(further, code), found.limit)
  }
}

proof fn a_full_floor_cannot_be_beaten(floor: Floor, code: Code, limit: Int) {
  require limit == floor.spaces.sum(space => network.floor_load(space, code))
  claim cannot_be_beaten(floor, code, limit)
}
