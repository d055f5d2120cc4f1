// The walk-through. It follows each door as it's found, and comes back for the rest afterward.
import ./code { DoorWidth, Use }
import ./floor { Beyond, Door, Floor, Side, Space, are_side_by_side, doubles_no_doorway }
import ./spots { Spot }

// `via` is the door that led to a new space. The first space has none. `near_spot` asks where a
// door is in the space that it was found in, and `far_spot` where it is in the one that it leads
// to.
pub type Question =
  | use(via: Int?)
  | size(via: Int?, use: Use)
  | more_doors(space: Int)
  | door_width(space: Int)
  | destination(door: Int)
  | seen_before(door: Int, space: Int)
  | exit_seen_before(door: Int)
  | near_spot(door: Int)
  | far_spot(door: Int, carry_on_in: Int)
  | finished

pub type Answer =
  | use(Use)
  | size(name: Text, length: Side, width: Side)
  | another_door
  | no_more_doors
  | door(width: DoorWidth, is_locked: Bool)
  | spot(Spot)
  | skip
  | leads_to(Beyond)
  | somewhere_new
  | same_door(Int)
  | different_door
  | back

// Whether the question makes sense of this floor, and there's room to record its answer.
pub fn Question.fits(self, floor: Floor) -> Bool {
  match self {
    :use(via) | :size(via, _) =>
      floor.can_add_space() and 0 <= (via else 0) and (via else -1) < floor.doors.size
    :more_doors(space) => 0 <= space < floor.spaces.size
    :door_width(space) => 0 <= space < floor.spaces.size and floor.can_add_door()
    :destination(door) | :exit_seen_before(door) | :near_spot(door) => 0 <= door < floor.doors.size
    :far_spot(door, space) =>
      floor.doors.get(door)?.to is some(:space(_)) and 0 <= space < floor.spaces.size
    :seen_before(door, space) =>
      0 <= door < floor.doors.size and can_lead_to(floor, door, :space(space))
    :finished => true
  }
}

// The door that's being followed.
pub fn Question.door(self) -> Int? {
  match self {
    :use(via) | :size(via, _) => via
    :destination(door) | :seen_before(door, _) | :exit_seen_before(door) => door
    :near_spot(door) | :far_spot(door, _) => door
    else => none
  }
}

// The door whose spot is asked for, and the space that it's asked for in.
pub fn Question.placing(self, floor: Floor) -> (Int, Int)? {
  match self {
    :near_spot(door) => (door, floor.doors[door].from)
    :far_spot(door, _) if floor.doors[door].to is :space(space) => (door, space)
    else => none
  }
}

// The door that may be one that's already recorded, and where it was said to lead.
pub fn Question.doubt(self) -> (Int, Beyond)? {
  match self {
    :seen_before(door, space) => (door, Beyond.space(space))
    :exit_seen_before(door) => (door, Beyond.outside)
    else => none
  }
}

// Where the inspector is, unless that's somewhere not yet on the floor.
pub fn Question.space(self, floor: Floor) -> Int? {
  match self {
    :more_doors(space) | :door_width(space) => space
    :destination(door) | :seen_before(door, _) | :exit_seen_before(door) => floor.doors[door].from
    else => @placing(floor)?.1
  }
}

// Goes back to the latest space that may have more doors.
pub fn next_question(floor: Floor) -> Question {
  claim result.fits(floor)

  if floor.spaces.is_empty() { return :use(none) }
  space = floor.spaces.find_last_where(space => space.may_have_more_doors) else return :finished
  :more_doors(space)
}

pub spec fn settles_a_twin(question: Question, given: Answer) -> Bool {
  question is :seen_before(_, _) | :exit_seen_before(_) and given is :same_door(_) | :different_door
}

spec fn has_spots_of_both(kept: Door, earlier: Door, later: Door) -> Bool {
  every space: Int {
    if kept.touches(space) {
      kept.spot_in(space)
        == if earlier.spot_in(space) is none {
          later.spot_in(space)
        } else {
          earlier.spot_in(space)
        }
    }
  }
}

// Records an answer, and returns what to ask next. An answer to some other question is ignored.
pub fn answer(edit floor: Floor, question: Question, given: Answer) -> Question {
  require question.fits(floor)

  // A second door comes between two places only when the inspector has said which doorway it is.
  claim doubles_no_doorway(old floor, floor) or settles_a_twin(question, given)

  // A doorway that's said to be one that's already recorded is then recorded once, at its worst.
  claim if question is :seen_before(door, _) | :exit_seen_before(door)
      and given is :same_door(twin)
      and floor != old floor {
    (again, first) = ((old floor).doors[door], (old floor).doors[twin])
    floor.doors.size == (old floor).doors.size - 1 and every kept in floor.doors {
      kept.letter != again.letter
        and if kept.letter == first.letter {
          kept.width == min(first.width, again.width)
            and kept.is_locked == (first.is_locked or again.is_locked)
            and if twin < door {
              has_spots_of_both(kept, first, again)
            } else {
              has_spots_of_both(kept, again, first)
            }
        }
    }
  }

  match (question, given) {
    (:use(via), :use(use)) => :size(via, use)
    (:use(some(door)), :back) => :destination(door)
    (:size(via, use), :size(name, length, width)) => {
      space = Space { name: floor.unused_name(name), use, length, width, may_have_more_doors: true }
      enter(edit floor, space, via)
    }
    (:size(via, _), :back) => :use(via)
    (:more_doors(space), :another_door) if floor.can_add_door() => :door_width(space)
    (:more_doors(space), :no_more_doors) => {
      floor.set_space(space, Space { ..floor.spaces[space], may_have_more_doors: false })
      next_question(floor)
    }
    (:door_width(space), :door(width, is_locked)) =>
      :near_spot(floor.add_door(space, :unexplored, width, is_locked: is_locked))
    (:door_width(space), :back) => :more_doors(space)
    (_, :spot(spot))
        if question.placing(floor) is some((door, space)) and floor.spaces[space].has(spot) => {
      floor.place_door(door, space, spot)
      after_placing(floor, question)
    }
    (_, :skip) => after_placing(floor, question)
    (:destination(door), :somewhere_new) if floor.can_add_space() => :use(door)
    (:destination(door), :leads_to(beyond)) if can_lead_to(floor, door, beyond) =>
      question_before_joining(floor, door, beyond) else connect(edit floor, door, beyond)
    (_, :same_door(twin))
      if question.doubt() is some((door, to)) and possible_twins(floor, door, to).has(twin) =>
        merge(edit floor, door, twin, to)
    (_, :different_door) if question.doubt() is some((door, to)) => connect(edit floor, door, to)
    (_, :back) if question.doubt() is some((door, _)) => :destination(door)
    else => question
  }
}

// What has to be asked before a door is recorded as leading here, if anything.
pub fn question_before_joining(floor: Floor, door: Int, to: Beyond) -> Question? {
  require 0 <= door < floor.doors.size
  claim every other in floor.doors {
    if are_side_by_side(Door { ..floor.doors[door], to }, other) { result is not none }
  }

  if possible_twins(floor, door, to).is_empty() { return none }
  if to is :space(space) { :seen_before(door, space) } else { :exit_seen_before(door) }
}

// The doors that this one might be, if it leads here. They either join the same two places
// or were left unexplored from the other side. One doorway recorded twice would pass for two
// routes.
pub fn possible_twins(floor: Floor, door: Int, to: Beyond) -> List<Int> {
  require 0 <= door < floor.doors.size
  claim every index, other in floor.doors {
    if are_side_by_side(Door { ..floor.doors[door], to }, other) { result.has(index) }
  }

  here = floor.doors[door].from
  var twins = List<Int>()
  for index, other in floor.doors {
    is_alike = match to {
      :space(space) => other.touches(space) and (other.to == :unexplored or other.touches(here))
      :outside => other.from == here and other.to == :outside
      :unexplored => false
    }

    if is_alike and index != door { twins.push(index) }
  }

  twins
}

fn can_lead_to(floor: Floor, door: Int, to: Beyond) -> Bool {
  Door { ..floor.doors[door], to }.fits(floor.spaces.size)
}

fn enter(edit floor: Floor, take space: Space, via: Int?) -> Question {
  index = floor.add_space(space)
  door = via else return :more_doors(index)
  floor.set_door(door, floor.doors[door].leading(:space(index)))
  :far_spot(door, index)
}

fn connect(edit floor: Floor, door: Int, to: Beyond) -> Question {
  floor.set_door(door, floor.doors[door].leading(to))
  here = floor.doors[door].from
  if to is :space(_) { :far_spot(door, here) } else { carry_on(floor, here) }
}

fn after_placing(floor: Floor, question: Question) -> Question {
  match question {
    :near_spot(door) => :destination(door)
    :far_spot(_, space) => carry_on(floor, space)
    else => question
  }
}

// Where the two sightings of a door disagree, the worse is kept, and the earlier door's spot.
fn merge(edit floor: Floor, door: Int, twin: Int, to: Beyond) -> Question {
  (again, first) = (copy floor.doors[door], copy floor.doors[twin])
  (earlier, later) = if twin < door { (first, again) } else { (again, first) }
  beyond: Beyond = if to == :space(first.from) { :space(again.from) } else { to }
  merged = Door {
    ..first,
    to: beyond,
    width: min(first.width, again.width),
    is_locked: first.is_locked or again.is_locked,
    from_spot: either_spot(earlier, later, first.from),
    to_spot: if beyond is :space(other) { either_spot(earlier, later, other) } else { none },
  }

  floor.set_door(twin, merged)
  floor.remove_door(door)
  carry_on(floor, again.from)
}

fn either_spot(earlier: Door, later: Door, space: Int) -> Spot? {
  if earlier.spot_in(space) is some(spot) { spot } else { later.spot_in(space) }
}

fn carry_on(floor: Floor, space: Int) -> Question {
  if floor.spaces[space].may_have_more_doors { :more_doors(space) } else { next_question(floor) }
}
