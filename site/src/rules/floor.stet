// A floor as the inspector has recorded it: its rooms and corridors, and the doors between them.
import json { Json }
import ./code { Code, DoorWidth, Hundredths, Tenths, Use, in_hundredths }
import ./spots { Spot, Wall }

// The headcount tries every group of spaces, so each extra space doubles its work.
pub const max_spaces = 12

// Each door is known by a letter.
pub const max_doors = 26

pub type Side = Hundredths where 0.5 <= it <= 200
pub type Letter = Int where 0 <= it < max_doors

// A room or a corridor. Its sides are in meters.
pub data Space {
  name: Text,
  use: Use,
  length: Side,
  width: Side,
  // Whether the inspector has yet to say that all of its doors are recorded.
  may_have_more_doors: Bool = false,
}

pub Space is Json {
  version = 2

  fn upgrade(take old: SpaceV1) -> Space {
    Space {
      name: old.name,
      use: old.use,
      length: in_hundredths(old.length),
      width: in_hundredths(old.width),
      may_have_more_doors: old.may_have_more_doors,
    }
  }
}

// A space as it was saved when its sides had one decimal.
data SpaceV1 {
  name: Text,
  use: Use,
  length: SideV1,
  width: SideV1,
  may_have_more_doors: Bool = false,
}

pub SpaceV1 is Json

type SideV1 = Tenths where 0.5 <= it <= 200

pub fn Space.wall_length(self, wall: Wall) -> Side {
  if wall.is_lengthwise() { @length } else { @width }
}

// Whether the spot is within its wall.
pub fn Space.has(self, spot: Spot) -> Bool { spot.along <= @wall_length(spot.wall) }

// What's on the far side of a door.
pub type Beyond = outside | space(Int) | unexplored

// `from` is the space where the door was found. People can go through it either way.
pub data Door {
  letter: Letter,
  from: Int,
  to: Beyond,
  width: DoorWidth,
  is_locked: Bool = false,
  // Where it is in each of those two spaces, if it has been placed there.
  from_spot: Spot? = none,
  to_spot: Spot? = none,
}

pub fn Door.name(self) -> Text { "{Char(u8('A') + u8(@letter))}" }

pub fn Door.touches(self, space: Int) -> Bool { @from == space or @to == :space(space) }

// Where it leads from one of its spaces, whichever side it was recorded from.
pub fn Door.far_side(self, space: Int) -> Beyond {
  require @touches(space)

  if @from == space { @to } else { :space(@from) }
}

pub fn Door.spot_in(self, space: Int) -> Spot? {
  if @from == space { @from_spot } else if @to == :space(space) { @to_spot } else { none }
}

pub fn Door.lacks_a_spot(self) -> Bool {
  @from_spot is none or @to is :space(_) and @to_spot is none
}

// A space that the door doesn't touch gives it no spot.
pub fn Door.placed(self, space: Int, spot: Spot?) -> Door {
  if @from == space { return Door { ..self, from_spot: spot } }
  if @to == :space(space) { Door { ..self, to_spot: spot } } else { self }
}

// It forgets its spot in a space that it no longer touches.
pub fn Door.leading(self, to: Beyond) -> Door {
  if to == @to { self } else { Door { ..self, to, to_spot: none } }
}

// Whether each of its spots is within a wall of a space that it touches.
pub fn Door.is_in_the_walls(self, spaces: [Space]) -> Bool {
  if @from_spot is some(spot) and spaces.get(@from)?.has(spot) != true { return false }
  spot = @to_spot else return true
  @to is :space(other) and spaces.get(other)?.has(spot) == true
}

// Whether the door's ends are different places, on a floor with this many spaces.
pub fn Door.fits(self, space_count: Int) -> Bool {
  if @to is :space(other) and (other == @from or not 0 <= other < space_count) { return false }
  0 <= @from < space_count
}

// Why a door counts for nothing.
pub table Obstacle | label: Str {
  locked           | "locked"
  unexplored       | "unexplored"
  too_narrow       | "too narrow"
}

// The first that applies. A form may not know yet where its door leads, or how wide it is.
pub fn Obstacle.of(is_locked: Bool, to: Beyond?, width: DoorWidth?, code: Code) -> Obstacle? {
  if is_locked { return :locked }
  if to == :unexplored { return :unexplored }
  if width is some(measured) and measured < code.narrowest_door { :too_narrow } else { none }
}

pub fn Door.obstacle(self, code: Code) -> Obstacle? { Obstacle.of(@is_locked, @to, @width, code) }

pub fn Door.is_usable(self, code: Code) -> Bool { @obstacle(code) is none }

pub type Floor { pub readonly spaces: List<Space> = [], pub readonly doors: List<Door> = [] }
  claim @spaces.size <= max_spaces and @doors.size <= max_doors
  claim every door in @doors { door.fits(@spaces.size) }
  claim every door in @doors { door.is_in_the_walls(@spaces) }
  // allow(slow-guard): The first claim keeps the list short.
  claim every later, door in @doors {
    every earlier in 0..later { @doors[earlier].letter != door.letter }
  }

pub Floor is Json

// Whether two different doors join the same two places, whichever side each was found from. The
// outside is one place.
pub spec fn are_side_by_side(one: Door, other: Door) -> Bool {
  one.letter != other.letter
    and (one.from == other.from and one.to == other.to and one.to != :unexplored
      or one.to == :space(other.from) and other.to == :space(one.from))
}

// Any two doors that join the same two places already did. They're matched by their letters, since
// a removal renumbers both doors and spaces.
pub spec fn doubles_no_doorway(before: Floor, after: Floor) -> Bool {
  every one in after.doors {
    every other in after.doors {
      if are_side_by_side(one, other) { were_side_by_side(before, one.letter, other.letter) }
    }
  }
}

spec fn were_side_by_side(floor: Floor, first: Letter, second: Letter) -> Bool {
  any one in floor.doors {
    any other in floor.doors {
      one.letter == first and other.letter == second and are_side_by_side(one, other)
    }
  }
}

pub fn Floor.new() -> Floor { Floor {} }

pub fn Floor.can_add_space(self) -> Bool { @spaces.size < max_spaces }
pub fn Floor.can_add_door(self) -> Bool { @doors.size < max_doors }

// Returns the new space's index.
pub fn Floor.add_space(edit self, take space: Space) -> ignorable Int {
  require @can_add_space()

  @spaces.push(space)
  @spaces.size - 1
}

// The name itself, or else with a number after it, so that it tells a space from all the others.
pub fn Floor.unused_name(self, name: Str, ignoring: Int? = none) -> Text {
  var candidate: Text = name, number = 1
  while @spaces.find_where(space => space.name == candidate) is some(other) and ignoring != other {
    number += 1
    candidate = "{name} {number}"
  }

  candidate
}

// A spot that's now beyond its wall is forgotten.
pub fn Floor.set_space(edit self, index: Int, take space: Space) {
  claim @doors.size == old @doors.size and every number, door in old @doors {
    is_off_its_wall = door.spot_in(index) is some(spot) and not @spaces[index].has(spot)
    @doors[number] == if is_off_its_wall { door.placed(index, none) } else { door }
  }

  @doors = @doors.map(door => if door.would_lose_its_spot(index, space) {
    door.placed(index, none)
  } else {
    door
  })

  @spaces[index] = space
}

// Whether its spot in a space would be beyond its wall, if that space were like this.
pub fn Door.would_lose_its_spot(self, index: Int, space: Space) -> Bool {
  @spot_in(index) is some(spot) and not space.has(spot)
}

// The letter that the next door will get. A door keeps its letter when others are removed.
pub fn Floor.free_letter(self) -> Letter? {
  for letter in 0..max_doors {
    if not @doors.any(door => door.letter == letter) { return letter }
  }

  none
}

// Returns the new door's index.
pub fn Floor.add_door(
  edit self,
  from: Int,
  to: Beyond,
  width: DoorWidth,
  is_locked: Bool = false,
  from_spot: Spot? = none,
) -> ignorable Int {
  require @can_add_door()
  claim @spaces == old @spaces and result == old @doors.size
  claim @doors.last() is some(added)
    and @doors
      == old @doors + [Door { letter: added.letter, from, to, width, is_locked, from_spot }]

  letter = @free_letter() else panic("there are as many letters as doors")
  door = Door { letter, from, to, width, is_locked, from_spot }
  if not door.fits(@spaces.size) { panic("a door has to join two places on the floor") }
  if not door.is_in_the_walls(@spaces) { panic("a spot has to be within its wall") }
  @doors.push(door)
  @doors.size - 1
}

pub fn Floor.set_door(edit self, index: Int, door: Door) {
  require door.fits(@spaces.size) and door.letter == @doors[index].letter
  require door.is_in_the_walls(@spaces)

  @doors[index] = door
}

// Gives, moves or clears a door's spot in one space.
pub fn Floor.place_door(edit self, index: Int, space: Int, spot: Spot?) {
  @set_door(index, @doors[index].placed(space, spot))
}

pub fn Floor.remove_door(edit self, index: Int) { _ = @doors.remove(index) }

// A door that joined the space to another stays with that one, and becomes unexplored.
pub fn Floor.remove_space(edit self, index: Int) {
  require 0 <= index < @spaces.size

  @doors = @doors.filter_map(door => door.without_space(index))
  _ = @spaces.remove(index)
}

fn Door.without_space(self, removed: Int) -> Door? {
  (from, to) = match @to {
    :space(other) if @from == removed => (other, Beyond.unexplored)
    :space(other) if other == removed => (@from, Beyond.unexplored)
    :space(other) => (@from, Beyond.space(renumbered(other, removed)))
    else => (@from, @to)
  }

  if from == removed { return none }
  Door {
    ..self,
    from: renumbered(from, removed),
    to,
    from_spot: @spot_in(from),
    to_spot: if to is :space(_) { @to_spot } else { none },
  }
}

fn renumbered(space: Int, removed: Int) -> Int {
  if space > removed { space - 1 } else { space }
}
