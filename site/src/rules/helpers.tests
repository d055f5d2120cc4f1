// Floors for the tests of the rules.
import random
import ./code { Code, DoorWidth, Hundredths, Use }
import ./findings { Findings }
import ./floor { Beyond, Door, Floor, Side, Space, max_spaces }
import ./network { Network }
import ./routes { Routes }
import ./spots { Along, Spot, Wall }

// Under the sample code, a door carries a fifth of its width in millimeters.
pub fn floor_of(spaces: [(Use, Side, Side)], doors: [(Int, Beyond, DoorWidth)]) -> Floor {
  var floor = Floor()
  for index, (use, length, width) in spaces {
    floor.add_space(Space { name: "Space {index}", use, length, width })
  }

  for (from, to, width) in doors { floor.add_door(from, to, width) }
  floor
}

// The limit that the page shows.
pub fn limit_of(floor: Floor, code: Code) -> Int { Findings.of(floor, code).limit }

pub fn routes_of(floor: Floor) -> List<Routes> { routes.of_each_space(Network.of(floor, Code {})) }

// The hall has room for 480. Its only way out is through the passage, whose doors carry 360 each.
pub fn hall_and_passage(use: Use, width: Side) -> Floor {
  var floor = Floor()
  hall = floor.add_space(Space { name: "Hall", use: :standing, length: 20, width: 12 })
  passage = floor.add_space(Space { name: "Passage", use, length: 6, width })
  for _ in 0..2 { floor.add_door(hall, :space(passage), 1800) }
  for _ in 0..2 { floor.add_door(passage, :outside, 1800) }
  floor
}

pub fn spot(wall: Wall, along: Along) -> Spot { Spot { wall, along } }

// A hall whose exits are all of one width.
pub fn hall_of(use: Use, length: Side, width: Side, exit_width: DoorWidth, exits: [Spot]) -> Floor {
  var floor = Floor()
  hall = floor.add_space(Space { name: "Hall", use, length, width })
  for exit in exits { floor.add_door(hall, :outside, exit_width, from_spot: exit) }

  floor
}

const thirds: List<Along> = [5, 20, 35]

// Its exits A to C are along the top, and D to F along the bottom.
pub fn sports_hall() -> Floor {
  exits = thirds.map(along => spot(:top, along)) + thirds.map(along => spot(:bottom, along))
  hall_of(:standing, 40, 22, 1800, exits)
}

// All but A and D are locked.
pub fn sports_hall_with_two_unlocked() -> Floor {
  var floor = sports_hall()
  for index in [1, 2, 4, 5] {
    floor.set_door(index, Door { ..floor.doors[index], is_locked: true })
  }

  floor
}

// Six classrooms, with doors C to H, are on a corridor that has an exit at each end.
pub fn school() -> Floor {
  var floor = Floor()
  corridor = floor.add_space(Space { name: "Corridor", use: :corridor, length: 42, width: 2.4 })
  for end in [Wall.left, :right] {
    floor.add_door(corridor, :outside, 1200, from_spot: spot(end, 1.2))
  }

  for index in 0..6 {
    room =
      floor.add_space(Space { name: "Class {index + 1}", use: :classroom, length: 8, width: 7 })
    door = floor.add_door(corridor, :space(room), 900)
    along = Hundredths.units(700 + index % 3 * 1400)
    floor.place_door(door, corridor, spot(if index < 3 { :top } else { :bottom }, along))
    floor.place_door(door, room, spot(:top, 1))
  }

  floor
}

// Gives a random spot to about this many in every four of the door ends that have none.
pub fn with_spots(take floor: Floor, seed: Int, in_four: Int) -> Floor {
  var rng = random.new(u64(seed))
  for index, door in copy floor.doors {
    for number, space in copy floor.spaces {
      if not door.touches(number) or door.spot_in(number) is not none { continue }
      wall = Wall.all[rng.below(4)]
      most = space.wall_length(wall).units
      along = Hundredths.units([0, most, rng.below(most), rng.below(most)][rng.below(4)])
      if rng.below(4) < in_four { floor.place_door(index, number, spot(wall, along)) }
    }
  }

  floor
}

pub type SpaceNumber = Int where 0 <= it < 5
pub type Steps = Int where 0 <= it < 10
pub type DoorEnd = outside | also_outside | space(SpaceNumber) | unexplored

pub data GeneratedSpace { use: Use, length: Steps, width: Steps }
pub data GeneratedDoor { from: SpaceNumber, to: DoorEnd, width: Steps, lock: Steps }

// A floor in which doors matter. Any `Floor` at all would nearly always hold nobody.
pub data GeneratedFloor { spaces: [GeneratedSpace; 5], doors: [GeneratedDoor; 10] }

pub fn GeneratedFloor.floor(self) -> Floor {
  var floor = floor_of(@spaces.map(space => (space.use, side(space.length), side(space.width))), [])
  for index, door in @doors {
    from = (door.from + index) % 5
    to: Beyond = match door.to {
      :outside | :also_outside => :outside
      :space(other) => :space((from + 1 + other % 4) % 5)
      :unexplored => :unexplored
    }

    floor.add_door(from, to, 1600 - door.width * 101, is_locked: door.lock == 7)
  }

  floor
}

fn side(steps: Steps) -> Side { Hundredths.units(1450 - steps * 150) }

// A floor with as many spaces as there can be. Its rooms are large and its doors are of odd widths,
// which makes for the longest search.
pub fn largest_floor(seed: Int, door_count: Int) -> Floor {
  var rng = random.new(u64(seed))
  var floor = floor_of(
    List.filled_by(max_spaces, _ => (Use.standing, side(rng.below(6)), side(rng.below(6)))),
    [],
  )
  for door in 0..door_count {
    from = door % max_spaces
    other = (from + 1 + rng.below(max_spaces - 1)) % max_spaces
    floor.add_door(
      from,
      if rng.below(2) == 0 { :outside } else { :space(other) },
      750 + rng.below(900),
    )
  }

  floor
}

// Where a usable door takes someone who's in this space, under the sample code.
fn through(door: Door, space: Int) -> Beyond? {
  if door.is_locked or door.width < 750 or door.to == :unexplored { return none }
  if door.from == space { return door.to }
  if door.to == :space(space) { Beyond.space(door.from) } else { none }
}

// Every route from this space to the outside that enters no space twice.
pub fn routes_from(floor: Floor, space: Int, visited: List<Int>) -> List<List<Door>> {
  var routes = List<List<Door>>()
  for door in floor.doors {
    match through(door, space) {
      some(:outside) => routes.push([door])
      some(:space(next)) if not visited.has(next) => {
        for rest in routes_from(floor, next, visited + [next]) { routes.push([door] + rest) }
      }
      else => {}
    }
  }

  routes
}

// Twelve rooms in a ring, with two doors between each and the next. Each has thousands of routes.
pub fn ring_of_rooms() -> Floor {
  var floor =
    floor_of(List.filled(max_spaces, (:workplace, 3, 2)), [(0, :outside, 900), (0, :outside, 900)])
  for door in 0..2 * max_spaces {
    floor.add_door(door / 2, :space((door / 2 + 1) % max_spaces), 900)
  }

  floor
}
