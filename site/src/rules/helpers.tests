// Floors for the tests of the rules.
import ./code { DoorWidth, Tenths, Use }
import ./floor { Beyond, Floor, Side, Space }

// Under the sample code, a door carries a fifth of its width in millimeters.
pub fn floor_of(spaces: [(Use, Side, Side)], doors: [(Int, Beyond, DoorWidth)]) -> Floor {
  var floor = Floor()
  for index, (use, length, width) in spaces {
    floor.add_space(Space { name: "Space {index}", use, length, width })
  }

  for (from, to, width) in doors { floor.add_door(from, to, width) }
  floor
}

pub type SpaceNumber = Int where 0 <= it < 5
pub type Steps = Int where 0 <= it < 10
pub type DoorEnd = outside | also_outside | space(SpaceNumber) | unexplored

pub data SketchedSpace { use: Use, length: Steps, width: Steps }
pub data SketchedDoor { from: SpaceNumber, to: DoorEnd, width: Steps, lock: Steps }

// A generated floor, in which doors matter. Any `Floor` at all would nearly always hold nobody.
pub data Sketch { spaces: [SketchedSpace; 5], doors: [SketchedDoor; 10] }

pub fn Sketch.floor(self) -> Floor {
  var floor = floor_of(@spaces.map(space => (space.use, side(space.length), side(space.width))), [])
  for index, door in @doors {
    from = (door.from + index) % 5
    to: Beyond = match door.to {
      :outside | :also_outside => :outside
      :space(other) => :space((from + 1 + other % 4) % 5)
      :unexplored => :unexplored
    }

    floor.add_door(from, to, 1600 - door.width * 101, is_locked: door.lock == 7)
  }

  floor
}

fn side(steps: Steps) -> Side { Tenths.units(145 - steps * 15) }
