// Floors for the tests of the rules.
import ./code { Code, DoorWidth, Use }
import ./floor { Beyond, Floor, Side, Space }

// Under the sample code, a door carries a fifth of its width in millimeters.
pub fn floor_of(spaces: [(Use, Side, Side)], doors: [(Int, Beyond, DoorWidth)]) -> Floor {
  var floor = Floor()
  for index, (use, length, width) in spaces {
    floor.add_space(Space { name: "Space {index}", use, length, width })
  }

  for (from, to, width) in doors { floor.add_door(from, to, width) }
  floor
}
