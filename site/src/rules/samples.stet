// Floors that have already been walked, each with a different kind of bottleneck.
import ./code { Use }
import ./floor { Floor, Side, Space }

pub table Sample | title: Str {
  village_hall   | "Alder Green Village Hall"
  chapel         | "Chapel Street Studios"
  cellar         | "The Cellar Club"
}

pub fn Sample.floor(self) -> Floor {
  match self {
    :village_hall => village_hall()
    :chapel => chapel()
    :cellar => cellar()
  }
}

// Its wide front doors carry so many that the rest can't make up for losing them.
fn village_hall() -> Floor {
  var floor = Floor()
  hall = add(edit floor, "Main hall", :standing, 20, 12)
  foyer = add(edit floor, "Foyer", :corridor, 5, 3)
  passage = add(edit floor, "Side passage", :corridor, 12, 1.4)
  meeting_room = add(edit floor, "Meeting room", :tables, 9, 6)
  kitchen = add(edit floor, "Kitchen", :workplace, 6, 4)
  floor.add_door(hall, :space(foyer), 1600)
  floor.add_door(foyer, :outside, 1500)
  floor.add_door(hall, :outside, 900)
  floor.add_door(hall, :space(passage), 1200)
  floor.add_door(passage, :space(meeting_room), 850)
  floor.add_door(passage, :space(kitchen), 800)
  floor.add_door(kitchen, :outside, 750, is_locked: true)
  floor.add_door(passage, :outside, 800)
  floor
}

// Two studios have plenty of doors, but they all open onto one corridor.
fn chapel() -> Floor {
  var floor = Floor()
  large = add(edit floor, "Large studio", :standing, 12, 9)
  corridor = add(edit floor, "Long corridor", :corridor, 20, 1.2)
  small = add(edit floor, "Small studio", :seated, 9, 9)
  floor.add_door(large, :space(corridor), 1200)
  floor.add_door(large, :space(corridor), 1200)
  floor.add_door(corridor, :outside, 1500)
  floor.add_door(corridor, :space(small), 900)
  floor.add_door(corridor, :space(small), 900)
  floor.add_door(small, :unexplored, 900)
  floor.add_door(corridor, :outside, 1500)
  floor
}

// The dance floor seems to have two ways out, but both end at the same street door.
fn cellar() -> Floor {
  var floor = Floor()
  dance_floor = add(edit floor, "Dance floor", :standing, 10, 8)
  lobby = add(edit floor, "Lobby", :corridor, 3, 2)
  bar = add(edit floor, "Bar", :standing, 7, 5)
  floor.add_door(dance_floor, :space(lobby), 1200)
  floor.add_door(lobby, :outside, 1400)
  floor.add_door(dance_floor, :space(bar), 1500)
  floor.add_door(bar, :space(lobby), 900)
  floor.add_door(bar, :outside, 1200, is_locked: true)
  floor
}

fn add(edit floor: Floor, name: Str, use: Use, length: Side, width: Side) -> Int {
  floor.add_space(Space { name, use, length, width })
}
