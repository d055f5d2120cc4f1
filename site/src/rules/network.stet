// A floor as a code sees it: nothing but whole people and distances.
import ./code { Code, DoorWidth }
import ./floor { Door, Floor, Space, max_spaces }
import ./groups { Group }
import ./patches { Decimeters, Outline, Patch }

// The most is for the largest space, at the closest packing that a code can allow.
pub type People = Int where 0 <= it <= 200_000

pub data Place {
  // How many people its floor area has room for.
  load: People,
  // How many can pass through it from elsewhere. Its own people don't count against that.
  throughput: People,
  // The longest walk across it, which is from corner to corner.
  crossing: Decimeters,
  outline: Outline,
}

// A straight leg of a walk. A door with no spot could be anywhere, so it's the whole crossing away.
pub fn Place.leg(self, from: Patch?, to: Patch?) -> Decimeters {
  if from is some(start) and to is some(end) { patches.apart(start, end) } else { @crossing }
}

// A door. One that's locked, unexplored or too narrow has no capacity.
pub data Link { from: Int, to: Int, capacity: People, from_spot: Patch?, to_spot: Patch? }

// Where it takes someone who's in this place, if they can use it.
pub fn Link.beyond(self, place: Int) -> Int? {
  if @capacity == 0 { return none }
  if @from == place { @to } else if @to == place { @from } else { none }
}

pub fn Link.spot_in(self, place: Int) -> Patch? {
  if @from == place { @from_spot } else { @to_spot }
}

// The places and links are numbered as the floor's spaces and doors are. The outside comes after
// the last place.
pub type Network {
  pub readonly places: List<Place>,
  pub readonly links: List<Link>,
  pub readonly allowance: People,
  pub readonly longest_walk: Decimeters,
  pub readonly longest_dead_end: Decimeters,
}
  claim @places.size <= max_spaces
  claim every link in @links {
    0 <= link.from < @places.size and 0 <= link.to <= @places.size
  }

// Whether a spot is in this place. One that isn't given may be anywhere in it.
pub spec fn Place.holds(self, spot: Patch?) -> Bool {
  if spot is some(patch) { @outline.whole().holds(patch) }
}

// Each crossing is its place's diagonal, and each door's spots are in the places that it joins.
pub spec fn Network.is_to_scale(self) -> Bool {
  opaque
  (every place in @places {
    place.crossing == patches.apart(place.outline.whole(), place.outline.whole())
  })
    and every link in @links {
      @places[link.from].holds(link.from_spot)
        and if link.to < @places.size { @places[link.to].holds(link.to_spot) }
    }
}

pub proof fn a_floor_is_to_scale(floor: Floor, code: Code) {
  claim Network.of(floor, code).is_to_scale()
}

pub fn Network.of(floor: Floor, code: Code) -> Network {
  claim result.places == floor.spaces.map(space => place_for(space, code))
  claim result.links == floor.doors.map(door => link_for(door, floor.spaces, code))

  Network {
    places: floor.spaces.map(space => place_for(space, code)),
    links: floor.doors.map(door => link_for(door, floor.spaces, code)),
    allowance: code.single_exit_allowance,
    longest_walk: code.longest_walk.units,
    longest_dead_end: code.longest_dead_end.units,
  }
}

// The same network, but with every door to the outside shut except this one.
pub fn Network.with_only_exit(self, door: Int) -> Network {
  claim result.places == @places and result.links.size == @links.size
  claim every other, link in @links {
    is_shut = other != door and link.to == @places.size
    result.links[other] == if is_shut { Link { ..link, capacity: 0 } } else { link }
  }

  var links = copy @links
  for other, edit link in links {
    if other != door and link.to == @outside() { link.capacity = 0 }
  }

  Network { ..self, links }
}

pub fn Network.outside(self) -> Size { @places.size }

// The groups of spaces are numbered from 0 up to this.
pub fn Network.group_count(self) -> Group { 1 << @places.size }

// How many of the people who arrive at a place, or outside, can go on through it.
pub fn Network.lets_through(self, place: Int, arriving: Int) -> Int {
  if @places.get(place)?.throughput is some(most) { min(arriving, most) } else { arriving }
}

fn place_for(space: Space, code: Code) -> Place {
  outline = Outline { length: space.length.units, width: space.width.units }
  Place {
    load: floor_load(space, code),
    throughput: space_capacity(space, code),
    crossing: patches.apart(outline.whole(), outline.whole()),
    outline,
  }
}

// As many whole people as each get the code's area. Both areas are in square centimeters.
pub fn floor_load(space: Space, code: Code) -> People {
  spec area = space.length.units * space.width.units
  claim match code.area_each(space.use) {
    some(each) => result * each.units * 100 <= area < (result + 1) * each.units * 100
    none => result == 0
  }

  each = code.area_each(space.use) else return 0
  space.length.units * space.width.units / (each.units * 100)
}

// A room carries people as a corridor does: by its shorter side, whichever was given as the width.
pub fn space_capacity(space: Space, code: Code) -> People {
  spec width = min(space.length.units, space.width.units) * 1000
  spec each = code.corridor_width_each.units
  claim result * each <= width < (result + 1) * each

  hundredths_of_a_millimeter = min(space.length.units, space.width.units) * 1000
  hundredths_of_a_millimeter / code.corridor_width_each.units
}

fn link_for(door: Door, spaces: [Space], code: Code) -> Link {
  require door.fits(spaces.size) and door.is_in_the_walls(spaces)
  claim never panics

  to = if door.to is :space(other) { other } else { spaces.size }
  Link {
    from: door.from,
    to,
    capacity: door_capacity(door, code),
    from_spot: door.from_spot.map(spot => Patch.of_spot(spot, spaces[door.from])),
    to_spot: door.to_spot.map(spot => Patch.of_spot(spot, spaces[to])),
  }
}

pub fn door_capacity(door: Door, code: Code) -> People {
  claim if door.is_locked or door.to == :unexplored or door.width < code.narrowest_door {
    result == 0
  }

  if door.is_usable(code) { width_capacity(door.width, code) } else { 0 }
}

// As many whole people as each get the code's width, in a door that's usable.
pub fn width_capacity(width: DoorWidth, code: Code) -> People {
  spec each = code.door_width_each.units
  claim result * each <= width * 100 < (result + 1) * each

  width * 100 / code.door_width_each.units
}

test "loads and capacities round down, and walks round up" {
  code = Code {}
  room = Space { name: "", use: :tables, length: 5, width: 4 }
  expect place_for(room, code) is Place { load: 13, throughput: 800, crossing: 65, .. }
  corridor = Space { name: "", use: :corridor, length: 1.2, width: 1.6 }
  expect place_for(corridor, code) is Place { load: 0, throughput: 240, crossing: 20, .. }
  fine = Space { name: "", use: :standing, length: 4, width: 3.01 }
  expect place_for(fine, code) is Place { load: 24, throughput: 602, crossing: 51, .. }
  expect width_capacity(900, Code { door_width_each: 5.08 }) == 177
  exits = [749, 750, 904].map(width => Door { letter: 0, from: 0, to: :outside, width })
  expect exits.map(exit => Int(door_capacity(exit, code))) == [0, 150, 180]
}

test "any space has a place, under any code" (space: Space, code: Code) {
  expect place_for(space, code).crossing * 10 >= max(space.length.units, space.width.units)
}
