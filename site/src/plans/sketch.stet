// Lays out a space's plan, to scale. Every plan is equally wide, so that its letters stay readable
// on a phone whatever the space's shape, and however many doors it has.
import ../rules/floor { Door, Space }
import ../rules/spots { Spot }

pub const width = 320.0
pub const letter_radius = 11.0
const longest_across = 244.0
const longest_down = 200.0
const letter_pitch = 24.0
const shortest_opening = 3.0

pub data Point { x: F64, y: F64 }

// A placed door. Its opening runs from `start` to `end`, and its letter is outside the wall.
pub data Mark { door: Door, spot: Spot, start: Point, middle: Point, end: Point, letter: Point }

// The space's top left corner is at (0, 0), and `far` is the opposite one. The picture takes in all
// that's between `top` and `bottom`.
pub data Sketch { far: Point, marks: List<Mark>, top: F64, bottom: F64 }

pub fn Sketch.of(space: Space, index: Int, doors: [Door]) -> Sketch {
  (length, depth) = (F64(space.length.units), F64(space.width.units))
  per_centimeter = min(longest_across / length, longest_down / depth)
  far = Point { x: length * per_centimeter, y: depth * per_centimeter }

  var marks = List<Mark>()
  placed = doors.filter_map(door => (copy door, try door.spot_in(index)))
  for (door, spot) in placed.sorted_by(((_, spot)) => spot.along) {
    along = F64(spot.along.units) * per_centimeter
    half = max(F64(door.width) / 10.0 * per_centimeter, shortest_opening) / 2.0
    middle = on_wall(spot, along, far)
    marks.push(Mark {
      door,
      spot,
      start: on_wall(spot, along - half, far),
      middle,
      end: on_wall(spot, along + half, far),
      letter: free_place(spot, middle, marks),
    })
  }

  // There's always room for a row of letters, so that the plan doesn't jump as a door is placed.
  var top = -letter_pitch, bottom = far.y + letter_pitch
  for mark in marks {
    (top, bottom) = (min(top, mark.letter.y), max(bottom, mark.letter.y))
  }

  marks.sort_by(mark => mark.door.letter)
  Sketch { far, marks, top: top - letter_pitch / 2.0, bottom: bottom + letter_pitch / 2.0 }
}

// A door by a corner is drawn only as far as the corner.
fn on_wall(spot: Spot, along: F64, far: Point) -> Point {
  (x, y) = (along.clamp(0.0, far.x), along.clamp(0.0, far.y))
  match spot.wall {
    :top => Point { x, y: 0.0 }
    :right => Point { x: far.x, y }
    :bottom => Point { x, y: far.y }
    :left => Point { x: 0.0, y }
  }
}

// A letter that would cover another moves up or down, and never sideways.
fn free_place(spot: Spot, middle: Point, others: [Mark]) -> Point {
  var at = match spot.wall {
    :top => Point { ..middle, y: middle.y - letter_pitch }
    :right => Point { ..middle, x: middle.x + letter_pitch }
    :bottom => Point { ..middle, y: middle.y + letter_pitch }
    :left => Point { ..middle, x: middle.x - letter_pitch }
  }

  while others.any(other => are_touching(other.letter, at)) {
    at.y += if spot.wall == :top { -letter_pitch } else { letter_pitch }
  }

  at
}

fn are_touching(one: Point, other: Point) -> Bool {
  max((one.x - other.x).abs(), (one.y - other.y).abs()) < 2.0 * letter_radius
}
