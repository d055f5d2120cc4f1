// Parts of a space's floor, and how far apart they are. They're measured from its top left corner
// in half millimeters, so that every tile's corners are whole numbers.
import ./floor { Space }
import ./spots { Spot }

pub const tiles_across = 20
const per_centimeter = 20
const per_decimeter = 200

pub type Centimeters = Int where 0 <= it <= 20_000
pub type Decimeters = Int where 0 <= it <= 10_000
type Position = Int where 0 <= it <= 20_000 * per_centimeter

// A rectangle, such as a tile. A door's middle is one with no size.
pub data Patch { left: Position, top: Position, right: Position, bottom: Position }
  where left <= right and top <= bottom

fn Patch.at(x: Position, y: Position) -> Patch { Patch { left: x, top: y, right: x, bottom: y } }

pub fn Patch.of_spot(spot: Spot, space: Space) -> Patch {
  along = spot.along.units * per_centimeter
  match spot.wall {
    :top => Patch.at(along, 0)
    :right => Patch.at(space.length.units * per_centimeter, along)
    :bottom => Patch.at(along, space.width.units * per_centimeter)
    :left => Patch.at(0, along)
  }
}

pub data Outline { length: Centimeters, width: Centimeters }

pub fn Outline.whole(self) -> Patch {
  Patch { left: 0, top: 0, right: @length * per_centimeter, bottom: @width * per_centimeter }
}

pub fn Outline.middle(self) -> Patch {
  Patch.at(@length * per_centimeter / 2, @width * per_centimeter / 2)
}

// A side that's so many centimeters long has tiles of as many half millimeters.
pub fn Outline.tile(self, column: Int, row: Int) -> Patch {
  require 0 <= column < tiles_across and 0 <= row < tiles_across

  (left, top) = (column * @length, row * @width)
  Patch { left, top, right: left + @length, bottom: top + @width }
}

pub spec fn Patch.holds(self, inner: Patch) -> Bool {
  @left <= inner.left and inner.right <= @right and @top <= inner.top and inner.bottom <= @bottom
}

// The square of the distance between their farthest corners.
pub fn square_apart(one: Patch, other: Patch) -> Int {
  across = max(one.right - other.left, other.right - one.left)
  down = max(one.bottom - other.top, other.bottom - one.top)
  across * across + down * down
}

// It's rounded up, so that a walk is never reported shorter than it is.
pub fn apart(one: Patch, other: Patch) -> Decimeters {
  claim square_apart(one, other) <= (result * 200) * (result * 200)
  claim result == 0 or (result * 200 - 200) * (result * 200 - 200) < square_apart(one, other)

  square = square_apart(one, other)
  root = square.isqrt()
  (if root * root == square { root } else { root + 1 }).ceil_div(per_decimeter)
}

// No two parts of a patch are farther apart than its own corners.
pub proof fn parts_are_no_farther(whole: Patch, one: Patch, other: Patch) {
  require whole.holds(one) and whole.holds(other)
  claim apart(one, other) <= apart(whole, whole)

  (across, down) = (whole.right - whole.left, whole.bottom - whole.top)
  squares_grow(max(one.right - other.left, other.right - one.left), across)
  squares_grow(max(one.bottom - other.top, other.bottom - one.top), down)
}

pub proof fn squares_grow(less: Int, more: Int) {
  require -more <= less <= more
  claim less * less <= more * more
}

test "a door is as far from a patch as the patch's farthest corner, rounded up" {
  hall = Space { name: "", use: :tables, length: 16, width: 10 }
  outline = Outline { length: 1600, width: 1000 }
  door = Patch.of_spot(Spot { wall: :top, along: 1.04 }, hall)
  expect apart(outline.tile(19, 19), door) == 180
  expect apart(outline.tile(19, 19), Patch.of_spot(Spot { wall: :top, along: 1.03 }, hall)) == 181
  expect apart(outline.tile(1, 0), door) == 8 and apart(door, door) == 0
  expect apart(outline.middle(), Patch.of_spot(Spot { wall: :right, along: 5 }, hall)) == 80
}
