import ../rules/code { Hundredths }
import ../rules/floor { Floor, Side }
import ../rules/helpers { hall_of, spot }
import ../rules/spots { Wall }

fn sketch_of(floor: Floor) -> Sketch { Sketch.of(floor.spaces[0], 0, floor.doors) }

fn rounded(point: Point) -> Text { "{point.x.to_fixed(1)} {point.y.to_fixed(1)}" }

// It's drawn at 10 to the meter.
test "both sides, and each door's place and width, are to one scale" {
  spots = [spot(:top, 4), spot(:right, 3), spot(:bottom, 24.4), spot(:left, 9)]
  drawn = sketch_of(hall_of(:tables, 24.4, 12, 1800, spots))
  expect rounded(drawn.far) == "244.0 120.0"
  expect drawn.marks.map(mark => "{mark.door.name()} {rounded(mark.start)} to {rounded(mark.end)}")
    == [
      "A 31.0 0.0 to 49.0 0.0",
      "B 244.0 21.0 to 244.0 39.0",
      "C 235.0 120.0 to 244.0 120.0",
      "D 0.0 81.0 to 0.0 99.0",
    ]
  expect rounded(sketch_of(hall_of(:tables, 2, 40, 900, [])).far) == "10.0 200.0"
}

test "whatever the shape, every letter is in the picture and clear of the others" (
  length: Side,
  depth: Side,
  places: [(Wall, u8); 26],
) {
  spots = places.map(((wall, share)) => {
    side = if wall.is_lengthwise() { length } else { depth }
    spot(wall, Hundredths.units(side.units * share / 255))
  })

  drawn = sketch_of(hall_of(:tables, length, depth, 900, spots))
  expect drawn.marks.size == 26
  for index, mark in drawn.marks {
    at = mark.letter
    expect (at.x - drawn.far.x / 2.0).abs() + letter_radius < width / 2.0
    expect drawn.top < at.y - letter_radius and at.y + letter_radius < drawn.bottom
    for other in drawn.marks[..index] {
      expect (at.x - other.letter.x).hypot(at.y - other.letter.y) >= 2.0 * letter_radius
    }
  }
}
