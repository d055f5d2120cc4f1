import ../rules/helpers { GeneratedFloor, floor_of }

fn is_on_wall(point: Point, frame: Frame) -> Bool {
  (point.x == frame.x or point.x == frame.x + box_width)
    and frame.y < point.y < frame.y + frame.height
}

fn are_apart(one: Frame, other: Frame) -> Bool {
  one.x != other.x or one.y + one.height < other.y or other.y + other.height < one.y
}

test "a corridor is as tall as the doors that lead off it" {
  floor = floor_of(
    [(:standing, 9, 9), (:corridor, 9, 2)],
    [(0, :space(1), 900), (1, :outside, 900), (1, :unexplored, 900), (0, :outside, 900)],
  )

  expect Layout.of(floor).frames
    == [Frame { x: 16, y: 22, height: 216 }, Frame { x: 282, y: 22, height: 140 }]
}

test "nothing overlaps, and each line joins the spaces that its door does" (
  generated: GeneratedFloor,
) {
  floor = generated.floor()
  layout = Layout.of(floor)
  for index, frame in layout.frames {
    expect frame.x + box_width < layout.width and frame.y + frame.height < layout.height
    expect layout.frames[..index].all(other => are_apart(frame, other))
  }

  for index, line in layout.lines {
    (door, end) = (floor.doors[index], line.points[line.points.size - 1])
    expect layout.lines[..index].all(other => other.badge != line.badge)
    expect is_on_wall(line.points[0], layout.frames[door.from])
    match door.to {
      :space(other) => expect is_on_wall(end, layout.frames[other])
      else => expect not layout.frames.any(frame => is_on_wall(end, frame))
    }
  }
}
