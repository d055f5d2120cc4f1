// Lays a floor out as a diagram that reads from left to right, in the order that it was walked.
// Each space is as tall as all that lies beyond it, so most doors are straight lines.
import ../rules/floor { Door, Floor }

pub const box_width = 150
pub const sign_width = 64
const gap_width = 116
const row_height = 76
const box_margin = 6
const page_margin = 16
const badge_offset = 52

pub data Point { x: Int, y: Int }
pub data Frame { x: Int, y: Int, height: Int }

// The points go from the door's `from` to its `to`.
pub data Line { points: List<Point>, badge: Point }

// There's a frame for each space, and a line for each door.
pub data Layout { width: Int, height: Int, frames: List<Frame>, lines: List<Line> }

type Slot { column: Int, parent: Int?, first_row: Int = 0, rows: Int = 0, doors_in: Int = 0 }

// `door_rows` has the row at which each door meets each of its spaces.
type Grid { floor: Floor, slots: List<Slot>, door_rows: Map<(Int, Int), Int> = Map() }

pub fn Layout.of(floor: Floor) -> Layout {
  var grid = Grid { floor, slots: slots_by_distance(floor) }, rows = 0
  for space in 0..floor.spaces.size {
    if grid.slots[space].parent is none { rows = grid.place(space, rows) }
  }

  grid.place_arrivals()
  frames = grid.slots.map(slot => slot.frame())
  var lines = List<Line>()
  for door in 0..floor.doors.size { lines.push(grid.line(door, lines)) }

  right_edges = frames.map(frame => frame.x + box_width)
    + lines.flat_map(line => line.points.map(point => point.x + sign_width))

  Layout {
    width: (right_edges.max() else 0) + page_margin,
    height: rows * row_height + 2 * page_margin,
    frames,
    lines,
  }
}

// The space that a door joins this one to, if it does.
fn neighbor(door: Door, space: Int) -> Int? {
  if door.touches(space) and door.far_side(space) is :space(other) { other } else { none }
}

// A breadth-first search, so a door never joins spaces that are more than one column apart.
fn slots_by_distance(floor: Floor) -> List<Slot> {
  var slots = Map<Int, Slot>(), waiting = Deque<Int>()
  for root in 0..floor.spaces.size {
    if slots.has(root) { continue }
    slots[root] = Slot { column: 0, parent: none }
    waiting.push_back(root)
    while waiting.pop_front() is some(space) {
      for other in floor.doors.filter_map(door => neighbor(door, space)) {
        if slots.has(other) { continue }
        slots[other] = Slot { column: slots[space].column + 1, parent: space }
        waiting.push_back(other)
      }
    }
  }

  List.filled_by(floor.spaces.size, space => slots[space])
}

// Gives rows to a space and to all that's beyond it, and returns the next free row.
fn Grid.place(edit self, space: Int, first_row: Int) -> Int {
  var row = first_row, doors_in = 0
  for index, door in copy @floor.doors {
    if not door.touches(space) { continue }
    match neighbor(door, space) {
      some(other) if @slots[other].column < @slots[space].column => doors_in += 1
      some(other) if @slots[other].parent == space => {
        if @slots[other].rows == 0 { row = @place(other, row) }
      }
      else => {
        @door_rows[(index, space)] = row
        row += 1
      }
    }
  }

  least_rows = if space == 0 { 2 } else { 1 }
  rows = max(row - first_row, max(doors_in, least_rows))
  @slots[space] = Slot { ..@slots[space], first_row, rows, doors_in }
  first_row + rows
}

// Centers the doors that come into each space from the left.
fn Grid.place_arrivals(edit self) {
  for space, slot in copy @slots {
    var row = slot.first_row + (slot.rows - slot.doors_in) / 2
    for index, door in copy @floor.doors {
      other = neighbor(door, space) else continue
      if @slots[other].column >= slot.column { continue }
      @door_rows[(index, space)] = row
      if slot.parent == other { @door_rows[(index, other)] = row }
      row += 1
    }
  }
}

fn Slot.frame(self) -> Frame {
  Frame {
    x: page_margin + @column * (box_width + gap_width),
    y: page_margin + @first_row * row_height + box_margin,
    height: @rows * row_height - 2 * box_margin,
  }
}

// Where a door meets a space's wall.
fn Grid.opening(self, door: Int, space: Int, is_on_left: Bool) -> Point {
  Point {
    x: @slots[space].frame().x + if is_on_left { 0 } else { box_width },
    y: page_margin + @door_rows[(door, space)] * row_height + row_height / 2,
  }
}

fn Grid.line(self, door: Int, earlier: [Line]) -> Line {
  from = @floor.doors[door].from
  :space(to) = @floor.doors[door].to else {
    start = @opening(door, from, false)
    return Line {
      points: [start, Point { ..start, x: start.x + gap_width }],
      badge: badge_beside(start),
    }
  }

  start = @opening(door, from, @slots[from].column > @slots[to].column)
  end = @opening(door, to, @slots[to].column > @slots[from].column)
  left = if start.x <= end.x { start } else { end }
  if start.y == end.y {
    return Line { points: [start, end], badge: badge_beside(left) }
  }

  // A door that closes a loop turns in one of three lanes, so that such lines seldom overlap.
  lane = earlier.count(line => line.points.size > 2 and line.badge.x == badge_beside(left).x) % 3
  x = left.x + gap_width - 12 - lane * 11
  Line {
    points: [start, Point { x, y: start.y }, Point { x, y: end.y }, end],
    badge: badge_beside(left),
  }
}

fn badge_beside(opening: Point) -> Point { Point { ..opening, x: opening.x + badge_offset } }
