// Draws the plan of a space, with its placed doors lettered, and crossed out if they can't be used.
import ../inspection
import ../report/prose { Prose }
import ../report/wording
import ../rules/floor { Door, Letter, Space }
import ./sketch { Mark, Point, Sketch, letter_radius }

// `chosen` is the door that's being placed, and `tried` are those that aren't as they were found.
pub view Plan(
  space: Space,
  index: Int,
  doors: List<Door>,
  chosen: Letter? = none,
  tried: List<Letter> = [],
) {
  live drawn = Sketch.of(space, index, doors)

  <figure class="plan">
    <figcaption><b>{space.name}</b>" "<Prose text={wording.sides(space)}/></figcaption>
    <svg
      viewBox="{(@drawn.far.x - sketch.width) / 2.0} {@drawn.top} {sketch.width} {@drawn.bottom - @drawn.top}"
      role="img"
      aria-label="Plan of {space.name}"
    >
      <rect width={@drawn.far.x} height={@drawn.far.y}/>
      for mark in @drawn.marks key mark.door.letter {
        <line
          class="leader"
          x1={mark.middle.x}
          y1={mark.middle.y}
          x2={mark.letter.x}
          y2={mark.letter.y}
        />
      }
      for mark in @drawn.marks key mark.door.letter {
        <DoorMark
          mark={mark}
          is_chosen={chosen == mark.door.letter}
          is_tried={tried.has(mark.door.letter)}
          is_unusable={not mark.door.is_usable(inspection.code)}
        />
      }
    </svg>
    <ul>
      for mark in @drawn.marks key mark.door.letter {
        <li>
          <b>{mark.door.name()}</b>
          " "
          <Prose text={wording.position(mark.spot)}/>
          if mark.door.obstacle(inspection.code) is some(obstacle) { " ({obstacle.label})" }
          if tried.has(mark.door.letter) { " " <span class="tried">"(tried)"</span> }
        </li>
      }
    </ul>
  </figure>
}

view DoorMark(mark: Mark, is_chosen: Bool, is_tried: Bool, is_unusable: Bool) {
  <g class="mark" class.chosen={is_chosen} class.tried={is_tried} class.unusable={is_unusable}>
    <line x1={mark.start.x} y1={mark.start.y} x2={mark.end.x} y2={mark.end.y}/>
    if is_unusable { <Cross at={mark.middle} reach={6.0}/> }
    <circle cx={mark.letter.x} cy={mark.letter.y} r={letter_radius}/>
    // The letter is crossed too, since several doors can be drawn at one place on the wall.
    if is_unusable { <Cross at={mark.letter} reach={letter_radius}/> }
    <text x={mark.letter.x} y={mark.letter.y + 5.0}>{mark.door.name()}</text>
  </g>
}

view Cross(at: Point, reach: F64) {
  <g class="cross">
    <line x1={at.x - reach} y1={at.y - reach} x2={at.x + reach} y2={at.y + reach}/>
    <line x1={at.x - reach} y1={at.y + reach} x2={at.x + reach} y2={at.y - reach}/>
  </g>
}

// The report has the plan of each space with a placed door.
pub view Plans() {
  live floor = inspection.shown_floor
  live tried = List
    .filled_by(@floor.doors.size, door => door)
    .filter(door => inspection.is_tried(door))
    .map(door => @floor.doors[door].letter)

  if @floor.doors.any(door => door.from_spot is not none or door.to_spot is not none) {
    <section class="plans" aria-label="Plans">
      <h2>"Where the doors are"</h2>
      for index, space in @floor.spaces key index {
        if not @floor.doors.any(door => door.spot_in(index) is not none) { continue }
        <Plan space={space} index={index} doors={@floor.doors} tried={@tried}/>
      }
    </section>
  }
}
