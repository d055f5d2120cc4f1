// Draws the floor's spaces and doors, with the drill's crowd moving through them.
import icons { Icon }
import ../inspection
import ../rules/bottlenecks { Way }
import ../rules/floor { Door }
import ../walk/corrections { Subject }
import ./drill
import ./layout { Frame, Layout, Line, Point, box_width, sign_width }

const dot_pitch = 11
const dots_across = 12
const longest_label = 17

pub live floor_layout = Layout.of(inspection.shown_floor)

live pinch_points: List<Way> = match inspection.findings.bottlenecks.first()?.cause {
  some(:squeeze(squeeze)) => squeeze.ways
  else => []
}

pub view Diagram() {
  // The limit on its height keeps a small floor from being blown up to fill the panel.
  <svg
    class="diagram"
    viewBox="0 0 {@floor_layout.width} {@floor_layout.height}"
    style.max-height="min(72vh, {@floor_layout.height * 5 / 4}px)"
    role="group"
    aria-label="Escape routes"
  >
    for index, line in @floor_layout.lines key index { <Passage index={index} line={line}/> }
    for index, frame in @floor_layout.frames key index { <SpaceBox index={index} frame={frame}/> }
    for index, line in @floor_layout.lines key index { <DoorBadge index={index} at={line.badge}/> }
  </svg>
}

view Pickable(subject: Subject, children: view(), ...g) {
  <g
    role="button"
    tabindex="0"
    on.click={corrections.open(subject)}
    on.keydown.enter.prevent={corrections.open(subject)}
    on.keydown.space.prevent={corrections.open(subject)}
    ...
  >
    children()
  </g>
}

view SpaceBox(index: Int, frame: Frame) {
  space = inspection.shown_floor.spaces.get(index) else return
  place = inspection.findings.network.places[index]

  <Pickable
    subject={:space(index)}
    aria-label="Edit {space.name}"
    class="space"
    class.corridor={space.use == :corridor}
    class.pinch={@pinch_points.has(:space(index))}
    class.here={inspection.current.question.space(inspection.shown_floor) == index}
    transform="translate({frame.x} {frame.y})"
  >
    <rect width={box_width} height={frame.height} rx="6"/>
    <text class="name" x="12" y="22">{shortened(space.name)}</text>
    if space.use == :corridor {
      <text class="count" x="12" y="40">"carries {place.throughput.with_commas()}"</text>
      <line
        class="centerline"
        x1={box_width / 2}
        x2={box_width / 2}
        y1="54"
        y2={frame.height - 10}
      />
    } else {
      stranded = drill.outcome.stranded[index]
      if stranded > 0 {
        <text class="count stranded" x="12" y="40">"{stranded.with_commas()} left behind"</text>
      } else {
        <text class="count" x="12" y="40">
          "{drill.crowd[index].with_commas()} of {place.load.with_commas()}"
        </text>
      }
      <Crowd
        load={place.load}
        present={drill.crowd[index]}
        stranded={stranded}
        height={frame.height}
      />
    }
  </Pickable>
}

fn shortened(name: Str) -> Text {
  if name.size <= longest_label { name } else { "{name.first_bytes(longest_label - 1)}…" }
}

// There's a dot for each person that the floor area has room for, or for several in a large room.
view Crowd(load: Int, present: Int, stranded: Int, height: Int) {
  dots = min(load, dots_across * ((height - 50) / dot_pitch))

  for dot in 0..dots {
    person = dot * load / dots
    <circle
      class={
        if person < stranded {
          "dot stranded"
        } else if person < present {
          "dot present"
        } else {
          "dot"
        }
      }
      cx={15 + dot % dots_across * dot_pitch}
      cy={53 + dot / dots_across * dot_pitch}
      r="3.2"
    />
  }
}

// A door's line is as thick as its capacity, and the people on it are as thick as their number.
view Passage(index: Int, line: Line) {
  door = inspection.shown_floor.doors.get(index) else return
  capacity = inspection.findings.network.links[index].capacity
  through = drill.outcome.through[index]
  points = line.points.map(point => "{point.x},{point.y}").join(" ")

  <g
    class="passage"
    class.shut={not door.is_usable(inspection.code)}
    class.lost={drill.lost == index}
    class.pinch={@pinch_points.has(:door(index))}
  >
    <polyline class="pipe" points={points} stroke-width={thickness(capacity) + 3.0}/>
    if through != 0 {
      <polyline
        class="people"
        class.backward={through < 0}
        points={points}
        stroke-width={thickness(through.abs()) * 0.55 + 1.5}
      />
    }
    if door.to is not :space(_) {
      <Sign is_exit={door.to == :outside} at={line.points[1]}/>
    }
  </g>
}

fn thickness(people: Int) -> F64 { min(F64(people).sqrt() * 0.7, 16.0) }

view Sign(is_exit: Bool, at: Point) {
  <g class="sign" class.exit={is_exit} transform="translate({at.x} {at.y})">
    <rect y="-15" width={sign_width} height="30" rx="5"/>
    <text x={sign_width / 2} y="5.5">
      if is_exit { "EXIT" } else { "?" }
    </text>
  </g>
}

view DoorBadge(index: Int, at: Point) {
  door = inspection.shown_floor.doors.get(index) else return
  (is_lost, is_tried) = (drill.lost == index, inspection.is_tried(index))

  <Pickable
    subject={:door(index)}
    aria-label="Edit door {door.name()}"
    class="door"
    class.lost={is_lost}
    class.tried={is_tried}
    class.pinch={@pinch_points.has(:door(index))}
    class.here={inspection.current.question.door() == index}
    transform="translate({at.x} {at.y})"
  >
    <circle r="14"/>
    <text class="letter" y="5">{door.name()}</text>
    <text class="width" y="-20">"{door.width} mm{if is_tried { " (tried)" } else { "" }}"</text>
    <text class="traffic" y="30">{traffic(door, index)}</text>
    if is_lost {
      <Icon name={icons.flame} class="flame" x="13" y="-15" width="26" height="26"/>
    }
  </Pickable>
}

fn traffic(door: Door, index: Int) -> Text {
  if drill.lost == index { return "lost" }
  if door.obstacle(inspection.code) is some(obstacle) { return obstacle.label }
  capacity = inspection.findings.network.links[index].capacity
  "{drill.outcome.through[index].abs()} of {capacity}"
}
