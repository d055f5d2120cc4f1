// The fields for a door's spot in one space, which the interview and the corrections share. The
// space's plan follows them as they're typed.
import ../figure_fields { FormFigure }
import ../figures
import ../inspection
import ../plans/plan { Plan }
import ../rules/floor { Door, Space }
import ../rules/spots { Along, Spot, Wall }

// A spot as it's being entered. With no wall, the door isn't placed.
pub data Draft { wall: Wall?, along: Along? }

pub fn Draft.of(spot: Spot?) -> Draft { Draft { wall: spot?.wall, along: spot?.along } }

pub fn Draft.spot_in(self, space: Space) -> Spot? {
  spot = Spot { wall: try @wall, along: try @along }
  if space.has(spot) { spot } else { none }
}

pub fn Draft.is_refused(self, space: Space) -> Bool {
  @wall is not none and @spot_in(space) is none
}

table wall_label(wall: Wall) -> Str {
  :top    => "Top"
  :right  => "Right"
  :bottom => "Bottom"
  :left   => "Left"
}

// Brings a distance that was refused back into view.
pub fn focus_distance(space: Int) { Window.focus("distance-{space}") }

// `door` is as it would be if the form were saved.
pub view SpotFields(door: Door, index: Int, edit draft: Draft) {
  space = inspection.floor.spaces.get(index) else return
  placed = door.placed(index, @draft.spot_in(space))
  doors =
    inspection.floor.doors.map(other => if other.letter == door.letter { placed } else { other })

  <div class="placing">
    <Plan space={space} index={index} doors={doors} chosen={door.letter}/>
    <label>
      "Wall in {space.name}"
      <select value={edit @draft.wall}>
        <option value="">"Not placed"</option>
        for wall in Wall.all { <option value={wall.name}>{wall_label(wall)}</option> }
      </select>
    </label>
    if @draft.wall is some(wall) {
      <FormFigure
        label="Distance in {space.name} (m)"
        kind={figures.along(space.wall_length(wall))}
        figure={edit @draft.along}
        is_too_large={@draft.is_refused(space)}
        id="distance-{index}"
        inputmode="decimal"
      />
      <p>
        "Measure from the {if wall.is_lengthwise() { "left" } else { "top" }} of the plan to the door's middle."
      </p>
    } else {
      <p>"With no spot, a walk to or from it is taken from corner to corner."</p>
    }
  </div>
}
