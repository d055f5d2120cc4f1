// The fields for a space and for a door, which the interview and the corrections share. Each says
// what the code makes of the figures as they're typed.
import ../figure_fields { FormFigure }
import ../figures
import ../inspection
import ../report/wording
import ../rules/code { DoorWidth, Use }
import ../rules/floor { Obstacle, Side, Space }
import ../rules/network

const usual_widths: List<DoorWidth> = [750, 900, 1200, 1500, 1800]

pub view SizeFields(use: Use, edit length: Side?, edit width: Side?) {
  <div class="sides">
    <FormFigure
      label="Length (m)"
      kind={figures.side}
      figure={edit @length}
      inputmode="decimal"
      autofocus
    />
    <FormFigure label="Width (m)" kind={figures.side} figure={edit @width} inputmode="decimal"/>
  </div>
  <p class="preview">
    if @length is some(length) and @width is some(width) {
      space = Space { name: "", use, length, width }
      if use == :corridor {
        "It carries {wording.people(network.space_capacity(space, inspection.code))}."
      } else {
        "Its area has room for {wording.people(network.floor_load(space, inspection.code))}."
      }
    } else if use == :corridor {
      "Measure the width where it's narrowest."
    } else {
      "If it isn't a rectangle, give one of about the same area. Its shorter side limits how many can pass through."
    }
  </p>
}

pub view DoorFields(edit width: DoorWidth?, edit is_locked: Bool) {
  <div class="usual-widths" role="group" aria-label="Usual widths">
    for usual in usual_widths {
      <button type="button" aria-pressed={@width == usual} on.click={@width = usual}>
        "{usual}"
      </button>
    }
  </div>
  <FormFigure
    label="Clear width (mm)"
    kind={figures.door_width}
    figure={edit @width}
    inputmode="numeric"
    autofocus
  />
  <p class="preview">"Double doors are one doorway, so measure across both leaves."</p>
  <label><input type="checkbox" role="switch" checked={edit @is_locked}/>"Locked or blocked"</label>
  <p class="preview">
    obstacle = Obstacle.of(@is_locked, none, @width, inspection.code)
    if obstacle == :locked {
      "A locked door counts for nothing."
    } else if obstacle == :too_narrow {
      "A door under {inspection.code.narrowest_door} mm counts for nothing."
    } else if @width is some(width) {
      "It carries {wording.people(network.width_capacity(width, inspection.code))}."
    } else {
      "Measure the opening with the door wide open."
    }
  </p>
}
