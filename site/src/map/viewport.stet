// Which part of the map is in view. On a phone the whole floor would be too small to read, so the
// map opens at full size, at its top left corner.
import extra/zoomable { Zoom, Zoomable }
import ./diagram { Diagram }

const widest_phone = 600
const page_margins = 24
const tallest_frame = 460
const height_of_buttons = 64

var zoom = Zoom.new()
var window_width = Window.size().0
var is_printing = false

// The frame's width and height, which elsewhere than on a phone follow from the map's own.
live frame: (Int, Int)? = if @window_width <= widest_phone and not @is_printing {
  (
    @window_width - page_margins,
    min(diagram.floor_layout.height + height_of_buttons, tallest_frame),
  )
} else {
  none
}

live starting_zoom = if @frame is some((width, height)) {
  (across, down) =
    (F64(width) / F64(diagram.floor_layout.width), F64(height) / F64(diagram.floor_layout.height))
  Zoom.new(scale: 1.0 / min(across, down), x: min(across, 1.0) / 2.0, y: min(down, 1.0) / 2.0)
} else {
  Zoom.new()
}

// At this width the whole map fits that frame, even if it's tall.
live whole_width = @frame.map(_ => F64(diagram.floor_layout.width) / @starting_zoom.scale)

task open_readably {
  restart on @starting_zoom

  @zoom = @starting_zoom
}

task follow_the_window {
  loop {
    await Window.wait_for(["resize"])
    @window_width = Window.size().0
  }
}

pub fn show_all_for_printing() { (@is_printing, @zoom) = (true, Zoom.new()) }

task return_to_the_screen {
  loop {
    await Window.wait_for(["afterprint"])
    @is_printing = false
  }
}

pub view Viewport() {
  <div style.height={if @frame is some((_, height)) { "{height}px" } else { "auto" }}>
    <Zoomable
      label="Map of the escape routes"
      most={max(5.0, 2.0 * @starting_zoom.scale)}
      fills={@frame is not none}
      zoom={edit @zoom}
    >
      // Only a bare picture is widened to fill the frame.
      if @whole_width is some(width) {
        <div style.width="{width}px"><Diagram/></div>
      } else {
        <Diagram/>
      }
    </Zoomable>
  </div>
}
