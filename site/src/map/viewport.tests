import test_tabs { BrowserTab, css, wait }
import ../rules/floor { Floor }
import ../rules/helpers { floor_of, largest_floor, school }
import ../rules/samples { Sample }
import ../steps { tab_showing }

with test_tabs

fn on_a_phone(floor: Floor) -> BrowserTab {
  tab = tab_showing(floor)
  tab.resize(390, 800)
  wait(1s)
  tab
}

// A space is drawn 150 wide, with its name in type of 14.
fn is_full_size(tab: BrowserTab) -> Bool {
  tab.bounding_boxes(css(".space rect")).all(box => 148.0 <= box.width <= 160.0)
}

fn is_in_frame(tab: BrowserTab, selector: Str) -> Bool {
  edge = tab.bounding_box(css(".map .zoomable-frame"))
  tab.bounding_boxes(css(selector)).all(
    box => box.x >= edge.x
      and box.y >= edge.y
      and box.x + box.width <= edge.x + edge.width
      and box.y + box.height <= edge.y + edge.height
  )
}

fn twelve_in_a_row() -> Floor {
  var floor = floor_of(List.filled(12, (:tables, 5, 4)), [(11, :outside, 900)])
  for space in 0..11 { floor.add_door(space, :space(space + 1), 900) }
  floor
}

test "on a phone the map opens at full size, at its first space, and can still show it all" {
  set_time_limit(120s)
  tab = on_a_phone(
    each(
      floor_of([(:tables, 5, 4)], [(0, :outside, 900)]),
      Sample.village_hall.floor(),
      school(),
      twelve_in_a_row(),
      largest_floor(1, 26),
    )
  )
  expect is_full_size(tab) and is_in_frame(tab, ".space[transform^='translate(16 22)'] .name")
  expect not tab.overflows_horizontally(css("html"))
  if tab.is_enabled("Show all") { tab.click("Show all") }
  wait(1s)
  expect is_in_frame(tab, ".space, .sign")
}

test "a phone prints the whole map, and then shows it at full size again" {
  tab = on_a_phone(Sample.village_hall.floor())
  tab.set_printing(true)
  wait(1s)
  expect is_in_frame(tab, ".space, .sign")
  tab.set_printing(false)
  wait(1s)
  expect is_full_size(tab)
}

test "a wider screen opens on the whole map, and there and in print it's as wide as its frame" {
  tab = tab_showing(twelve_in_a_row())
  tab.set_printing(each(false, true))
  expect is_in_frame(tab, ".space, .sign")
  expect tab.bounding_box(css(".diagram")).width
    == tab.bounding_box(css(".map .zoomable-frame")).width
}

test "on a phone, the map can be dragged to a room that's out of view, and that can be picked" {
  tab = on_a_phone(Sample.village_hall.floor())
  kitchen = ".space[aria-label='Edit Kitchen']"
  expect not is_in_frame(tab, kitchen)
  for _ in 0..2 {
    tab.finger_down(css(".map .zoomable-frame"), 300, 10)
    for x in [200.0, 100.0] { tab.finger_move(css(".map .zoomable-frame"), x, 10) }
    tab.finger_up()
    wait(2s)
  }

  expect is_in_frame(tab, kitchen)
  tab.tap("Edit Kitchen")
  expect tab.value("Name") == "Kitchen"
}
