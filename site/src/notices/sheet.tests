// The notices on paper. A page test can't see the sheets or the colors, so test/sheets.mjs does.
import test_tabs { BrowserTab, css, open_tab }
import ../rules/code { Code }
import ../rules/floor { Floor, Space }
import ../steps { Paper, print, tab_showing }

with test_tabs

fn fits_a_sheet(tab: BrowserTab) -> Bool {
  not tab.overflows_horizontally(css("html, .notice, .maximum, .notice ul"))
    and tab.bounding_boxes(css(".notice")).all(box => box.height <= F64(Paper.notice.height))
}

test "while they're shown only the notices print, and afterward the report prints as before" {
  tab = open_tab("/")
  tab.store(:local, "survey", "not a survey")
  tab.reload()
  if each(false, true) { tab.click("Try it: Unlock door G") }
  print(tab, :notice)
  report = tab.screen()
  tab.set_printing(false)
  tab.click("Door notices")
  tab.click("Print the notices")
  expect tab.is_visible("Print") and not tab.is_visible("Print the report")
  print(tab, :notice)
  expect tab.texts(css(".notice")).size == 3 and fits_a_sheet(tab)
  expect tab.texts(css("body")) == [tab.texts(css(".notice")).join(" ")]
  tab.set_printing(false)
  tab.click("Back to the report")
  print(tab, :notice)
  expect tab.screen() == report and tab.count(css(".notice")) == 0
}

test "the figure's type is over 4 cm high" {
  tab = open_tab("/")
  tab.click("Door notices")
  print(tab, :notice)
  expect tab.bounding_boxes(css(".maximum strong")).count(box => box.height > 160.0) == 3
}

// The room's ways out all lead to one corridor, and all of the floor's other doors are its exits.
fn tab_with_ways_out(doors: Int, corridor_name: Text) -> BrowserTab {
  var floor = Floor()
  room = floor.add_space(Space { name: "W".repeat(40), use: :standing, length: 5, width: 4 })
  corridor = floor.add_space(Space { name: corridor_name, use: :corridor, length: 3, width: 2 })
  for _ in 0..doors { floor.add_door(room, :space(corridor), 900) }
  while floor.can_add_door() { floor.add_door(corridor, :outside, 900) }
  tab = tab_showing(floor, title: "W".repeat(60))
  tab.click("Door notices")
  tab
}

// These are the most that each size of lettering is used for. "Door A, to " has 11 characters.
test "a notice fits its sheet and a phone, with the longest names and the widest letters" {
  set_time_limit(120s)
  (doors, letters) = each((3, 43), (9, 15), (25, 11), (5, 43), (16, 25), (25, 43))
  tab = tab_with_ways_out(doors, "W".repeat(letters))
  tab.resize(390, 800)
  expect not tab.overflows_horizontally(css("html, .notice"))
  print(tab, :notice)
  expect tab.texts(css(".notice li")).size == doors and tab.has_text(css(".further-on"), "Z")
  expect fits_a_sheet(tab)
}

test "so does the largest figure, with 26 exits" {
  var floor = Floor()
  hall = floor.add_space(Space { name: "Hall", use: :standing, length: 200, width: 200 })
  for _ in 0..26 { floor.add_door(hall, :outside, 6000) }
  code = Code { standing_area: 0.2, door_width_each: 1, longest_walk: 500 }
  tab = tab_showing(floor, code: code)
  tab.click("Door notices")
  print(tab, :notice)
  expect tab.texts(css(".maximum")) == ["Maximum 150,000 people"]
  expect tab.texts(css(".notice li")).size == 26 and fits_a_sheet(tab)
}
