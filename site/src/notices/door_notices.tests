import test_tabs { BrowserTab, css, open_tab, wait }
import ../rules/floor { Floor, Side, Space }
import ../rules/hard_floors
import ../rules/helpers {
  floor_of, hall_of, ring_of_rooms, sports_hall, sports_hall_with_two_unlocked, spot,
}
import ../rules/samples { Sample }
import ../steps {
  describe, enter_figure, limit, open_example, record_door, tab_showing, toggle_lock,
}

with test_tabs

const village_hall: List<Text> = [
  "Main hall", "Maximum 315 people", "Door A, to Foyer", "Door C, to the outside",
  "Door D, to Side passage",
  "Meeting room", "Maximum 23 people", "Door E, to Side passage",
  "Kitchen", "Maximum 2 people", "Door F, to Side passage",
]

fn posted(tab: BrowserTab) -> List<Text> {
  tab.texts(css(".notice :is(h3, .maximum, .closed, li)"))
}

fn figures(tab: BrowserTab) -> List<Text> { tab.texts(css(".maximum strong")) }

fn after_showing(tab: BrowserTab) -> List<Text> {
  tab.click("Door notices")
  posted(tab)
}

fn has_only_the_report(tab: BrowserTab) -> Bool {
  tab.count(css(".notices")) == 0 and tab.is_visible(css(".map"))
}

test "each room's notice is shown in place of the report, and that saves nothing" {
  tab = open_tab("/")
  report = tab.screen()
  expect after_showing(tab) == village_hall and tab.is_focused(css(".notices h2"))
  expect tab.texts(css(".notice"))[2]
    == "Alder Green Village Hall Kitchen Maximum 2 people Keep unlocked and clear: Door F, to Side passage Further on: doors A, B, C, D and H The sample code is made up. This page is no substitute for a real fire code or a fire risk assessment."
  expect not tab.is_visible(css(".verdict, .map, .schedule"))
  tab.click("Back to the report")
  expect tab.screen() == report and has_only_the_report(tab) and tab.is_focused("Door notices")
  expect tab.is_disabled("Undo") and tab.stored_keys(:local) == []
}

test "they follow a change to the floor, and Undo" {
  tab = open_tab("/")
  toggle_lock(tab, "G")
  expect after_showing(tab)[8..]
    == ["Kitchen", "Maximum 4 people", "Door F, to Side passage", "Door G, to the outside"]
  expect figures(tab) == ["420", "36", "4"]
  tab.click("Undo")
  expect posted(tab) == village_hall
}

test "they follow the code, and what's done in another tab" {
  (tab, other) = (open_tab("/"), open_tab("/"))
  tab.click("Door notices")
  enter_figure(tab, "Narrowest door that counts (mm)", "801")
  expect posted(tab)[2..4] == ["Door A, to Foyer", "Door C, to the outside"]
  expect posted(tab)[4] == "Meeting room" and posted(tab).last() == "Not to be occupied"
  expect has_only_the_report(other)
  open_example(other, "The Cellar Club")
  expect figures(tab) == ["42", "18"]
}

test "a door is named from the room's side, and an unexplored one is left out" {
  tab = open_tab("/")
  open_example(tab, "The Cellar Club")
  expect after_showing(tab) == [
    "Dance floor", "Maximum 42 people", "Door A, to Lobby", "Door C, to Bar",
    "Bar", "Maximum 18 people", "Door C, to Dance floor", "Door D, to Lobby",
  ]
  open_example(tab, "Chapel Street Studios")
  expect posted(tab)[4..]
    == ["Small studio", "Maximum 80 people", "Door D, to Long corridor", "Door E, to Long corridor"]
}

test "a narrow door and a dead end aren't ways out, and a room for nobody has no notice" {
  var floor = hall_of(:standing, 10, 8, 900, [])
  for width in [900, 900, 749] { floor.add_door(0, :outside, width) }
  office = floor.add_space(Space { name: "Office", use: :workplace, length: 3, width: 2 })
  store = floor.add_space(Space { name: "Store", use: :storage, length: 3, width: 2 })
  for room in [office, store] { floor.add_door(0, :space(room), 800) }
  expect after_showing(tab_showing(floor)) == [
    "Hall", "Maximum 160 people", "Door A, to the outside", "Door B, to the outside",
    "Office", "Maximum 1 person", "Door D, to Hall",
  ]
}

test "a room that may hold 0 has no figure and no doors" {
  tab = tab_showing(hall_of(:tables, 16, 10, 900, [spot(:top, 1.03)]))
  expect after_showing(tab) == ["Hall", "Not to be occupied"]
  expect not tab.has_text(css(".notice"), "Keep unlocked")
  expect after_showing(tab_showing(hall_of(:tables, 16, 10, 900, [spot(:top, 1.04)])))
    == ["Hall", "Maximum 60 people", "Door A, to the outside"]
}

fn further_on(tab: BrowserTab) -> List<Text> { tab.texts(css(".notice .further-on")) }

fn toggle_lock_and_return(tab: BrowserTab, door: Str) {
  tab.click("Back to the report")
  toggle_lock(tab, door)
  tab.click("Door notices")
}

test "a notice gives the doors that are further on, on every route to the outside" {
  tab = open_tab("/")
  tab.click("Door notices")
  from_the_passage = "Further on: doors A, B, C, D and H"
  expect further_on(tab) == ["Further on: doors B and H", from_the_passage, from_the_passage]
  toggle_lock_and_return(tab, "G")
  expect further_on(tab) == [
    "Further on: doors B, F, G and H",
    "Further on: doors A, B, C, D, F, G and H",
    from_the_passage,
  ]
  tab.click("Undo")
  open_example(tab, "Chapel Street Studios")
  expect further_on(tab) == List.filled(2, "Further on: doors C and G")
}

test "the exit of a store with no notice is on the hall's, and with none further on there's no line" {
  tab = tab_showing(
    floor_of(
      [(:standing, 12, 10), (:storage, 3, 2)],
      [(0, :outside, 900), (0, :space(1), 900), (1, :outside, 900)],
    )
  )
  expect after_showing(tab)
    == ["Space 0", "Maximum 180 people", "Door A, to the outside", "Door B, to Space 1"]
  expect further_on(tab) == ["Further on: door C"]
  toggle_lock_and_return(tab, "C")
  expect posted(tab) == ["Space 0", "Maximum 60 people", "Door A, to the outside"]
  expect not tab.screen().contains("Further on")
}

// Its door of 900 mm is from the space with this number.
fn with_an_office(take floor: Floor, from: Int, length: Side, width: Side) -> BrowserTab {
  office = floor.add_space(Space { name: "Office", use: :workplace, length, width })
  floor.add_door(from, :space(office), 900)
  tab_showing(floor)
}

test "a small room isn't closed while the fullest can hand it a place" {
  cellar = with_an_office(Sample.cellar.floor(), 1, 5, 4)
  expect limit(cellar) == "60"
  cellar.click("Door notices")
  expect figures(cellar) == ["41", "18", "1"]
  expect further_on(cellar)
    == ["Further on: doors B and D", "Further on: doors A and B", "Further on: door B"]

  hall = with_an_office(Sample.village_hall.floor(), 2, 3, 3)
  hall.click("Door notices")
  expect figures(hall) == ["314", "23", "2", "1"]
}

test "locked exits are left out" {
  exits = ["A", "B", "C", "D", "E", "F"].map(letter => "Door {letter}, to the outside")
  expect after_showing(tab_showing(sports_hall())) == ["Hall", "Maximum 1,760 people"] + exits
  expect after_showing(tab_showing(sports_hall_with_two_unlocked()))
    == ["Hall", "Maximum 360 people", exits[0], exits[3]]
}

test "a new floor brings the report back, and there are none until it's done and has a room" {
  tab = open_tab("/")
  tab.click("Door notices")
  tab.click("New floor")
  expect has_only_the_report(tab) and tab.is_disabled("Door notices")
  use = each("Standing crowd", "Corridor")
  describe(tab, use, "", "10", "3")
  record_door(tab, "900", "Outside")
  expect tab.is_disabled("Door notices")
  tab.click("No more doors here")
  expect has_only_the_report(tab) and tab.is_disabled("Door notices") == (use == "Corridor")
}

test "the report comes back if the code leaves room for nobody" {
  tab = tab_showing(floor_of([(:workplace, 3, 2)], [(0, :outside, 900)]))
  expect after_showing(tab)[1] == "Maximum 1 person"
  enter_figure(tab, "Workplace (m²)", "6.01")
  expect has_only_the_report(tab) and tab.is_disabled("Door notices")
  tab.click("Undo")
  expect has_only_the_report(tab) and tab.is_enabled("Door notices")
}

test "or if no limit is found" {
  set_time_limit(5m)
  (floor, code) = hard_floors.tangle(714)
  tab = tab_showing(floor, code: code)
  expect not after_showing(tab).is_empty()
  enter_figure(tab, "May depend on one doorway (people)", "717")
  expect has_only_the_report(tab) and tab.is_disabled("Door notices")
}

test "a change that's only tried is on no notice until it's been done, and the trial is kept" {
  tab = open_tab("/")
  tab.click("Try it: Unlock door G")
  tab.click("Try it: Add an exit of 900 mm to Main hall")
  expect after_showing(tab) == village_hall and tab.has_text(css(".notices .alert"), "as found")
  tab.click("Back to the report")
  expect limit(tab) == "520" and tab.count(css(".trial li")) == 2
  tab.click("It's been done")
  expect after_showing(tab).has("Door I, to the outside") and figures(tab) == ["480", "36", "4"]
  expect tab.count(css(".notices .alert")) == 0
}

test "a double click on Back to the report doesn't go on to try a change" {
  tab = open_tab("/")
  tab.click("Door notices")
  tab.double_click("Back to the report")
  expect limit(tab) == "340" and tab.is_disabled("Undo")
}

test "random use that starts at the notices never breaks the page" {
  set_time_limit(120s)
  tab = open_tab("/")
  tab.click("Door notices")
  tab.run_random_steps(40)
}

test "on a phone they come into view, and the map is as it was afterward" {
  tab = open_tab("/")
  tab.resize(390, 500)
  wait(1s)
  size = tab.bounding_boxes(css(".space rect")).map(box => box.width)
  tab.click("Door notices")
  wait(1s)
  expect 0.0 <= tab.bounding_box(css(".notices h2")).y < 500.0
  tab.click("Back to the report")
  wait(1s)
  expect tab.bounding_boxes(css(".space rect")).map(box => box.width) == size
}

test "a notice with 26 exits fits a phone" {
  tab = tab_showing(floor_of([(:standing, 30, 30)], List.filled(26, (0, :outside, 900))))
  tab.resize(390, 800)
  expect after_showing(tab).size == 28 and not tab.overflows_horizontally(css("html, .notice"))
}

test "the largest floor has its notices, even with thousands of routes from each room" {
  set_time_limit(120s)
  tab = tab_showing(ring_of_rooms())
  tab.click("Door notices")
  expect figures(tab) == List.filled(12, "1") and further_on(tab).size == 11
  expect further_on(tab)[0]
    == "Further on: doors A, B, G, H, I, J, K, L, M, N, O, P, Q, R, S, T, U, V, W, X, Y and Z"
}
