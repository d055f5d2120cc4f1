import test_tabs { BrowserTab, css, open_tab }
import ../rules/helpers { hall_of, school, sports_hall, spot }
import ../steps {
  answer_spot, bottleneck, describe, enter_spot, limit, open_file, question, record_door,
  save_to_a_file, saved_floor, tab_showing, walks,
}

with test_tabs

fn clear_spot(tab: BrowserTab, door: Str, space: Str) {
  tab.click("Edit door {door}")
  tab.type("Wall in {space}", "Not placed")
  tab.click("Save")
}

test "a spot is cleared from the map, on either side of its door, and Undo brings it back" {
  tab = tab_showing(school())
  clear_spot(tab, "D", "Class 2")
  expect walks(tab)[1] == "31.8 m" and limit(tab) == "168"
  tab.click("Undo")
  expect saved_floor(tab) == school()
  clear_spot(tab, "D", "Corridor")
  expect walks(tab)[1] == "52.0 m" and limit(tab) == "140"
  expect bottleneck(tab)[1]
    == "The nearest exit is 52.0 m away, and the code allows 45.0 m. Placing the doors may shorten this."
}

fn hall_with_tables() -> BrowserTab {
  var floor = hall_of(:tables, 16, 10, 900, [])
  floor.add_door(0, :outside, 900)
  tab_showing(floor)
}

test "a spot is given and moved from the map, and the plan follows it before it's saved" {
  tab = hall_with_tables()
  tab.click("Edit door A")
  expect tab.is_visible(css("dialog .plan svg")) and tab.count(css(".mark")) == 0
  enter_spot(tab, "Hall", "Top 1.04")
  expect tab.texts(css("dialog .mark.chosen text, dialog .plan li")) == ["A", "A top 1.04 m"]
  expect limit(tab) == "0"
  tab.click("Save")
  expect walks(tab) == ["18.0 m"] and limit(tab) == "60"
  tab.click("Edit door A")
  tab.type("Distance in Hall (m)", "1.03")
  tab.click("Save")
  expect limit(tab) == "0"
    and bottleneck(tab)[1]
      == "It's 18.1 m to an exit or a choice of routes, and the code allows 18.0 m."
}

test "a spot that's off its wall or too fine is refused, with what's allowed" {
  (typed, most) =
    each(("Top 16.01", "16.0"), ("Left 10.01", "10.0"), ("Top 1.035", "16.0"), ("Right -1", "10.0"))
  tab = hall_with_tables()
  tab.click("Edit door A")
  enter_spot(tab, "Hall", typed)
  tab.click("Save")
  expect tab.texts(css("dialog [role=alert]"))
    == ["Give a distance from 0 to {most} m, with two decimals at most."]
  expect tab.is_disabled("Undo") and tab.is_focused("Distance in Hall (m)")
}

test "on a phone, Save is in view however long the dialog is" {
  tab = tab_showing(school())
  tab.resize(390, 700)
  tab.click("Door D")
  save = tab.bounding_box("Save")
  expect save.y + save.height < 700.0 and not tab.overflows_horizontally(css("dialog"))
}

test "either end of a wall is allowed, and a distance is judged again when the wall changes" {
  tab = hall_with_tables()
  tab.click("Edit door A")
  enter_spot(tab, "Hall", "Left 0")
  expect tab.texts(css("dialog .plan li")) == ["A left 0.0 m"]
  enter_spot(tab, "Hall", "Top 16")
  tab.type("Wall in Hall", "Right")
  tab.click("Save")
  expect tab.has_text(css("dialog"), "from 0 to 10.0 m") and tab.is_disabled("Undo")
  tab.type("Wall in Hall", "Bottom")
  tab.click("Save")
  expect saved_floor(tab).doors[0].from_spot == spot(:bottom, 16)
}

test "a door that's pointed at another space doesn't take its spot along, and can be given one" {
  tab = tab_showing(school())
  tab.click("Edit door A")
  tab.type("Leads to", "Class 1")

  // The interview has yet to ask whether it's door C.
  expect tab.texts(css("dialog figcaption b")) == ["Corridor"]
  tab.click("Cancel")
  tab.click("Edit door C")
  tab.click("Remove")
  tab.click("Edit door D")
  tab.type("Leads to", "Class 1")
  expect tab.texts(css("dialog figcaption b")) == ["Corridor", "Class 1"]
  expect tab.value("Wall in Class 1") == ""
  enter_spot(tab, "Class 1", "Left 2")
  tab.click("Save")
  door = saved_floor(tab).doors[2]
  expect door.spot_in(0) == spot(:top, 21) and door.spot_in(1) == spot(:left, 2)
}

test "a resize says which doors lost their spots, and one Undo brings them back" {
  tab = tab_showing(sports_hall())
  expect limit(tab) == "1,760" and walks(tab) == ["13.7 m"] and tab.count(css(".cautions")) == 0
  for length in ["35", "30"] {
    expect tab.count(css(".toast")) == 0
    tab.click("Edit Hall")
    tab.type("Length (m)", length)
    tab.click("Save")
    if length == "35" { tab.click("Undo") }
  }

  expect tab.has_text(css(".toast"), "Doors C and F lost their spots in Hall")
  expect limit(tab) == "1,320" and walks(tab) == ["14.9 m"]
  tab.click("Undo")
  expect saved_floor(tab) == sports_hall()
}

test "a room whose only spot is lost is crossed from corner to corner, and has no plan" {
  tab = tab_showing(hall_of(:tables, 16, 10, 900, [spot(:top, 12)]))
  expect walks(tab) == ["15.7 m"] and limit(tab) == "60" and tab.count(css(".plans")) == 1
  tab.click("Edit Hall")
  tab.type("Length (m)", "11")
  tab.click("Save")
  expect tab.is_visible("Door A lost its spot in Hall, whose wall is now too short for it.")
  expect walks(tab) == ["14.9 m"] and limit(tab) == "60" and tab.count(css(".plans")) == 0
}

fn walk_through_the_school(tab: BrowserTab, is_placing: Bool) {
  spots = [
    "Left 1.2", "Right 1.2", "Top 7", "Top 21", "Top 35", "Bottom 7", "Bottom 21", "Bottom 35",
  ]
  tab.click("New floor")
  describe(tab, "Corridor", "Corridor", "42", "2.4")
  for index, along in spots {
    in_corridor = if is_placing { along } else { "" }
    if index < 2 {
      record_door(tab, "1200", "Outside", spot: in_corridor)
      if index == 1 { tab.click("No, it's a different doorway") }
      continue
    }

    record_door(tab, "900", "Somewhere new", spot: in_corridor)
    describe(
      tab,
      "Classroom",
      "Class {index - 1}",
      "8",
      "7",
      spot: if is_placing { "Top 1" } else { "" },
    )
    tab.click("No more doors here")
  }

  tab.click("No more doors here")
}

test "the interview places each door, and a reload and a file keep the spots" {
  set_time_limit(120s)
  tab = open_tab("/")
  walk_through_the_school(tab, true)
  expect saved_floor(tab) == school()
  tab.reload()
  saved = save_to_a_file(tab)
  other = open_tab("/", browser: "office")
  open_file(other, saved)
  for one in [tab, other] {
    expect limit(one) == "168" and one.count(css(".plans .plan")) == 7
    expect walks(one) == ["17.1 m", "31.0 m", "17.1 m", "17.1 m", "31.0 m", "17.1 m"]
  }
}

test "with every spot skipped, each space is crossed from corner to corner" {
  set_time_limit(120s)
  tab = open_tab("/")
  walk_through_the_school(tab, false)
  expect limit(tab) == "0" and walks(tab) == List.filled(6, "52.8 m")
}

fn just_measured_a_door() -> BrowserTab {
  tab = open_tab("/")
  tab.click("New floor")
  describe(tab, "Standing crowd", "Hall", "20", "12")
  record_door(tab, "900", "Outside", spot: "Top 4")
  tab.click("Yes, measure it")
  tab.click("900")
  tab.click("Next")
  tab
}

test "the interview shows the plan while it asks, and waits for a spot that's allowed" {
  tab = just_measured_a_door()
  tab.reload()
  expect question(tab) == ["In Hall", "Where is door B on the plan?"] and tab.is_disabled("Next")
  answer_spot(tab, "Left 12.01")
  expect tab.has_text(css(".question"), "Give a distance from 0 to 12.0 m")
  expect tab.texts(css(".question .plan text")) == ["A"]
  enter_spot(tab, "Hall", "Left 12")
  expect tab.texts(css(".question .plan text")) == ["A", "B"]
  tab.click("Next")
  expect question(tab)[1] == "Where does door B lead?"
  tab.click("Undo")
  expect saved_floor(tab).doors[1].from_spot is none and tab.is_visible("Skip")
}

test "a doorway that's seen twice keeps both spots, until it leads somewhere else" {
  tab = open_tab("/")
  tab.click("New floor")
  describe(tab, "Standing crowd", "Hall", "20", "12")
  record_door(tab, "900", "Somewhere new", spot: "Right 6")
  describe(tab, "Corridor", "Lobby", "4", "3")
  record_door(tab, "900", "Into Hall", spot: "Left 1.5")
  tab.click("Yes, it's door A")
  expect saved_floor(tab).doors.map(door => (door.spot_in(0), door.spot_in(1)))
    == [(some(spot(:right, 6)), some(spot(:left, 1.5)))]
  for destination in ["Outside", "Lobby"] {
    tab.click("Edit door A")
    tab.type("Leads to", destination)
    tab.click("Save")
  }

  door = saved_floor(tab).doors[0]
  expect door.to == :space(1) and door.spot_in(0) == spot(:right, 6) and door.spot_in(1) is none
}

test "a double click on Skip answers only that question" {
  tab = just_measured_a_door()
  tab.double_click("Skip")
  expect question(tab)[1] == "Where does door B lead?"
}

// The sentences on the screen that speak of corners.
fn talk_of_corners(tab: BrowserTab) -> List<Text> {
  tab.texts(css("p, small, li"))
    .flat_map(text => text.split_text(". ").list().map(sentence => "{sentence}"))
    .filter(sentence => sentence.contains("corner") or sentence.contains("diagonal"))
}

test "wherever the page says that a walk is from corner to corner, it's of a door with no spot" {
  tab = hall_with_tables()
  var said = talk_of_corners(tab)
  for button in [
    "Sample code",
    "Edit door A",
    "Cancel",
    "Edit Hall",
    "Save, and add a door here",
    "Yes, measure it",
  ] {
    tab.click(button)
    said.append(talk_of_corners(tab))
  }

  expect Set.of(said).size >= 2
  expect said.filter(
    sentence => not sentence.contains("no spot") and not sentence.contains("isn't placed")
  ) == []
}
