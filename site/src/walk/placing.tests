import test_tabs { BrowserTab, css }
import ../rules/helpers { hall_of, school, sports_hall, spot }
import ../steps { bottleneck, enter_spot, limit, saved_floor, tab_showing, walks }

with test_tabs

fn clear_spot(tab: BrowserTab, door: Str, space: Str) {
  tab.click("Edit door {door}")
  tab.type("Wall in {space}", "Not placed")
  tab.click("Save")
}

test "a spot is cleared from the map, on either side of its door, and Undo brings it back" {
  tab = tab_showing(school())
  clear_spot(tab, "D", "Class 2")
  expect walks(tab)[1] == "31.8 m" and limit(tab) == "168"
  tab.click("Undo")
  expect saved_floor(tab) == school()
  clear_spot(tab, "D", "Corridor")
  expect walks(tab)[1] == "52.0 m" and limit(tab) == "140"
  expect bottleneck(tab)[1]
    == "The nearest exit is 52.0 m away, and the code allows 45.0 m. Placing the doors may shorten this."
}

fn hall_with_tables() -> BrowserTab {
  var floor = hall_of(:tables, 16, 10, 900, [])
  floor.add_door(0, :outside, 900)
  tab_showing(floor)
}

test "a spot is given and moved from the map, and the plan follows it before it's saved" {
  tab = hall_with_tables()
  tab.click("Edit door A")
  expect tab.is_visible(css("dialog .plan svg")) and tab.count(css(".mark")) == 0
  enter_spot(tab, "Hall", "Top 1.04")
  expect tab.texts(css("dialog .mark.chosen text, dialog .plan li")) == ["A", "A top 1.04 m"]
  expect limit(tab) == "0"
  tab.click("Save")
  expect walks(tab) == ["18.0 m"] and limit(tab) == "60"
  tab.click("Edit door A")
  tab.type("Distance in Hall (m)", "1.03")
  tab.click("Save")
  expect limit(tab) == "0"
    and bottleneck(tab)[1]
      == "It's 18.1 m to an exit or a choice of routes, and the code allows 18.0 m."
}

test "a spot that's off its wall or too fine is refused, with what's allowed" {
  (typed, most) =
    each(("Top 16.01", "16.0"), ("Left 10.01", "10.0"), ("Top 1.035", "16.0"), ("Right -1", "10.0"))
  tab = hall_with_tables()
  tab.click("Edit door A")
  enter_spot(tab, "Hall", typed)
  tab.click("Save")
  expect tab.texts(css("dialog [role=alert]"))
    == ["Give a distance from 0 to {most} m, with two decimals at most."]
  expect tab.is_disabled("Undo")
}

test "either end of a wall is allowed, and a distance is judged again when the wall changes" {
  tab = hall_with_tables()
  tab.click("Edit door A")
  enter_spot(tab, "Hall", "Left 0")
  expect tab.texts(css("dialog .plan li")) == ["A left 0.0 m"]
  enter_spot(tab, "Hall", "Top 16")
  tab.type("Wall in Hall", "Right")
  tab.click("Save")
  expect tab.has_text(css("dialog"), "from 0 to 10.0 m") and tab.is_disabled("Undo")
  tab.type("Wall in Hall", "Bottom")
  tab.click("Save")
  expect saved_floor(tab).doors[0].from_spot == spot(:bottom, 16)
}

test "a door that's pointed at another space doesn't take its spot along, and can be given one" {
  tab = tab_showing(school())
  tab.click("Edit door A")
  tab.type("Leads to", "Class 1")

  // The interview has yet to ask whether it's door C.
  expect tab.texts(css("dialog figcaption b")) == ["Corridor"]
  tab.click("Cancel")
  tab.click("Edit door C")
  tab.click("Remove")
  tab.click("Edit door D")
  tab.type("Leads to", "Class 1")
  expect tab.texts(css("dialog figcaption b")) == ["Corridor", "Class 1"]
  expect tab.value("Wall in Class 1") == ""
  enter_spot(tab, "Class 1", "Left 2")
  tab.click("Save")
  door = saved_floor(tab).doors[2]
  expect door.spot_in(0) == spot(:top, 21) and door.spot_in(1) == spot(:left, 2)
}

test "a resize says which doors lost their spots, and one Undo brings them back" {
  tab = tab_showing(sports_hall())
  expect limit(tab) == "1,760" and walks(tab) == ["13.7 m"] and tab.count(css(".cautions")) == 0
  for length in ["35", "30"] {
    expect tab.count(css(".toast")) == 0
    tab.click("Edit Hall")
    tab.type("Length (m)", length)
    tab.click("Save")
    if length == "35" { tab.click("Undo") }
  }

  expect tab.has_text(css(".toast"), "Doors C and F lost their spots in Hall")
  expect limit(tab) == "1,320" and walks(tab) == ["14.9 m"]
  tab.click("Undo")
  expect saved_floor(tab) == sports_hall()
}
