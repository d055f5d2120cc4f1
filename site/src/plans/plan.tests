import test_tabs { BrowserTab, css, open_tab }
import ../rules/code { Code }
import ../rules/floor { Door }
import ../rules/helpers { hall_of, school, sports_hall_with_two_unlocked, spot }
import ../steps { print, tab_showing }

with test_tabs

fn captions(tab: BrowserTab) -> List<Text> { tab.texts(css(".plans figcaption")) }

test "the printout has a plan of each space with a placed door" {
  tab = tab_showing(school())
  print(tab, :report)
  expect captions(tab)
    == ["Corridor 42.0 × 2.4 m"] + List.filled_by(6, index => "Class {index + 1} 8.0 × 7.0 m")
  expect tab.texts(css(".plan text")).join("") == "ABCDEFGH" + "CDEFGH"
  expect tab.texts(css(".plan li"))[1..3] == ["B right 1.2 m", "C top 7.0 m"]
  expect not tab.overflows_horizontally(css("html, .plans"))
}

test "a space with no placed door has none" {
  var floor = school()
  floor.place_door(3, 2, none)
  expect captions(tab_showing(floor))[1..3] == ["Class 1 8.0 × 7.0 m", "Class 3 8.0 × 7.0 m"]
  expect open_tab("/", browser: "another").count(css(".plans")) == 0
}

test "a tried exit is marked as tried" {
  tab = tab_showing(hall_of(:tables, 16, 10, 900, [spot(:top, 1.03)]))
  tab.click(css(".changes button"))
  expect tab.texts(css(".plan li")) == ["A top 1.03 m", "B right 5.0 m (tried)"]
  expect tab.texts(css(".mark.tried text")) == ["B"]
  tab.click("Put it back")
  expect tab.texts(css(".plan li")) == ["A top 1.03 m"]
}

fn crossed_out(tab: BrowserTab, within: Str) -> Text {
  tab.texts(css("{within} .mark:has(.cross) text")).join("")
}

test "a door that isn't usable is crossed out, with the doors table's reason" {
  tab = tab_showing(sports_hall_with_two_unlocked())
  for is_printing in [true, false] {
    tab.set_printing(is_printing)
    expect crossed_out(tab, ".plans") == "BCEF" and tab.is_visible(css(".cross"))
    expect tab.texts(css(".plan li"))[..2] == ["A top 5.0 m", "B top 20.0 m (locked)"]
  }

  tab.click("Edit door B")
  tab.click("Locked or blocked")
  tab.type("Clear width (mm)", "749")
  tab.click("Save")
  expect crossed_out(tab, ".plans") == "BCEF"
  expect tab.texts(css(".plan li"))[1] == "B top 20.0 m (too narrow)"
}

test "so is an unexplored one, and the code says what's too narrow" {
  var floor = school()
  floor.set_door(0, Door { ..floor.doors[0], to: :unexplored })
  tab = tab_showing(floor, code: Code { narrowest_door: 901 })
  expect crossed_out(tab, ".plans") == "ACDEFGH" + "CDEFGH"
  expect tab.texts(css(".plan li"))[..3]
    == ["A left 1.2 m (unexplored)", "B right 1.2 m", "C top 7.0 m (too narrow)"]
}

test "in a door's dialog, the cross follows the form before it's saved" {
  tab = tab_showing(sports_hall_with_two_unlocked())
  tab.click("Edit door B")
  expect crossed_out(tab, "dialog") == "BCEF"
  tab.click("Locked or blocked")
  expect crossed_out(tab, "dialog") == "CEF" and crossed_out(tab, ".plans") == "BCEF"
  tab.type("Clear width (mm)", "749")
  expect tab.texts(css("dialog .plan li"))[1] == "B top 20.0 m (too narrow)"
}

test "a door whose unlocking is tried is marked as tried, and not as locked" {
  tab = tab_showing(sports_hall_with_two_unlocked())
  tab.click("Try it: Unlock door B")
  expect crossed_out(tab, ".plans") == "CEF"
  expect tab.texts(css(".plan li"))[1] == "B top 20.0 m (tried)"
}

test "on a phone, a plan's letters are full size" {
  tab = tab_showing(school())
  tab.resize(390, 800)
  letters = tab.bounding_boxes(css(".plan circle"))
  expect letters.size == 14 and letters.all(box => box.width >= 21.0 and box.x + box.width < 390.0)
  expect not tab.overflows_horizontally(css("html"))
}
