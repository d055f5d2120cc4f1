import test_tabs { BrowserTab, css, open_tab }
import ../rules/helpers { hall_of, school, spot }
import ../steps { tab_showing }

with test_tabs

fn captions(tab: BrowserTab) -> List<Text> { tab.texts(css(".plans figcaption")) }

test "the printout has a plan of each space with a placed door" {
  tab = tab_showing(school())
  tab.resize(718, 1047)
  tab.set_printing(true)
  expect captions(tab)
    == ["Corridor 42.0 × 2.4 m"] + List.filled_by(6, index => "Class {index + 1} 8.0 × 7.0 m")
  expect tab.texts(css(".plan text")).join("") == "ABCDEFGH" + "CDEFGH"
  expect tab.texts(css(".plan li"))[1..3] == ["B right 1.2 m", "C top 7.0 m"]
  expect not tab.overflows_horizontally(css("html, .plans"))
}

test "a space with no placed door has none" {
  var floor = school()
  floor.place_door(3, 2, none)
  expect captions(tab_showing(floor))[1..3] == ["Class 1 8.0 × 7.0 m", "Class 3 8.0 × 7.0 m"]
  expect open_tab("/", browser: "another").count(css(".plans")) == 0
}

test "a tried exit is marked as tried" {
  tab = tab_showing(hall_of(:tables, 16, 10, 900, [spot(:top, 1.03)]))
  tab.click(css(".changes button"))
  expect tab.texts(css(".plan li")) == ["A top 1.03 m", "B right 5.0 m (tried)"]
  expect tab.texts(css(".mark.tried text")) == ["B"]
  tab.click("Put it back")
  expect tab.texts(css(".plan li")) == ["A top 1.03 m"]
}

test "on a phone, a plan's letters are full size" {
  tab = tab_showing(school())
  tab.resize(390, 800)
  letters = tab.bounding_boxes(css(".plan circle"))
  expect letters.size == 14 and letters.all(box => box.width >= 21.0 and box.x + box.width < 390.0)
  expect not tab.overflows_horizontally(css("html"))
}
