// The page with the largest floors, and with those that make the search longest.
import test_tabs { css }
import ./rules/hard_floors
import ./rules/helpers { largest_floor, with_spots }
import ./steps { advice, enter_figure, limit, tab_showing }

with test_tabs

test "the largest floor is shown in full" {
  tab = tab_showing(largest_floor(1, 26))
  expect tab.count(css(".space")) == 12 and tab.count(css(".doors tbody tr")) == 26
  expect advice(tab).size > 0 and tab.has_text(css(".changes"), "A new exit wasn't tried")
  tab.click("Lose door Z")
  expect tab.texts(css(".door.lost .letter")) == ["Z"]
}

test "so is one with every door placed, where each wall is tried" {
  set_time_limit(120s)
  tab = tab_showing(with_spots(largest_floor(1, 25), 1, 4))
  expect tab.count(css(".plans .plan")) == 12 and advice(tab).size > 0
  expect advice(tab).count(text => text.starts_with("Add an exit") and text.ends_with("wall")) == 1
}

test "a floor that once froze the page is settled, with its door changes" {
  set_time_limit(120s)
  (floor, code) = hard_floors.half_people()
  tab = tab_showing(floor, code: code)
  expect limit(tab) == "1,249" and advice(tab).size == 6
}

test "if the search gives up, the page gives no limit, and the floor can still be changed" {
  set_time_limit(5m)
  (floor, code) = hard_floors.tangle(717)
  tab = tab_showing(floor, code: code)
  expect tab.has_text(css(".results > .alert"), "The limit couldn't be worked out")
  expect tab.count(css(".limit, .schedule")) == 0 and tab.count(css(".space")) == 12
  expect tab.texts(css(".outcome")) == ["No limit was found, so the rooms are shown empty."]
  tab.click("Full house")
  expect tab.has_text(css(".outcome"), "With no door lost")

  // The limit is then settled, but there aren't enough steps to try every door.
  enter_figure(tab, "May depend on one doorway (people)", "713")
  expect limit(tab) == "4,647" and tab.count(css(".results > .alert")) == 0
  expect tab.texts(css(".changes h3")) == ["Couldn't be worked out"]
}
