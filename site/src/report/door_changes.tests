// What the page gives as the best door changes.
import test_tabs { css, open_tab }
import ../rules/code { Code }
import ../rules/floor { Floor }
import ../rules/helpers { floor_of }
import ../steps { advice, bottleneck, carry_out, limit, tab_showing }

with test_tabs

test "a change raises the limit as it said it would, and can be undone and redone" {
  tab = open_tab("/")
  carry_out(tab, "Widen door C to 1500 mm")
  expect limit(tab) == "460"
  tab.click("Undo")
  expect limit(tab) == "340" and tab.is_disabled("Undo")
  tab.click("Redo")
  tab.reload()
  expect limit(tab) == "460"
}

test "with enough ways out, the floor area is the limit" {
  tab = open_tab("/")
  tab.click("Try it: Add an exit of 900 mm to Main hall")
  expect limit(tab) == "520" and bottleneck(tab)[0] == "Only the floor area"
  expect tab.is_visible("None needed")
}

// A hall has one exit, and all its other doors are unexplored.
fn hall_with_doors(count: Int) -> Floor {
  var floor = floor_of([(:standing, 10, 10)], [(0, :outside, 900)])
  for _ in 1..count { floor.add_door(0, :unexplored, 900) }
  floor
}

test "it doesn't say that no door would help when it couldn't try a new exit" {
  expect advice(tab_showing(hall_with_doors(25))) == ["Add an exit of 900 mm to Space 0", "+120"]
  tab = tab_showing(hall_with_doors(26))
  expect tab.texts(css(".changes p")) == [
    "It wouldn't help to unlock one door, or to make one up to 900 mm wider. It may take a bigger change, two at once, or a wider corridor or room.",
    "A new exit wasn't tried, since a floor can have 26 doors at most.",
  ]
}

// The doors carry 60, 15 and 15, so it takes 1,550 mm more to make up for losing the first.
test "nor when a door would help if it were made wider than it tried" {
  floor =
    floor_of([(:standing, 10, 10)], [(0, :outside, 3000), (0, :outside, 750), (0, :outside, 750)])
  tab = tab_showing(floor, code: Code { door_width_each: 50 })
  expect limit(tab) == "60"
    and tab.texts(css(".changes h3, .changes p")) == [
      "None found",
      "It wouldn't help to unlock one door, to make one up to 900 mm wider, or to add one exit of 900 mm. It may take a bigger change, two at once, or a wider corridor or room.",
    ]
  tab.click("Edit door B")
  tab.type("Clear width (mm)", "2300")
  tab.click("Save")
  expect limit(tab) == "61"
}
