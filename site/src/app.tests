import test_tabs { BrowserTab, css, open_tab, wait }
import ./rules/code { Code }
import ./rules/floor { Floor, Space }
import ./rules/hard_floors
import ./rules/helpers { floor_of, hall_and_passage, largest_floor, school, with_spots }
import ./rules/samples { Sample }
import ./steps {
  advice, bottleneck, carry_out, enter_figure, limit, open_example, tab_showing, toggle_lock,
}

with test_tabs

test "the first screen has a limit, its bottleneck and the changes that would help" {
  tab = open_tab("/")
  expect limit(tab) == "340" and tab.is_visible("The floor area has room for 520")

  // Losing door B, just beyond A, would cost the same. The one nearer the crowd is named.
  expect bottleneck(tab) == [
    "Losing door A",
    "Everyone in Main hall, Meeting room and Kitchen then has to get out by door C (180 people) and door H (160 people).",
    "That keeps out 180 people.",
  ]
  expect advice(tab) == [
    "Add an exit of 900 mm to Main hall",
    "+180",
    "Unlock door G",
    "+120",
    "Widen door C to 1500 mm",
    "+120",
  ]
}

test "a change raises the limit as it said it would, and can be undone and redone" {
  tab = open_tab("/")
  carry_out(tab, "Widen door C to 1500 mm")
  expect limit(tab) == "460"
  tab.click("Undo")
  expect limit(tab) == "340" and tab.is_disabled("Undo")
  tab.click("Redo")
  tab.reload()
  expect limit(tab) == "460"
}

test "a double click tries only the change that was clicked" {
  tab = open_tab("/")
  tab.double_click("Try it: Unlock door G")
  expect limit(tab) == "460" and tab.count(css(".door")) == 8
}

test "with enough ways out, the floor area is the limit" {
  tab = open_tab("/")
  tab.click("Try it: Add an exit of 900 mm to Main hall")
  expect limit(tab) == "520" and bottleneck(tab)[0] == "Only the floor area"
  expect tab.is_visible("None needed")
}

test "rooms that share a corridor share its capacity" {
  tab = open_tab("/")
  open_example(tab, "Chapel Street Studios")
  expect limit(tab) == "240" and tab.is_visible("None found")
  expect bottleneck(tab)[..2] == [
    "The width of Long corridor",
    "Everyone in Large studio and Small studio has to get out by Long corridor (240 people).",
  ]
}

fn rows(tab: BrowserTab) -> List<Text> {
  tab.texts(css(".rooms tbody :is(strong, td:last-child > span)"))
}

test "the bottleneck counts the empty places of a room whose row has a tighter cause" {
  tab = open_tab("/")
  open_example(tab, "Chapel Street Studios")
  toggle_lock(tab, "D")
  expect limit(tab) == "240"
    and bottleneck(tab) == [
      "The width of Long corridor",
      "Everyone in Large studio and Small studio has to get out by Long corridor (240 people).",
      "That keeps out 84 people.",
    ]
  expect rows(tab) == ["180", "The width of Long corridor", "60", "Only one way out, by door E"]
  expect tab.texts(css(".space.pinch .name")) == ["Long corridor"]
  expect tab.has_text(css(".rooms"), "Every route from Small studio goes that way")

  tab.click("Edit Long corridor")
  tab.type("Width (m)", "1.5")
  tab.click("Save")
  expect limit(tab) == "276" and bottleneck(tab)[0] == "Only one way out, by door E"
  expect bottleneck(tab)[2] == "That keeps out 48 people."
}

test "it mentions the rest when some empty places aren't behind the bottleneck" {
  tab = tab_showing(
    floor_of(
      [(:standing, 12, 10), (:standing, 8, 6), (:corridor, 6, 4)],
      [(0, :space(2), 900), (1, :space(2), 900), (2, :outside, 1800), (2, :outside, 1800)],
    )
  )
  expect limit(tab) == "120" and bottleneck(tab)[0] == "Only one way out, by door A"
  expect bottleneck(tab)[2]
    == "That keeps out 180 people. The rooms below show what keeps out the rest."
}

test "of two causes that keep out as many, the bottleneck is the earlier room's" {
  var floor = Floor()
  for name in ["Hall", "Annex"] {
    floor.add_space(Space { name, use: :standing, length: 12, width: 10 })
  }

  // Door A is the annex's, so that the doors' order would give the other answer.
  for room in [1, 0] { floor.add_door(room, :outside, 900) }
  tab = tab_showing(floor)
  expect limit(tab) == "120" and bottleneck(tab)[0] == "Only one way out, by door B"
  expect bottleneck(tab)[2]
    == "That keeps out 180 people. The rooms below show what keeps out the rest."
  expect rows(tab) == ["60", "Only one way out, by door B", "60", "Only one way out, by door A"]
}

test "a store limits those who pass through it, as a corridor does" {
  tab = tab_showing(hall_and_passage(:storage, 0.9))
  expect limit(tab) == "180" and tab.texts(css(".space.pinch .name")) == ["Passage"]
  expect bottleneck(tab)[..2]
    == ["The width of Passage", "Everyone in Hall has to get out by Passage (180 people)."]

  // Wider doors would add nothing to the passage, and a new exit would have to survive its own
  // loss.
  expect tab.texts(css(".changes h3")) == ["None found"]
  tab.click("Full house")
  expect tab.texts(css(".outcome"))
    == ["With no door lost, 180 of 480 people get out, leaving 300 behind."]
}

test "a room's own people don't count against its width" {
  tab = tab_showing(hall_and_passage(:standing, 0.9))
  expect limit(tab) == "190" and tab.texts(css(".space .count")) == ["180 of 480", "10 of 10"]
  expect tab.texts(css(".outcome")) == ["With no door lost, everyone gets out: 190 people."]
}

test "two routes through one doorway are one way out" {
  tab = open_tab("/")
  open_example(tab, "The Cellar Club")
  expect limit(tab) == "60" and advice(tab)[..2] == ["Unlock door E", "+170"]
  expect bottleneck(tab)[..2] == [
    "Only one way out, by door B",
    "Every route from Dance floor and Bar goes that way, and only 60 people may depend on one doorway.",
  ]
}

test "it asks before an example replaces someone's own work" {
  tab = open_tab("/")
  carry_out(tab, "Unlock door G")
  open_example(tab, "The Cellar Club")
  tab.click("Cancel")
  expect limit(tab) == "460"
  open_example(tab, "The Cellar Club")
  tab.click("Replace")
  expect limit(tab) == "60"
}

test "Undo doesn't take back another tab's work" {
  (tab, other) = (open_tab("/"), open_tab("/"))
  carry_out(tab, "Unlock door G")
  carry_out(other, "Widen door C to 1200 mm")
  expect limit(tab) == "520" and tab.is_disabled("Undo")
}

fn saved_and_tried(tab: BrowserTab) -> (Text?, List<Text>) {
  (tab.stored(:local, "survey"), tab.texts(css(".trial li")))
}

// What's saved and tried after a press, which is then undone.
fn state_after(tab: BrowserTab, press: fn()) -> (Text?, List<Text>) {
  press()
  wait(1s)
  state = saved_and_tried(tab)
  tab.click("Undo")
  wait(1s)
  state
}

fn expect_one_change(tab: BrowserTab, target: Str) {
  before = saved_and_tried(tab)
  once = state_after(tab, () => tab.click(target))
  expect once != before and state_after(tab, () => tab.double_click(target)) == once
  expect saved_and_tried(tab) == before
}

// In the first hall, the best change is a new exit both before and after it's made.
test "a double click on any door change does what one click does" {
  set_time_limit(120s)
  tab = tab_showing(
    each(
      floor_of(
        [(:standing, 20, 20)],
        [(0, :outside, 3000), (0, :outside, 3000), (0, :outside, 3000)],
      ),
      Sample.village_hall.floor(),
      Sample.cellar.floor(),
    ),
    code: Code { door_width_each: 10 },
  )
  expect advice(tab).size > 0
  for instruction in tab.texts(css(".changes .instruction")) {
    expect_one_change(tab, "Try it: {instruction}")
  }
}

test "a double click on any answer does what one click does" {
  set_time_limit(120s)
  tab = tab_showing(
    floor_of(
      [(:standing, 10, 10), (:tables, 5, 5)],
      [(0, :unexplored, 900), (1, :unexplored, 900), (1, :unexplored, 900)],
    )
  )
  for answer in [
    "Follow door A", "Into Space 1", "Yes, it's door B", "Follow door C", "Somewhere new",
    "Storage", "Back", "Back", "Outside",
  ] {
    expect_one_change(tab, answer)
    tab.click(answer)
    wait(1s)
  }
}

// A hall has one exit, and all its other doors are unexplored.
fn hall_with_doors(count: Int) -> Floor {
  var floor = floor_of([(:standing, 10, 10)], [(0, :outside, 900)])
  for _ in 1..count { floor.add_door(0, :unexplored, 900) }
  floor
}

test "it doesn't say that no door would help when it couldn't try a new exit" {
  expect advice(tab_showing(hall_with_doors(25))) == ["Add an exit of 900 mm to Space 0", "+120"]
  tab = tab_showing(hall_with_doors(26))
  expect tab.texts(css(".changes p")) == [
    "It wouldn't help to unlock one door, or to make one up to 900 mm wider. It may take a bigger change, two at once, or a wider corridor or room.",
    "A new exit wasn't tried, since a floor can have 26 doors at most.",
  ]
}

// The doors carry 60, 15 and 15, so it takes 1,550 mm more to make up for losing the first.
test "nor when a door would help if it were made wider than it tried" {
  floor =
    floor_of([(:standing, 10, 10)], [(0, :outside, 3000), (0, :outside, 750), (0, :outside, 750)])
  tab = tab_showing(floor, code: Code { door_width_each: 50 })
  expect limit(tab) == "60"
    and tab.texts(css(".changes h3, .changes p")) == [
      "None found",
      "It wouldn't help to unlock one door, to make one up to 900 mm wider, or to add one exit of 900 mm. It may take a bigger change, two at once, or a wider corridor or room.",
    ]
  tab.click("Edit door B")
  tab.type("Clear width (mm)", "2300")
  tab.click("Save")
  expect limit(tab) == "61"
}

test "the largest floor is shown in full" {
  tab = tab_showing(largest_floor(1, 26))
  expect tab.count(css(".space")) == 12 and tab.count(css(".doors tbody tr")) == 26
  expect advice(tab).size > 0 and tab.has_text(css(".changes"), "A new exit wasn't tried")
  tab.click("Lose door Z")
  expect tab.texts(css(".door.lost .letter")) == ["Z"]
}

test "so is one with every door placed, where each wall is tried" {
  set_time_limit(120s)
  tab = tab_showing(with_spots(largest_floor(1, 25), 1, 4))
  expect tab.count(css(".plans .plan")) == 12 and advice(tab).size > 0
  expect advice(tab).count(text => text.starts_with("Add an exit") and text.ends_with("wall")) == 1
}

test "a floor that once froze the page is settled, with its door changes" {
  set_time_limit(120s)
  (floor, code) = hard_floors.half_people()
  tab = tab_showing(floor, code: code)
  expect limit(tab) == "1,249" and advice(tab).size == 6
}

test "if the search gives up, the page gives no limit, and the floor can still be changed" {
  set_time_limit(5m)
  (floor, code) = hard_floors.tangle(717)
  tab = tab_showing(floor, code: code)
  expect tab.has_text(css(".results > .alert"), "The limit couldn't be worked out")
  expect tab.count(css(".limit, .schedule")) == 0 and tab.count(css(".space")) == 12
  expect tab.texts(css(".outcome")) == ["No limit was found, so the rooms are shown empty."]
  tab.click("Full house")
  expect tab.has_text(css(".outcome"), "With no door lost")

  // The limit is then settled, but there aren't enough steps to try every door.
  enter_figure(tab, "May depend on one doorway (people)", "713")
  expect limit(tab) == "4,647" and tab.count(css(".results > .alert")) == 0
  expect tab.texts(css(".changes h3")) == ["Couldn't be worked out"]
}

test "saved text that can't be read is reported, and the page still works" {
  tab = open_tab("/")
  tab.store(:local, "survey", "not a survey")
  tab.reload()
  expect tab.has_text(css(".page > .alert"), "couldn't be read")
  carry_out(tab, "Unlock door G")
  expect limit(tab) == "460" and tab.count(css(".page > .alert")) == 0
}

test "the inspection goes on when the browser won't save it" {
  tab = open_tab("/")
  tab.set_storage_full(true)
  carry_out(tab, "Unlock door G")
  expect limit(tab) == "460"
}

test "it fits a phone" {
  tab = open_tab("/")
  tab.resize(360, 740)
  expect not tab.overflows_horizontally(css("html"))
  tab.click("Sample code")
  expect not tab.overflows_horizontally(css("html"))
}

test "random use never breaks the page" {
  set_time_limit(120s)
  tab = open_tab("/")
  tab.run_random_steps(60)
}

test "nor does random use of a floor whose doors are placed" {
  set_time_limit(120s)
  tab_showing(school()).run_random_steps(60)
}
