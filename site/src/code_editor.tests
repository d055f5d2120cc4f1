import test_tabs { css, open_tab }
import ./rules/helpers { hall_of, spot }
import ./steps { bottleneck, enter_figure, limit, open_example, question, tab_showing, walks }

with test_tabs

test "each figure changes the limit, and the sample figures can be restored" {
  tab = open_tab("/")
  cases = [
    // Doors C and H carry 112 and 100.
    ("Door width per person (mm)", "8", "212"),
    // With door C lost, the foyer carries 150 and the passage 70.
    ("Corridor width per person (mm)", "20", "220"),
    // Door H no longer counts, which leaves door C.
    ("Narrowest door that counts (mm)", "801", "180"),
    // No door needs a spare, and with all of them open there is room for everyone.
    ("May depend on one doorway (people)", "500", "520"),
    // The hall is 23.4 m across, which leaves the meeting room and the kitchen.
    ("Longest walk to an exit (m)", "23", "40"),
    ("Standing crowd (m²)", "2", "160"),
  ]

  for (label, figure, expected) in cases {
    enter_figure(tab, label, figure)
    expect limit(tab) == expected
    tab.click("Restore the sample figures")
    expect limit(tab) == "340"
  }
}

test "the code is kept for the next floor" {
  tab = open_tab("/")
  enter_figure(tab, "Longest dead end (m)", "16.5")
  open_example(tab, "The Cellar Club")
  expect bottleneck(tab)[..2] == [
    "The dead end at Dance floor",
    "It's 16.6 m to an exit or a choice of routes, and the code allows 16.5 m. Placing the doors may shorten this.",
  ]
}

test "a figure that makes no sense changes nothing" {
  tab = open_tab("/")
  for figure in ["0", "", "lots", "-5"] { enter_figure(tab, "Door width per person (mm)", figure) }
  expect limit(tab) == "340" and tab.is_disabled("Undo")
  expect tab.value("Door width per person (mm)") == "5.0"
}

test "a new floor shows its first question, and a look at the code keeps a half-typed answer" {
  tab = open_tab("/")
  tab.click("Sample code")
  tab.click("New floor")
  expect question(tab)[1] == "What's this space used for?"
  tab.click("Tables")
  tab.type("Length (m)", "12")
  enter_figure(tab, "Tables (m²)", "1")
  tab.click("Walk-through")
  tab.type("Width (m)", "5")
  expect tab.is_visible("Its area has room for 60 people.")
}

// The hall is 18.9 m from corner to corner.
test "the hint about walking gives the rule that the report follows" {
  tab = tab_showing(hall_of(:tables, 16, 10, 900, [spot(:top, 8)]))
  tab.click("Sample code")
  expect walks(tab) == ["12.9 m"]
  expect tab.has_text(
    css(".code"),
    "Walks go in straight legs, and from corner to corner only where a door isn't placed.",
  )
}
