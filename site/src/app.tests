// The page as a whole. Each subject has its own tests, and steps.tests has what they share.
import test_tabs { css, open_tab }
import ./rules/helpers { school }
import ./steps { advice, bottleneck, describe, limit, record_door, tab_showing }

with test_tabs

test "the first screen has a limit, its bottleneck and the changes that would help" {
  tab = open_tab("/")
  expect limit(tab) == "340" and tab.is_visible("The floor area has room for 520")

  // Losing door B, just beyond A, would cost the same. The one nearer the crowd is named.
  expect bottleneck(tab) == [
    "Losing door A",
    "Everyone in Main hall, Meeting room and Kitchen then has to get out by door C (180 people) and door H (160 people).",
    "That keeps out 180 people.",
  ]
  expect advice(tab) == [
    "Add an exit of 900 mm to Main hall",
    "+180",
    "Unlock door G",
    "+120",
    "Widen door C to 1500 mm",
    "+120",
  ]
}

test "README.md's walk-through runs as it's shown" {
  tab = open_tab("/")
  tab.click("Start a walk-through")
  describe(tab, "Standing crowd", "Hall", "12", "10")
  record_door(tab, "1200", "Outside")
  record_door(tab, "900", "Somewhere new")
  describe(tab, "Corridor", "Lobby", "4", "2")
  record_door(tab, "1200", "Outside")
  for _ in 0..2 { tab.click("No more doors here") }
  expect tab.texts(css(".limit > *"))
    == ["Headcount limit", "180", "The floor area has room for 240"]
  expect bottleneck(tab)[..2]
    == ["Losing door A", "Everyone in Hall then has to get out by door B (180 people)."]
  expect advice(tab)[..2] == ["Widen door B to 1200 mm", "+60"]
  tab.click("Try it: Widen door B to 1200 mm")
  expect limit(tab) == "240"
}

test "it fits a phone" {
  tab = open_tab("/")
  tab.resize(360, 740)
  expect not tab.overflows_horizontally(css("html"))
  tab.click("Sample code")
  expect not tab.overflows_horizontally(css("html"))
}

test "random use never breaks the page" {
  set_time_limit(120s)
  tab = open_tab("/")
  tab.run_random_steps(60)
}

test "nor does random use of a floor whose doors are placed" {
  set_time_limit(120s)
  tab_showing(school()).run_random_steps(60)
}
