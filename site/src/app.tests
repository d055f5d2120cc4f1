import test_tabs { css, open_tab }
import ./steps { advice, bottleneck, limit, open_example }

with test_tabs

test "the first screen has a limit, its bottleneck and the changes that would help" {
  tab = open_tab("/")
  expect limit(tab) == "340" and tab.is_visible("The floor area has room for 520")

  // Losing door B, just beyond A, would cost the same. The one nearer the crowd is named.
  expect bottleneck(tab) == [
    "Losing door A",
    "Everyone in Main hall, Meeting room and Kitchen then has to get out by door C (180 people) and door H (160 people).",
    "That keeps out 180 people.",
  ]
  expect advice(tab) == [
    "Add an exit of 900 mm to Main hall",
    "+180",
    "Unlock door G",
    "+120",
    "Widen door C to 1500 mm",
    "+120",
  ]
}

test "a change raises the limit as it said it would, and can be undone and redone" {
  tab = open_tab("/")
  tab.click("Try it: Widen door C to 1500 mm")
  expect limit(tab) == "460"
  tab.click("Undo")
  expect limit(tab) == "340" and tab.is_disabled("Undo")
  tab.click("Redo")
  tab.reload()
  expect limit(tab) == "460"
}

test "with enough ways out, the floor area is the limit" {
  tab = open_tab("/")
  tab.click("Try it: Add an exit of 900 mm to Main hall")
  expect limit(tab) == "520" and bottleneck(tab)[0] == "Only the floor area"
  expect tab.is_visible("None needed")
}

test "rooms that share a corridor share its capacity" {
  tab = open_tab("/")
  open_example(tab, "Chapel Street Studios")
  expect limit(tab) == "240" and tab.is_visible("No one door would help")
  expect bottleneck(tab)[..2] == [
    "The width of Long corridor",
    "Everyone in Large studio and Small studio has to get out by Long corridor (240 people).",
  ]
}

test "two routes through one doorway are one way out" {
  tab = open_tab("/")
  open_example(tab, "The Cellar Club")
  expect limit(tab) == "60" and advice(tab)[..2] == ["Unlock door E", "+170"]
  expect bottleneck(tab)[..2] == [
    "Only one way out, by door B",
    "Every route from Dance floor and Bar goes that way, and only 60 people may depend on one doorway.",
  ]
}

test "it asks before an example replaces someone's own work" {
  tab = open_tab("/")
  tab.click("Try it: Unlock door G")
  open_example(tab, "The Cellar Club")
  tab.click("Cancel")
  expect limit(tab) == "460"
  open_example(tab, "The Cellar Club")
  tab.click("Replace")
  expect limit(tab) == "60"
}

test "Undo doesn't take back another tab's work" {
  (tab, other) = (open_tab("/"), open_tab("/"))
  tab.click("Try it: Unlock door G")
  other.click("Try it: Widen door C to 1200 mm")
  expect limit(tab) == "520" and tab.is_disabled("Undo")
}
