import test_tabs { BrowserTab, css, open_blank_tab, wait }
import ./rules/helpers { hall_and_passage }
import ./steps { enter_figure, limit, tab_showing }

with test_tabs

fn set_passage_width(tab: BrowserTab, width: Str) {
  tab.click("Edit Passage")
  tab.type("Width (m)", width)
  tab.click("Save")
}

test "a side and a width per person take two decimals, and people round down" {
  tab = tab_showing(hall_and_passage(:corridor, 0.9))
  set_passage_width(tab, "1.05")
  expect limit(tab) == "210"
  enter_figure(tab, "Corridor width per person (mm)", "5.08")
  expect limit(tab) == "206"
  tab.reload()
  tab.set_printing(true)
  expect limit(tab) == "206"
    and tab.has_text(css(".page > footer"), "needs 5.0 mm of door and 5.08 mm of corridor")
}

test "a third decimal is refused, with a sentence that asks for two" {
  tab = tab_showing(hall_and_passage(:corridor, 0.9))
  set_passage_width(tab, "1.055")
  expect tab.has_text(css("dialog"), "Give a length from 0.5 to 200 m, with two decimals at most.")
  expect limit(tab) == "180"
}

test "the second decimal is shown unless it's zero, and the inspector's own decimal mark is read" {
  tab = open_blank_tab()
  tab.set_language("fr")
  tab.visit("/")
  tab.click("Edit Kitchen")
  tab.type("Width (m)", "4,05")
  tab.click("Save")
  expect tab.texts(css(".rooms tbody small"))[2] == "Workplace, 6.0 × 4.05 m"
  tab.click("Edit Kitchen")
  expect [tab.value("Length (m)"), tab.value("Width (m)")] == ["6.0", "4.05"]
}

// Figures that a field takes, and figures that are just beyond its range or too fine for it.
table Rule   | taken: Str     | refused: Str        | allowed: Str {
  side       | "0.5 200 1.05" | "0.49 200.01 1.055" | "a length from 0.5 to 200 m, with two decimals at most"
  door       | "300 6000"     | "299 6001 900.5"    | "a width from 300 to 6000 mm, in whole millimeters"
  width_each | "1 50 5.08"    | "0.99 50.01 5.085"  | "a width from 1 to 50 mm, with two decimals at most"
  area       | "0.2 100 0.55" | "0.19 100.01 0.555" | "an area from 0.2 to 100 m², with two decimals at most"
  walk       | "1 500 45.5"   | "0.9 500.1 45.05"   | "a distance from 1 to 500 m, with one decimal at most"
  people     | "0 1000"       | "-1 1001 60.5"      | "a whole number from 0 to 1000"
}

fn rule_for(label: Str) -> Rule {
  if label.starts_with("Longest") { return :walk }
  if label.ends_with("person (mm)") { return :width_each }
  if label.ends_with("(mm)") { return :door }
  if label.ends_with("(m²)") { return :area }
  if label.ends_with("(m)") { :side } else { :people }
}

test "every field takes its whole range, and says what's allowed when it refuses a figure" {
  set_time_limit(120s)
  (opener, labels) = each(
    ("Sample code", ".figure-row > span"),
    ("Edit Passage", ".sides label"),
    ("Edit door A", "dialog label:has([inputmode])"),
  )
  tab = tab_showing(hall_and_passage(:corridor, 0.9))
  tab.click(opener)
  expect tab.count(css(labels)) > 0
  for label in tab.texts(css(labels)) {
    rule = rule_for(label)
    for figure in "{rule.refused} {rule.taken}".words() {
      is_refused = rule.refused.words().list().has(figure)

      // This closes a dialog that refused the last figure, and lets a toast go.
      tab.press("escape")
      wait(15s)
      before = tab.stored(:local, "survey")
      tab.click(opener)
      tab.type(label, figure)
      tab.press("enter")
      expect tab.has_text(css("body"), "Give {rule.allowed}.") == is_refused
      expect (tab.stored(:local, "survey") == before) == is_refused
    }
  }
}
