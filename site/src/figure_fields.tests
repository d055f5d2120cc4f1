import test_tabs { BrowserTab, css, open_tab }
import ./rules/helpers { hall_and_passage }
import ./steps { limit, tab_showing }

with test_tabs

fn set_passage_width(tab: BrowserTab, width: Str) {
  tab.click("Edit Passage")
  tab.type("Width (m)", width)
  tab.click("Save")
}

test "a side and a width per person take two decimals, and people round down" {
  tab = tab_showing(hall_and_passage(:corridor, 0.9))
  set_passage_width(tab, "1.05")
  expect limit(tab) == "210"
  tab.click("Sample code")
  tab.type("Corridor width per person (mm)", "5.08")
  tab.press("enter")
  expect limit(tab) == "206"
  tab.reload()
  tab.set_printing(true)
  expect limit(tab) == "206"
    and tab.has_text(css(".page > footer"), "needs 5.0 mm of door and 5.08 mm of corridor")
}

test "a third decimal is refused, with a sentence that asks for two" {
  tab = tab_showing(hall_and_passage(:corridor, 0.9))
  set_passage_width(tab, "1.055")
  expect tab.has_text(css("dialog"), "Give a length from 0.5 to 200 m, with two decimals at most.")
  expect limit(tab) == "180"
}
