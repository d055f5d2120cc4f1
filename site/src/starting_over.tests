import test_tabs { open_tab }
import ./steps { carry_out, limit, open_example }

with test_tabs

test "it asks before an example replaces someone's own work" {
  tab = open_tab("/")
  carry_out(tab, "Unlock door G")
  open_example(tab, "The Cellar Club")
  tab.click("Cancel")
  expect limit(tab) == "460"
  open_example(tab, "The Cellar Club")
  tab.click("Replace")
  expect limit(tab) == "60"
}
