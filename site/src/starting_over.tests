import test_tabs { open_tab }
import ./steps { carry_out, limit, open_example }

test "it asks before an example replaces someone's own work" with test_tabs {
  tab = open_tab("/")
  carry_out(tab, "Unlock door G")
  open_example(tab, "The Cellar Club")
  tab.click("Cancel")
  expect limit(tab) == "460"
  open_example(tab, "The Cellar Club")
  tab.click("Replace")
  expect limit(tab) == "60"
}

test "two codes have a figure that differs unless they're the same" (one: Code, other: Code) {
  expect figures_that_differ(one, other).is_empty() == (one == other)
  expect figures_that_differ(one, one).is_empty()
}
