// The survey that the browser keeps.
import test_tabs { css, open_tab }
import ./steps { carry_out, limit }

with test_tabs

test "Undo doesn't take back another tab's work" {
  (tab, other) = (open_tab("/"), open_tab("/"))
  carry_out(tab, "Unlock door G")
  carry_out(other, "Widen door C to 1200 mm")
  expect limit(tab) == "520" and tab.is_disabled("Undo")
}

test "saved text that can't be read is reported, and the page still works" {
  tab = open_tab("/")
  tab.store(:local, "survey", "not a survey")
  tab.reload()
  expect tab.has_text(css(".page > .alert"), "couldn't be read")
  carry_out(tab, "Unlock door G")
  expect limit(tab) == "460" and tab.count(css(".page > .alert")) == 0
}

test "the inspection goes on when the browser won't save it" {
  tab = open_tab("/")
  tab.set_storage_full(true)
  carry_out(tab, "Unlock door G")
  expect limit(tab) == "460"
}
