import test_tabs { css }
import ../steps { block, blocks, open_with }

with test_tabs

test "Escape on a button of Add icons asks before it throws away what was pasted" {
  set_time_limit(120s)
  tab = open_with(blocks())
  tab.click("Add icons")
  tab.type("SVG", block(9.0) + block(6.0))
  tab.press_in("Cancel", "escape")
  expect tab.is_visible("Discard your changes?")
  tab.click("Keep editing")
  expect tab.is_enabled("Add 2 icons")
  tab.click("Cancel")
  expect tab.count(css("dialog")) == 0
  tab.click("Add icons")
  tab.press_in("Cancel", "escape")
  expect tab.count(css("dialog")) == 0
}
