import test_tabs { css, open_tab }

with test_tabs

test "the first visit has a generated set, with its closest pair in the spotlight" {
  tab = open_tab("/")
  expect tab.is_visible("28 icons") and tab.count(css(".tile")) == 28
  expect tab.texts(css(".spotlight b")) == ["hexagon-check", "hexagon-lines", "12 px"]
}
