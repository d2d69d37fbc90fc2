import test_tabs { css }
import ../steps { blocks, judge, open_with, to_redraw }

with test_tabs

test "the icon that's in both confusable pairs is the whole list" {
  tab = open_with(blocks())
  expect to_redraw(tab).is_empty() and tab.is_visible("Nothing to redraw yet")
  judge(tab, ["confusable", "confusable"])
  expect to_redraw(tab) == ["medium"] and tab.texts(css(".count")) == ["1"]
  expect tab.is_visible("Redraw 1 icon to cover 2 confusable pairs")
  expect tab.texts(css(".partners p")) == ["wide at 16 px on Toolbar", "narrow at 16 px on Toolbar"]
}

test "distinct pairs need no redraw" {
  tab = open_with(blocks())
  judge(tab, ["distinct", "distinct"])
  expect to_redraw(tab).is_empty() and tab.is_visible("Nothing to redraw")
}

test "the list works around locks, and reports a pair that's all locked" {
  tab = open_with(blocks())
  judge(tab, ["confusable", "confusable"])
  expect to_redraw(tab) == ["medium"]
  tab.click("Lock medium")
  expect to_redraw(tab) == ["wide", "narrow"] and tab.count(css(".stuck")) == 0
  tab.click("Lock wide")
  expect to_redraw(tab) == ["narrow"] and tab.texts(css(".count")) == ["2"]
  expect tab.texts(css(".stuck p")) == ["wide and medium at 16 px on Toolbar"]

  tab.click("Copy the list")
  expect tab.copied() == """
    Redraw 1 icon to cover 1 of 2 confusable pairs
    - narrow: looks like medium at 16 px on Toolbar
    Confusable, but both locked: wide and medium at 16 px on Toolbar
    """

  tab.click("Lock narrow")
  expect tab.is_visible("Locks leave nothing to redraw") and tab.count(css(".stuck p")) == 2
  tab.click("Unlock wide")
  expect to_redraw(tab) == ["wide"]
  tab.click(css(".partners button"))
  expect to_redraw(tab) == ["medium"]
}
