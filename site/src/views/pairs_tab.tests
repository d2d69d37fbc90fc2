import test_tabs { css, wait }
import ../steps { blocks, flash_time, go_to, judge, open_with, to_redraw }

with test_tabs

test "every pair that shares a screen is listed, closest first" {
  tab = open_with(blocks())
  judge(tab, ["distinct"])
  go_to(tab, "Pairs")
  expect tab.is_visible("7 pairs seen together")
  expect tab.texts(css("tbody tr:first-child td"))
    == ["wide and medium", "Toolbar", "16 px", "92%", "Distinct", "Flash"]
  expect tab.texts(css("tbody tr:last-child td"))[..3] == ["sliver and twin", "Dock", "32 px"]
  expect tab.texts(css(".verdict"))[..3] == ["Distinct", "To review", "Not close"]
}

test "a verdict can be changed, and a distant pair can be judged" {
  tab = open_with(blocks())
  judge(tab, ["distinct", "distinct"])
  for names in ["wide and medium", "wide and sliver"] {
    go_to(tab, "Pairs")
    tab.click("Flash {names} at 16 px")
    wait(flash_time)
    tab.press("c")
  }

  expect to_redraw(tab) == ["wide"] and tab.is_visible("In 2 confusable pairs")
}
