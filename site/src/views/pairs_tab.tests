import test_tabs { css, wait }
import ../art/likeness { Looks }
import ../art/svg
import ../steps {
  block, blocks, blocks_at_four_sizes, even_sizes, flash_time, go_to, judge, open_with, to_redraw,
}

with test_tabs

test "every pair that shares a screen is listed, closest first" {
  tab = open_with(blocks())
  judge(tab, ["distinct"])
  go_to(tab, "Pairs")
  expect tab.is_visible("7 pairs seen together")
  expect tab.texts(css("tbody tr:first-child td"))
    == ["wide and medium", "Toolbar", "16 px", "92%", "Distinct", "Flash"]
  expect tab.texts(css("tbody tr:last-child td"))[..3] == ["sliver and twin", "Dock", "32 px"]
  expect tab.texts(css(".verdict"))[..3] == ["Distinct", "To review", "Not close"]
}

test "a verdict can be changed, and a distant pair can be judged" {
  tab = open_with(blocks())
  judge(tab, ["distinct", "distinct"])
  for names in ["wide and medium", "wide and sliver"] {
    go_to(tab, "Pairs")
    tab.click("Flash {names} at 16 px")
    wait(flash_time)
    tab.press("c")
  }

  expect to_redraw(tab) == ["wide"] and tab.is_visible("In 2 confusable pairs")
}

test "a pair is measured at each of its sizes, in the table and in the editor" {
  // The smaller these two are, the more they blur into each other.
  (left, right) = (block(3.0), "<svg><rect x='6' y='3' width='3' height='18'/></svg>")
  scores = even_sizes.map(
    size => "{likeness.between(Looks(svg.parse(left), size), Looks(svg.parse(right), size))}%"
  )
  expect Set.of(scores).size == 4

  var set = blocks_at_four_sizes()
  set.revise(0, left)
  set.revise(1, right)
  tab = open_with(set)
  go_to(tab, "Pairs")
  expect tab.texts(css("tbody td:nth-child(3)")) == ["8 px", "16 px", "32 px", "48 px"]
  expect tab.texts(css("tbody td:nth-child(4)")) == scores
  go_to(tab, "Icons")
  tab.click(css(".tile .name", text: "wide"))
  expect tab.texts(css(".neighbors .verdict")) == scores
}
