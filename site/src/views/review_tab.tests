import test_tabs { css, wait }
import ../rules/icon_set { IconSet }
import ../steps {
  block, blocks, flash_time, go_to, judge, open_with, paste_rows, pixels_in, player_icons, queued,
  save_elsewhere, saved_set,
}

with test_tabs

test "the queue has the close pairs that share a screen, closest first" {
  tab = open_with(blocks())
  expect queued(tab) == ["wide and medium", "medium and narrow"]
  expect tab.is_visible("Together at 16 px on Toolbar") and tab.is_visible("0 of 2 judged")
  tab.type(css("input[type=range]"), "75")
  expect queued(tab) == ["wide and medium", "medium and narrow", "wide and narrow"]
  tab.type(css("input[type=range]"), "100")
  expect tab.is_visible("No pair is 100% alike")
}

test "a flash shows both icons at their true size, under each condition in turn" {
  tab = open_with(blocks())
  tab.click("Review 2 close pairs")
  wait(500ms)
  expect tab.texts(css(".conditions [aria-current]")) == ["Small"]
  expect tab.attribute(css(".slot:first-child svg"), "width") == "16"

  // At 16 pixels the blocks are 12 tall, and 12 and 10 wide.
  expect pixels_in(tab, ".slot:first-child") == 144 and pixels_in(tab, ".slot:last-child") == 120
  wait(750ms)
  expect tab.texts(css(".conditions [aria-current]")) == ["Blurred"]
  expect tab.count(css(".slot path")) > 10
  wait(750ms)
  expect (tab.attribute(css(".slot:first-child path"), "opacity") else "").starts_with("0.35")
  wait(750ms)
  expect tab.count(css(".slot svg")) == 0
}

test "no verdict is taken until the pair has been flashed, however fast the keys are pressed" {
  tab = open_with(blocks())
  go_to(tab, "Review")
  tab.press("c")
  tab.press("f")
  wait(1s)
  tab.press("c")
  expect tab.is_visible("0 of 2 judged")
  wait(flash_time)
  tab.press("c")
  tab.press("c")
  expect tab.is_visible("1 of 2 judged")
  wait(flash_time)
  tab.press("c")
  expect tab.is_visible("You judged 2 pairs, and found 2 confusable.")
}

test "a flash that nobody saw doesn't count" {
  tab = open_with(blocks())
  tab.click("Review 2 close pairs")
  if each(true, false) { tab.hide() } else { go_to(tab, "Icons") }
  wait(10s)
  tab.show()
  tab.press("d")
  expect queued(tab).size == 2
}

test "a drawing that another tab revises is flashed afresh before it can be judged" {
  tab = open_with(blocks())
  tab.click("Review 2 close pairs")
  wait(flash_time)
  var revised = blocks()
  revised.revise(0, block(16.5))
  save_elsewhere(tab, revised)
  tab.press("d")
  expect tab.is_visible("0 of 2 judged")
  wait(flash_time)
  tab.press("d")
  expect tab.is_visible("1 of 2 judged")
}

test "a pair can be taken out of turn" {
  tab = open_with(blocks())
  go_to(tab, "Review")
  tab.click(css(".queue .names", text: "medium and narrow"))
  wait(flash_time)
  tab.press("d")
  expect queued(tab) == ["wide and medium"]
}

test "verdicts outlast a reload" {
  tab = open_with(blocks())
  judge(tab, ["distinct", "confusable"])
  tab.reload()
  expect queued(tab).is_empty() and tab.is_visible("You judged 2 pairs, and found 1 confusable.")
}

test "an empty set says why there's nothing to review" {
  tab = open_with(IconSet())
  expect queued(tab).is_empty() and tab.is_visible("No two icons share a screen")
}

test "a closer look scores each condition, and shows whose ink is whose" {
  tab = open_with(blocks())
  go_to(tab, "Review")
  tab.click("Look closer")

  // Of 264 inked pixels, 24 differ: by 239 out of 255, or by 73 out of 89 when dimmed.
  captions = tab.texts(css("figcaption"))
  expect captions[0] == "Small 91% alike" and captions[2] == "Dimmed 92% alike"
  expect pixels_in(tab, "figure:first-child .shared") == 120
  expect pixels_in(tab, "figure:first-child .first-ink") == 24
  expect tab.count(css("figure:first-child .second-ink path")) == 0
}

test "a flash behind a dialog doesn't count" {
  tab = open_with(blocks())
  tab.click("Review 2 close pairs")
  tab.click("New set")
  wait(flash_time)
  tab.click("Cancel")
  tab.press("d")
  expect tab.is_visible("0 of 2 judged")
}

test "a finished review leads to the redraw list, and the spotlight skips distinct pairs" {
  tab = open_with(blocks())
  judge(tab, ["distinct", "confusable"])
  tab.click("See the redraw list")
  expect tab.is_visible("Redraw 1 icon to cover 1 confusable pair")
  go_to(tab, "Icons")
  expect tab.texts(css(".spotlight b")) == ["medium", "narrow", "16 px"]
}

test "the queue's pictures are hidden while a flash plays, and nothing moves" {
  set_time_limit(120s)
  tab = open_with(blocks())
  tab.resize(each(1280, 480, 320), 1400)
  go_to(tab, "Review")
  (pictures, layout) =
    (css(".queue .vector"), css(".stage, .toolbar, aside, .queue li, .queue .names"))
  before = tab.bounding_boxes(layout)
  expect tab.is_visible(pictures)
  tab.press("f")
  wait(500ms)
  expect not tab.is_visible(pictures) and tab.bounding_boxes(layout) == before
  wait(flash_time)
  expect tab.is_visible(pictures) and tab.bounding_boxes(layout) == before
}

test "however a flash begins, no sharp or enlarged picture shows anywhere until it ends" {
  set_time_limit(120s)
  tab = open_with(blocks())
  go_to(tab, "Review")
  tab.click("Look closer")
  match each("key", "queue", "verdict", "again", "other tab") {
    "key" => tab.press("f")
    "queue" => tab.click(css(".queue .names", text: "medium and narrow"))
    "verdict" => judge(tab, ["distinct"])
    after_one => {
      tab.press("f")
      wait(flash_time)
      var revised = blocks()
      revised.revise(0, block(16.5))
      if after_one == "again" { tab.press("f") } else { save_elsewhere(tab, revised) }
    }
  }

  // The blanks between glances count too.
  for _ in 0..11 {
    expect not tab.is_visible(css(".vector, .pixels:not(.slot > *)"))
    wait(200ms)
  }

  wait(200ms)
  expect tab.is_visible(css(".vector")) and tab.is_visible(css(".comparisons .pixels"))
}

test "the threshold is no part of the set, and outlasts Undo, a reload and a new set" {
  set_time_limit(120s)
  threshold = "Ask about pairs at least 60% alike"
  tab = open_with(player_icons())
  paste_rows(tab, "Player,24,next,back,stop\nMini,16,next,back")
  tab.click("Apply")
  go_to(tab, "Review")
  tab.type(css("input[type=range]"), "60")
  expect queued(tab) == ["next and stop", "back and stop", "next and back", "next and back"]
  expect tab.texts(css(".queue small"))
    == ["75% alike at 24 px", "75% alike at 24 px", "63% alike at 16 px", "61% alike at 24 px"]
  tab.click("Undo")
  expect saved_set(tab) == player_icons() and tab.is_visible(threshold)
  tab.reload()
  go_to(tab, "Review")
  expect tab.is_visible(threshold)
  tab.click("New set")
  tab.click("Start empty")
  go_to(tab, "Review")
  expect tab.is_visible(threshold)
}
