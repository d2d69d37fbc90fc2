import test_tabs { BrowserTab, css, open_tab, wait }
import ../rules/helpers { give, pair }
import ../steps {
  block, block_area, blocks, blocks_at_four_sizes, even_sizes, flash_time, go_to, open_with,
  pixels_in, save_elsewhere, saved_set, unjudged_player,
}

with test_tabs

// Watches a flash that has just begun to its end, and expects blocks of these widths in each
// glance.
fn watch_flash(tab: BrowserTab, first_width: Int, second_width: Int, size: PixelSize) {
  wait(500ms)
  for label in ["Small", "Blurred", "Dimmed"] {
    expect tab.texts(css(".conditions [aria-current]")) == [label]
    expect tab.attribute("Distinct", "aria-disabled") == "true"
    for (slot, width) in [(".slot:first-child", first_width), (".slot:last-child", second_width)] {
      expect tab.attribute(css("{slot} svg"), "viewBox") == "0 0 {size} {size}"
      if label == "Blurred" {
        expect tab.count(css("{slot} path")) > 5
      } else {
        expect pixels_in(tab, slot) == block_area(width, size)
        opacity = tab.attribute(css("{slot} path"), "opacity") else ""
        expect opacity.starts_with(if label == "Dimmed" { "0.35" } else { "1" })
      }
    }

    wait(750ms)
  }
}

test "a pair that meets at several sizes is flashed at the one that its verdict is saved for" {
  set_time_limit(120s)
  size = even_sizes[each(0..even_sizes.size)]
  var set = blocks_at_four_sizes()
  tab = open_with(set)
  go_to(tab, "Pairs")
  tab.click("Flash wide and medium at {size} px")
  expect tab.is_visible("Together at {size} px on Bar {size}")
  watch_flash(tab, 18, 15, size)
  tab.click("Look closer")
  expect pixels_in(tab, "figure:first-child .shared") == block_area(15, size)
  tab.click("Confusable")
  give(edit set, pair(0, 1, size: size), :confusable)
  expect saved_set(tab) == set
}

test "the styles leave a flash at its true size, on a wide screen and on a phone" {
  set_time_limit(120s)
  tab = open_with(blocks_at_four_sizes())
  tab.resize(each(1280, 320), 740)
  for size in even_sizes {
    go_to(tab, "Pairs")
    tab.click("Flash wide and medium at {size} px")
    wait(500ms)
    boxes = tab.bounding_boxes(css(".slot svg"))
    expect boxes.map(box => (box.width, box.height)) == List.filled(2, (F64(size), F64(size)))
  }
}

test "each verdict is saved for the drawings that were last flashed" {
  var set = blocks()
  tab = open_with(set)
  tab.click("Review 2 close pairs")
  watch_flash(tab, 18, 15, 16)
  tab.press("c")
  give(edit set, pair(0, 1), :confusable)
  expect saved_set(tab) == set
  watch_flash(tab, 15, 12, 16)

  // Another tab's revision puts the first pair back at the front, before the second is answered.
  set.revise(1, block(6.0))
  save_elsewhere(tab, set)
  watch_flash(tab, 18, 6, 16)
  tab.press("d")
  give(edit set, pair(0, 1), :distinct)
  expect saved_set(tab) == set
}

test "a verdict isn't saved for a revision that this tab hasn't heard of yet" {
  var set = blocks()
  tab = open_with(set)
  tab.click("Review 2 close pairs")
  watch_flash(tab, 18, 15, 16)
  set.revise(0, block(15.0))
  save_elsewhere(tab, set, is_heard: false)
  tab.press("d")
  expect saved_set(tab) == set
  watch_flash(tab, 15, 15, 16)
}

test "a chosen pair leaves the stage once its icons no longer share a screen" {
  var set = blocks()
  tab = open_with(set)
  go_to(tab, "Review")
  tab.click(css(".queue .names", text: "medium and narrow"))
  watch_flash(tab, 15, 12, 16)
  set.remove_screen(set.screens.key_at(0))
  save_elsewhere(tab, set)
  tab.press("c")
  expect tab.is_visible("No pair is 90% alike") and saved_set(tab) == set
}

test "a flash that's hidden partway starts over, and one that had ended still counts" {
  tab = open_with(blocks())
  tab.click("Review 2 close pairs")
  wait(each(350ms, 1100ms, 1850ms))
  look_away(tab)
  tab.press("d")
  expect tab.is_visible("0 of 2 judged")
  watch_flash(tab, 18, 15, 16)
  look_away(tab)
  tab.press("d")
  expect tab.is_visible("1 of 2 judged")
}

fn look_away(tab: BrowserTab) {
  tab.hide()
  wait(10s)
  tab.show()
}

fn judged(tab: BrowserTab) -> Text { tab.texts(css(".tally span"))[0].cut(' ').0 }

fn scroll_down(tab: BrowserTab, distance: F64) { tab.scroll_by(css("summary"), 0.0, distance) }

fn are_pictures_within(tab: BrowserTab, height: Int) -> Bool {
  tab.bounding_boxes(css(".slot")).all(box => box.y >= 0.0 and box.y + box.height <= F64(height))
}

test "a flash comes into the window, isn't enlarged meanwhile, and counts only if it stays" {
  set_time_limit(120s)
  tab = open_tab("/")
  tab.resize(1280, 640)
  tab.click(css(".spotlight button"))
  wait(flash_time)
  tab.click("Look closer")
  scroll_down(tab, 2000.0)
  expect not are_pictures_within(tab, 640)
  tab.press("d")
  for _ in 0..11 {
    wait(200ms)
    expect are_pictures_within(tab, 640) and not tab.is_visible(css(".comparisons .pixels"))
  }

  wait(200ms)
  expect tab.is_visible(css(".comparisons .pixels"))
  tab.press("f")
  wait(1s)
  scroll_down(tab, 2000.0)
  wait(10s)
  for key in ["d", "c"] { tab.press(key) }
  expect judged(tab) == "1" and tab.count(css(".slot svg")) == 0
  expect tab.is_visible("The pair left the window, so that flash didn’t count.")
  tab.press("f")
  wait(flash_time)
  tab.press("c")
  expect judged(tab) == "2"
}

fn hold(tab: BrowserTab, key: Str) {
  tab.key_down(key)
  for _ in 0..20 {
    wait(500ms)
    tab.key_repeat(key)
  }

  tab.key_up(key)
}

test "a key that's held for ten seconds gives one verdict" {
  set_time_limit(120s)
  key = each("d", "c", "enter", "space")
  tab = open_with(blocks_at_four_sizes())
  go_to(tab, "Review")
  tab.type(css("input[type=range]"), "50")
  tab.click("Flash")
  wait(flash_time)
  tab.focus("Distinct")
  hold(tab, key)
  expect judged(tab) == "1"
  wait(flash_time)
  tab.press(key)
  expect judged(tab) == "2"
}

test "a flash counts just if the whole of its pictures stayed in the window" {
  set_time_limit(300s)
  tab = open_with(blocks())
  tab.resize(480, 500)
  tab.click("Review 2 close pairs")

  // These are in the first blank, the second glance and the last moments.
  wait(each(100ms, 1200ms, 2100ms))

  // For a moment, an edge of the window comes this near to the pictures, or cuts into them.
  margin = each(3.0, -3.0)
  box = tab.bounding_box(css(".slot:first-child"))
  if each(true, false) {
    tab.scroll_by(css(".toolbar"), 0.0, box.y - margin)
    wait(50ms)
    tab.scroll_by(css(".prompt"), 0.0, margin - box.y)
  } else {
    tab.resize(480, (box.y + box.height + margin).to_int_clamped(1, 500))
    wait(50ms)
    tab.resize(480, 500)
  }

  wait(flash_time)
  tab.press("d")
  expect judged(tab) == if margin > 0.0 { "1" } else { "0" }
}

test "however a flash begins, it brings its pictures into a window of any height" {
  set_time_limit(300s)
  var set = blocks()
  tab = open_with(set)
  height = each(120, 400)
  tab.resize(480, height)
  tab.click("Review 2 close pairs")
  wait(flash_time)
  tab.click("Look closer")
  scroll_down(tab, 2000.0)
  expect not are_pictures_within(tab, height)
  match each("key", "verdict", "queue", "pairs", "other tab") {
    "key" => tab.press("f")
    "verdict" => tab.press("d")
    "queue" => tab.click(css(".queue .names", text: "medium and narrow"))
    "pairs" => {
      go_to(tab, "Pairs")
      tab.click("Flash wide and sliver at 16 px")
    }
    else => {
      set.revise(0, block(16.5))
      save_elsewhere(tab, set)
    }
  }

  wait(200ms)
  expect are_pictures_within(tab, height)
  wait(flash_time)
  expect tab.attribute("Distinct", "aria-disabled") == "false"
}

fn leave_and_return(tab: BrowserTab) {
  for section in ["Icons", "Review"] { go_to(tab, section) }
}

test "leaving the review forgets a flash, whether it was cut off or seen, but scrolling doesn't" {
  set_time_limit(120s)
  var set = unjudged_player()
  tab = open_with(set)
  tab.resize(1280, 640)
  go_to(tab, "Review")
  tab.type(css("input[type=range]"), "60")
  tab.click("Look closer")
  tab.press("f")
  wait(1s)
  scroll_down(tab, 2000.0)
  wait(flash_time)
  expect tab.is_visible("The pair left the window, so that flash didn’t count.")
  leave_and_return(tab)
  expect tab.is_visible("The pair will flash three times in the bar, at its true size.")

  tab.press("f")
  wait(flash_time)
  expect tab.is_visible("Could you tell them apart every time?")
  leave_and_return(tab)
  tab.press("d")
  expect saved_set(tab) == set

  tab.click("Look closer")
  tab.press("f")
  wait(flash_time)
  scroll_down(tab, 2000.0)
  wait(1s)
  expect not are_pictures_within(tab, 640)
  tab.press("d")
  give(edit set, pair(0, 2, size: 24), :distinct)
  expect saved_set(tab) == set
}
