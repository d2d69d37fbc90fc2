import test_tabs { BrowserTab, css, open_tab, role }
import ../art/fixtures { one_path }
import ../rules/icon_set { IconSet }
import ../steps {
  back_path, blocks, go_to, judge, judge_pair, next_path, open_with, pixels_in, queued,
  save_elsewhere, saved_set, to_redraw,
}

with test_tabs

fn resize_toolbar(tab: BrowserTab, size: Str) {
  go_to(tab, "Screens")
  tab.click("Edit Toolbar")
  tab.type(css("dialog [type=range]"), size)
  tab.click("Save")
}

test "an arc joins each close pair, in the color of its verdict" {
  tab = open_with(blocks())
  judge(tab, ["confusable"])
  go_to(tab, "Screens")
  expect tab.texts(css(".diagram li")) == ["wide", "medium", "narrow", "sliver", "twin", "sliver"]
  expect tab.count(css(".arcs path")) == 2
  expect tab.attribute(css(".arcs .confusable"), "d") == "M0 1A0.5 0.40 0 0 1 1 1"
  expect tab.attribute(css(".arcs .waiting"), "d") == "M1 1A0.5 0.40 0 0 1 2 1"
  expect tab.texts(css(".verdict")) == ["1 to review", "1 confusable", "No close pairs"]
}

test "identical icons are queued only while they share a screen" {
  tab = open_with(blocks())
  go_to(tab, "Screens")
  tab.click("Add a screen")
  expect tab.is_disabled("Save")
  tab.type("Name", "Menu")
  for name in ["twin", "wide"] {
    tab.type(css("#screen-icons"), name)
    tab.click(role(:option, name))
  }

  tab.click("Save")
  expect queued(tab) == ["wide and twin", "wide and medium", "medium and narrow"]
  go_to(tab, "Screens")
  tab.click("Edit Menu")
  tab.click("Remove screen")
  expect queued(tab) == ["wide and medium", "medium and narrow"]
}

test "verdicts stay with the size that they were given at" {
  tab = open_with(blocks())
  judge(tab, ["confusable", "confusable"])
  resize_toolbar(tab, "12")
  expect queued(tab) == ["wide and medium", "medium and narrow"] and to_redraw(tab).is_empty()
  resize_toolbar(tab, "16")
  expect queued(tab).is_empty() and to_redraw(tab) == ["medium"]
}

// These two measure far below the threshold, at every size.
fn open_with_arrows() -> BrowserTab {
  var set = IconSet()
  icons = [set.add_icon("next", one_path(next_path)), set.add_icon("back", one_path(back_path))]
  set.add_screen(Screen { name: "Toolbar", size: 24, icons })
  open_with(set)
}

fn judge_arrows(tab: BrowserTab, size: Int, verdict: Str) {
  judge_pair(tab, "next and back at {size} px", verdict)
}

test "a confusable pair is asked about again when its screen is resized" {
  set_time_limit(120s)
  tab = open_with_arrows()
  judge_arrows(tab, 24, "Confusable")
  resize_toolbar(tab, "16")
  expect to_redraw(tab).is_empty() and tab.is_visible("Nothing to redraw yet")
  expect queued(tab) == ["next and back"] and tab.is_visible("Together at 16 px on Toolbar")
  judge(tab, ["distinct"])
  expect queued(tab).is_empty() and to_redraw(tab).is_empty()
  resize_toolbar(tab, "24")
  expect queued(tab).is_empty() and to_redraw(tab).size == 1
}

test "a confusion follows its icons through a revision, for as long as they share a screen" {
  set_time_limit(120s)
  tab = open_with_arrows()
  judge_arrows(tab, 24, "Confusable")
  resize_toolbar(tab, "16")
  go_to(tab, "Icons")
  tab.click(css(".tile .name", text: "next"))
  tab.type("SVG", one_path("M4 5v14l16-7z"))
  tab.click("Save")
  expect queued(tab) == ["next and back"] and tab.is_visible("Together at 16 px on Toolbar")
  go_to(tab, "Screens")
  tab.click("Edit Toolbar")
  tab.click(css(".chip-remove[aria-label*=back]"))
  tab.click("Save")
  expect queued(tab).is_empty()
}

test "only a confusable verdict queues a pair on a second screen" {
  set_time_limit(120s)
  tab = open_with_arrows()
  judge_arrows(tab, 24, "Distinct")
  go_to(tab, "Screens")
  tab.click("Add a screen")
  tab.type("Name", "Dock")
  tab.type(css("dialog [type=range]"), "32")
  tab.click("Add every icon")
  tab.click("Save")
  expect queued(tab).is_empty()
  judge_arrows(tab, 24, "Confusable")
  expect queued(tab) == ["next and back"] and tab.is_visible("Together at 32 px on Dock")
  expect to_redraw(tab).size == 1 and tab.is_visible("Redraw 1 icon to cover 1 confusable pair")
}

test "the page says why a pair is asked about at another size, until it's answered" {
  set_time_limit(120s)
  tab = open_with_arrows()
  for size in [32, 24] {
    resize_toolbar(tab, "{size}")
    judge_arrows(tab, size, "Confusable")
  }

  expect tab.count(css(".stage")) == 0
  resize_toolbar(tab, "16")
  expect tab.texts(css(".verdict")) == ["1 to recheck"] and tab.count(css(".arcs .recheck")) == 1
  go_to(tab, "Review")
  expect tab.texts(css(".queue b")) == ["· to recheck"]
  expect tab.is_visible("Asked because you’ve found these icons confusable at 24 and 32 px.")
  judge(tab, ["confusable"])
  expect to_redraw(tab).size == 1 and tab.texts(css(".partners small")) == ["at 16 px on Toolbar"]
  go_to(tab, "Pairs")
  tab.click("Flash next and back at 16 px")
  expect not tab.has_text(css(".stage"), "Asked because")
}

test "a canceled edit is forgotten" {
  tab = open_with(blocks())
  go_to(tab, "Screens")
  tab.click("Edit Dock")
  tab.click("Add every icon")
  expect tab.count(css(".chip")) == 5
  tab.click("Cancel")
  tab.click("Edit Dock")
  expect tab.count(css(".chip")) == 2
}

test "each screen shows its icons at its own size" {
  tab = open_with(blocks())
  go_to(tab, "Screens")
  expect pixels_in(tab, "section:first-child .true-size svg:last-child") == 2 * 12
  expect pixels_in(tab, "section:last-child .true-size svg:last-child") == 4 * 24
}

test "two tabs that edit one screen keep each other's changes" {
  set_time_limit(120s)
  (first, second) = (open_with(blocks()), open_tab("/"))
  for tab in [first, second] {
    go_to(tab, "Screens")
    tab.click("Edit Toolbar")
  }

  first.type(css("dialog [type=range]"), "24")
  first.click("Add every icon")
  second.type("Name", "Ribbon")
  for tab in each([first, second], [second, first]) { tab.click("Save") }
  expect saved_set(first).screens.values() == [
    Screen { name: "Ribbon", size: 24, icons: [0, 1, 2, 3, 4] },
    Screen { name: "Dock", size: 32, icons: [4, 3] },
  ]
}

test "the screen that's saved is the one in its dialog, whatever another tab did meanwhile" {
  set_time_limit(120s)
  var set = blocks()
  toolbar = set.screens.key_at(0)
  tab = open_with(set)
  go_to(tab, "Screens")
  tab.click("Edit Toolbar")
  set.replace_screen(toolbar, Screen { name: "Ribbon", size: 24, icons: [0, 1, 4] })
  save_elsewhere(tab, set)
  size = css("dialog [type=range]")
  if each(false, true) {
    tab.type("Name", "Toolbar")
    tab.type(size, "16")
    tab.click("Add every icon")
  }

  shown = (tab.value("Name"), tab.value(size), tab.texts(css(".chip .named-icon")))
  tab.click("Save")
  saved = saved_set(tab).screens[toolbar]
  expect (saved.name, "{saved.size}", saved.icons.map(id => set.icons[id].name)) == shown
}
