import test_tabs { BrowserTab, css, open_tab }
import ../steps {
  block, blocks, drop_svgs, finder, go_to, groups, judge, judge_pair, open_editor, open_set_file,
  open_with, queued, save_elsewhere, saved_set, spared, to_redraw, unjudged_player,
}

with test_tabs

test "the icon that's in both confusable pairs is the whole list" {
  tab = open_with(blocks())
  expect to_redraw(tab).is_empty() and tab.is_visible("Nothing to redraw yet")
  judge(tab, ["confusable", "confusable"])
  expect to_redraw(tab) == ["medium"] and tab.texts(css(".count")) == ["1"]
  expect tab.is_visible("Redraw 1 icon to cover 2 confusable pairs")
  expect tab.texts(css(".partners p")) == ["wide at 16 px on Toolbar", "narrow at 16 px on Toolbar"]
}

test "distinct pairs need no redraw" {
  tab = open_with(blocks())
  judge(tab, ["distinct", "distinct"])
  expect to_redraw(tab).is_empty() and tab.is_visible("Nothing to redraw")
}

test "the list works around locks, and reports a pair that's all locked" {
  tab = open_with(blocks())
  judge(tab, ["confusable", "confusable"])
  expect to_redraw(tab) == ["medium"]
  tab.click("Lock medium")
  expect to_redraw(tab) == ["wide", "narrow"] and tab.count(css(".stuck")) == 0
  tab.click("Lock wide")
  expect to_redraw(tab) == ["narrow"] and tab.texts(css(".count")) == ["2"]
  expect tab.texts(css(".stuck p")) == ["wide and medium at 16 px on Toolbar"]

  tab.click("Copy the list")
  expect tab.copied() == """
    Redraw 1 icon to cover 1 of 2 confusable pairs
    - narrow: looks like medium at 16 px on Toolbar
    Confusable, but both locked: wide and medium at 16 px on Toolbar
    """

  tab.click("Lock narrow")
  expect tab.is_visible("Locks leave nothing to redraw") and tab.count(css(".stuck p")) == 2
  tab.click("Unlock wide")
  expect to_redraw(tab) == ["wide"]
  tab.click(css(".partners button"))
  expect to_redraw(tab) == ["medium"]
}

fn spare(tab: BrowserTab, name: Str) {
  go_to(tab, "Redraw")
  tab.click("Spare {name}")
}

fn lists(tab: BrowserTab, names: [Text]) -> Bool { to_redraw(tab).sorted() == names.sorted() }

fn tile_of(tab: BrowserTab, position: Int) -> List<Text> {
  go_to(tab, "Icons")
  tab.texts(css(".tiles li:nth-child({position}) .name"))
}

test "sparing an icon lists its partners, and the rest is worked out again, in one change" {
  set_time_limit(120s)
  tab = open_with(finder())
  spare(tab, "search")
  expect lists(tab, ["zoom-in", "zoom-out", "pin", "info"]) and spared(tab) == ["search"]
  expect tab.is_visible("Redraw 4 icons to cover 8 confusable pairs")
  expect tab.texts(css(".count")) == ["4"]
  tab.click("Copy the list")
  expect tab.copied() == """
    Redraw 4 icons to cover 8 confusable pairs
    - zoom-in: looks like search at 16 px on Finder; key at 16 px on Finder
    - zoom-out: looks like search at 16 px on Finder; key at 16 px on Finder
    - pin: looks like search at 16 px on Finder; key at 16 px on Finder
    - info: looks like alert at 16 px on Finder; clock at 16 px on Finder
    """

  expect tile_of(tab, 1) == ["search", "spared"] and tile_of(tab, 2) == ["key"]
  expect tile_of(tab, 3) == ["zoom-in", "to redraw"] and queued(tab).is_empty()
  tab.click("Undo")
  expect lists(tab, ["search", "key", "info"]) and spared(tab).is_empty()
  expect saved_set(tab) == finder() and tab.is_disabled("Undo")
}

test "stopping sparing one icon leaves the other spared, in one change" {
  set_time_limit(120s)
  tab = open_with(finder())
  for name in ["search", "info"] { spare(tab, name) }
  expect lists(tab, ["zoom-in", "zoom-out", "pin", "alert", "clock"])
  tab.click("Stop sparing search")
  expect lists(tab, ["search", "key", "alert", "clock"]) and spared(tab) == ["info"]
  tab.click("Undo")
  expect spared(tab) == ["search", "info"]
}

test "a spared icon is revised from a file, and is still spared when it's confused again" {
  set_time_limit(120s)
  tab = open_with(finder())
  spare(tab, "info")
  drop_svgs(tab, [("info.svg", block(15.5))])
  expect groups(tab) == ["1 revised"]
  expect tab.is_visible("7 judged pairs will go back to the queue.")
  tab.click("Apply")
  expect lists(tab, ["search", "key"]) and spared(tab) == ["info"]
  expect queued(tab)[0] == "info and alert"
  judge(tab, ["confusable"])
  expect lists(tab, ["search", "key", "alert"])
}

test "sparing outlasts a new name, a lock, a reload and a download" {
  set_time_limit(120s)
  tab = open_with(finder())
  spare(tab, "info")
  open_editor(tab, "info")
  tab.type("Name", "about")
  tab.click("Save")
  for _ in 0..2 {
    open_editor(tab, "about")
    tab.click("Locked")
    tab.click("Save")
    expect spared(tab) == ["about"]
  }

  tab.reload()
  expect spared(tab) == ["about"] and lists(tab, ["search", "key", "alert", "clock"])
  tab.click("Download this set")
  tab.click("New set")
  tab.click("Start empty")
  expect spared(tab).is_empty()
  open_set_file(tab, tab.downloads()[0].body)
  expect spared(tab) == ["about"] and lists(tab, ["search", "key", "alert", "clock"])
}

test "saving in an editor keeps another tab's sparing" {
  set_time_limit(120s)
  (namer, sparer) = (open_with(finder()), open_tab("/"))
  open_editor(namer, "info")
  is_typed_first = each(false, true)
  if is_typed_first { namer.type("Name", "about") }
  spare(sparer, "info")
  if not is_typed_first { namer.type("Name", "about") }
  namer.click("Save")
  for tab in [namer, sparer] {
    expect spared(tab) == ["about"] and lists(tab, ["search", "key", "alert", "clock"])
  }
}

test "sparing keeps what another tab has spared, though this one hasn't heard of it yet" {
  set_time_limit(120s)
  tab = open_with(finder())
  go_to(tab, "Redraw")
  var theirs = finder()
  theirs.set_spared(5, true)
  save_elsewhere(tab, theirs, is_heard: false)
  tab.click("Spare search")
  expect spared(tab) == ["search", "info"]
}

test "a spared icon is named when there's nothing to redraw, and a new one of its name isn't" {
  set_time_limit(120s)
  tab = open_with(finder())
  spare(tab, "info")
  go_to(tab, "Screens")
  tab.click("Edit Finder")
  tab.click("Remove screen")
  expect spared(tab) == ["info"] and tab.is_visible("Nothing to redraw")
  open_editor(tab, "info")
  tab.click("Remove icon")
  drop_svgs(tab, [("info.svg", block(14.0))])
  tab.click("Apply")
  expect tile_of(tab, 8)[0] == "info" and not tab.is_visible("spared") and spared(tab).is_empty()
}

test "a spared icon that a pair can't do without is listed, and its card says why" {
  set_time_limit(120s)
  tab = open_with(finder())
  spare(tab, "info")
  (button, reason) = each(("Spare", "alert is spared too"), ("Lock", "alert is locked"))
  tab.click("{button} alert")
  expect lists(tab, ["search", "key", "info"]) and tab.count(css(".stuck")) == 0
  expect tab.texts(css(".redraws .warning")) == ["Spared, but listed because {reason}."]
  expect tab.is_visible("Redraw 3 icons to cover 8 confusable pairs")
  expect tab.is_visible("Stop sparing info") and not tab.is_visible("Spare info")
  expect tile_of(tab, 6) == ["info", "spared", "to redraw"]
}

test "both buttons work from the keyboard, and the focus stays near when they go" {
  set_time_limit(120s)
  key = each("enter", "space")
  tab = open_with(finder())
  go_to(tab, "Redraw")

  tab.press_in("Spare info", key)
  expect tab.is_focused(css(".redraws"))

  // This one is listed all the same, so only its button goes.
  tab.click("Lock search")
  tab.press_in("Spare pin", key)
  expect tab.is_focused(css(".redraws")) and tab.is_visible("Revise pin")

  tab.press_in("Stop sparing pin", key)
  expect tab.is_focused(css(".spared-icons ul"))
  tab.press("tab")
  expect tab.is_focused("Stop sparing info")
  tab.press(key)
  expect tab.is_focused(css(".panel")) and spared(tab).is_empty()
}

test "one Undo brings back a removed icon with its sparing, its screens and its verdicts" {
  set_time_limit(120s)
  tab = open_with(unjudged_player())
  judge_pair(tab, "next and back at 24 px", "Confusable")
  expect to_redraw(tab) == ["back"]
  spare(tab, "back")
  before = saved_set(tab)
  open_editor(tab, "back")
  tab.click("Remove icon")
  go_to(tab, "Pairs")
  expect tab.texts(css("tbody td:first-child")) == ["next and stop"]
  tab.click("Undo")
  expect saved_set(tab) == before and spared(tab) == ["back"] and to_redraw(tab) == ["next"]
}
