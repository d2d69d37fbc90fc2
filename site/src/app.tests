import json
import test_tabs { css, open_tab, wait }
import ./art/generate { generated_set }
import ./rules/icon_set { IconSet }
import ./rules/pairs { Screen }
import ./steps {
  block, blocks, finder, flash_time, go_to, judge, open_with, paste_rows, paste_svgs, pixels_in,
  queued, save_elsewhere, saved_set, store_text, to_redraw,
}

with test_tabs

test "the first visit has a generated set, with its closest pair in the spotlight" {
  tab = open_tab("/")
  expect tab.is_visible("28 icons") and tab.count(css(".tile")) == 28
  expect tab.texts(css(".spotlight b")) == ["hexagon-check", "hexagon-lines", "12 px"]
}

const readme_icons = """
  play
  <svg viewBox="0 0 24 24"><path d="M6 4v16l14-8z"/></svg>
  stop
  <svg viewBox="0 0 24 24"><rect x="5" y="5" width="14" height="14" rx="2"/></svg>
  record
  <svg viewBox="0 0 24 24"><circle cx="12" cy="12" r="8"/></svg>
  timer
  <svg viewBox="0 0 24 24"><circle cx="12" cy="13" r="8"/><path d="M9 2h6v2H9z"/></svg>
  """

test "README.md's first review gives just the pairs and the redraw list that it shows" {
  set_time_limit(120s)
  tab = open_tab("/")
  tab.click("New set")
  tab.click("Start empty")
  paste_svgs(tab, readme_icons)
  tab.click("A new screen")
  tab.click("Apply")
  paste_rows(tab, "Player, 16, play, stop, record, timer")
  tab.click("Apply")
  expect queued(tab) == ["stop and record", "record and timer", "stop and timer"]
  expect tab.texts(css(".queue small"))
    == ["97% alike at 16 px", "96% alike at 16 px", "94% alike at 16 px"]
  tab.press("f")
  for key in ["c", "c", "d"] {
    wait(flash_time)
    tab.press(key)
  }

  expect to_redraw(tab) == ["record"]
  expect tab.is_visible("Redraw 1 icon to cover 2 confusable pairs")
  tab.click("Revise record")
  tab.type("SVG", "M12 3v18")
  tab.click("Save")
  expect queued(tab).sorted() == ["record and timer", "stop and record"]
}

test "the spotlight draws both icons of its pair, and gives their likeness" {
  tab = open_with(blocks())
  expect tab.is_visible("wide and medium share a screen at 16 px, where they’re 92% alike.")
  expect pixels_in(tab, ".melt .first-ink svg:nth-child(2)") == 12 * 12
  expect pixels_in(tab, ".melt .second-ink svg:nth-child(2)") == 10 * 12
}

test "a verdict can be undone and redone" {
  tab = open_with(blocks())
  expect tab.is_disabled("Undo")
  judge(tab, ["distinct", "confusable"])
  tab.press("ctrl+z")
  expect queued(tab) == ["medium and narrow"] and to_redraw(tab).is_empty()
  tab.click("Redo")
  expect queued(tab).is_empty() and to_redraw(tab).size == 1
}

test "undo and redo don't erase a lock that this tab hasn't heard of yet" {
  tab = open_with(blocks())
  judge(tab, ["distinct", "distinct"])
  tab.click("Undo")
  var locked = saved_set(tab)
  locked.set_locked(0, true)
  save_elsewhere(tab, locked, is_heard: false)
  tab.click(each("Undo", "Redo"))
  expect saved_set(tab) == locked
}

test "undo takes back a hundred changes" {
  set_time_limit(120s)
  tab = open_with(blocks())
  judge(tab, ["confusable", "confusable"])
  go_to(tab, "Redraw")
  for _ in 0..50 {
    tab.click("Lock medium")
    tab.click(css(".redraws > li:first-child .partners button"))
  }

  for _ in 0..100 { tab.click("Undo") }
  expect tab.is_disabled("Undo") and tab.is_visible("Redraw 1 icon to cover 2 confusable pairs")
}

test "two tabs that review at once keep each other's verdicts" {
  first = open_with(blocks())
  second = open_tab("/")
  for tab in [first, second] { tab.click("Review 2 close pairs") }
  wait(flash_time)
  first.press("c")

  // The second tab has moved on to a pair that it hasn't shown yet.
  second.press("d")
  wait(flash_time)
  second.press("c")
  expect to_redraw(first) == ["medium"] and first.is_visible("In 2 confusable pairs")
  expect first.is_disabled("Undo")
}

test "work goes on when the browser's storage is full" {
  tab = open_with(blocks())
  tab.set_storage_full(true)
  judge(tab, ["confusable", "confusable"])
  expect to_redraw(tab) == ["medium"] and tab.is_visible("In 2 confusable pairs")
}

test "every tab fits a phone" {
  set_time_limit(120s)
  tab = open_tab("/")
  tab.resize(360, 740)
  judge(tab, ["confusable", "confusable"])
  tab.click("Spare {to_redraw(tab)[0]}")
  for section in ["Icons", "Screens", "Review", "Redraw", "Pairs"] {
    go_to(tab, section)
    expect not tab.overflows_horizontally(css("html"))
  }
}

test "the focus ring around a panel is clear of the tabs" {
  tab = open_with(blocks())
  tab.press_in(css("[role=tab][aria-selected=true]"), "tab")
  expect tab.is_focused(css(".panel"))

  // The ring's outer edge is 8 pixels from the panel.
  (bar, panel) = (tab.bounding_box(css("[role=tablist]")), tab.bounding_box(css(".panel")))
  expect panel.y - 8.0 > bar.y + bar.height
}

test "two hundred icons on one screen can be reviewed and revised" {
  set_time_limit(300s)
  var set = IconSet()
  for seed in 0..8 {
    for _, icon in generated_set(seed).icons { set.add_icon("{icon.name}-{seed}", icon.source()) }
  }

  set.add_screen(Screen { name: "Picker", size: 16, icons: set.icons.keys()[..200] })
  tab = open_with(set)
  judge(tab, ["confusable"])
  go_to(tab, "Screens")
  go_to(tab, "Pairs")
  expect tab.is_visible("19,900 pairs seen together") and to_redraw(tab).size == 1
  tab.click(css(".redraws button", text: "Revise"))
  tab.click("Tilted")
  tab.click("Save")
  expect tab.is_visible("1 pair is back in the queue.")
}

test "no run of clicks and keys breaks the page" {
  set_time_limit(300s)
  tab = open_with(blocks())
  judge(tab, ["confusable"])
  go_to(tab, each("Icons", "Screens", "Redraw", "Pairs"))
  tab.run_random_steps(60)
}

test "the keyboard goes all the way round each dialog, and changes nothing on the way" {
  set_time_limit(120s)
  (section, opener) = each(
    ("Icons", Text("Add or update icons")),
    ("Icons", css(".tile .name", text: "wide")),
    ("Screens", Text("Edit Toolbar")),
    ("Screens", Text("Paste screens")),
    ("Screens", Text("New set")),
  )
  tab = open_with(blocks())
  go_to(tab, section)
  tab.click(opener)
  drawing = if tab.is_visible("SVG") { tab.value("SVG") } else { "" }
  tab.focus("Cancel")
  for _ in 0..30 {
    if tab.count(css("textarea:focus")) > 0 { tab.press("escape") }
    tab.press("tab")
    expect tab.is_visible("Cancel")
    if tab.is_focused("Cancel") { break }
  }

  expect tab.is_focused("Cancel") and (not tab.is_visible("SVG") or tab.value("SVG") == drawing)
  tab.press("escape")
  expect not tab.is_visible("Cancel")
}

const unreadable_notice = "The set that was saved in this browser can’t be read."

test "a saved set that can't be read isn't swapped for the sample in silence" {
  tab = open_with(blocks())
  expect not tab.is_visible(unreadable_notice)
  store_text(tab, json.encode(blocks())[..200])
  tab.reload()
  expect tab.is_visible(unreadable_notice)
}

test "whatever is wrong with a saved set, its text can be downloaded, even after more work" {
  set_time_limit(120s)
  whole = json.encode(blocks())
  damaged = each(
    Text(whole[..200]),
    Text("\{}"),
    whole.replace("[0,1,2,3]", "[0,1,2,99]"),
    whole.replace(`"size":16`, `"size":64`),
  )
  tab = open_with(blocks())
  store_text(tab, damaged)
  if each(true, false) { tab.reload() }
  tab.click("New set")
  tab.click("Start empty")
  expect saved_set(tab) == IconSet() and tab.is_visible(unreadable_notice)
  tab.click("Download its text")
  expect tab.downloads().map(file => file.text()) == [damaged]
}

// These have the same ids as the blocks and their screens.
fn strangers() -> IconSet {
  var set = IconSet()
  icons = List.filled_by(5, at => set.add_icon("dot {at}", "<svg><circle r='{at + 9}'/></svg>"))
  for name in ["Menu", "Tray"] { set.add_screen(Screen { name, size: 24, icons }) }
  set
}

test "a dialog whose subject has gone changes nothing, and keeps its draft until it's closed" {
  set_time_limit(300s)
  (section, opener, remover) = each(
    ("Icons", css(".tile .name", text: "wide"), "Remove icon"),
    ("Screens", Text("Edit Toolbar"), "Remove screen"),
  )
  (next, is_heard, button) = each(
    (IconSet(), true, "Save"),
    (IconSet(), false, "Save"),
    (strangers(), true, "Save"),
    (strangers(), false, "Save"),
    (strangers(), false, remover),
  )
  tab = open_with(blocks())
  go_to(tab, section)
  tab.click(opener)
  tab.type("Name", "Draft")
  save_elsewhere(tab, next, is_heard: is_heard)
  if not is_heard { tab.click(button) }
  expect saved_set(tab) == next and tab.has_text(css("dialog"), "or replaced the set")
  expect tab.value("Name") == "Draft" and tab.is_disabled("Save") and tab.is_disabled(remover)
  tab.click("Cancel")
  save_elsewhere(tab, blocks())
  expect tab.count(css("dialog")) == 0
}

test "long names fit a phone, and can be read whole on their tiles and cards" {
  set_time_limit(120s)
  stem = each(
    Text("Size=24, Style=Outlined, Weight=Regular, State=Default, Name=zoom-"),
    "W".repeat(254),
  )
  var set = finder()
  for id in 0..8 { set.rename(id, "{stem}{id}") }
  for id in [1, 5, 6] { set.set_locked(id, true) }
  set.set_spared(2, true)
  set.revise(3, block(10.5))
  tab = open_with(set)
  tab.resize(390, 740)
  for section in ["Icons", "Screens", "Review", "Redraw", "Pairs"] {
    go_to(tab, section)
    expect not tab.overflows_horizontally(css("html"))
  }

  judge(tab, ["distinct"])
  expect tab.is_visible("22 of 28 judged")
  go_to(tab, "Icons")
  expect tab.texts(css(".tile svg + .name")) == set.icons.map((_, icon) => copy icon.name)
  expect not tab.overflows_horizontally(css(".tile, .tile .name, .spotlight"))
  expect to_redraw(tab).has("{stem}7")
  expect not tab.overflows_horizontally(css(".block, .block :is(h3, p, button)"))
}
