import json
import test_tabs { BrowserTab, css, open_tab }
import ../steps { asks_at_reload, block, blocks, finder, go_to, open_with, saved_set, store_text }

with test_tabs

fn add_icon(tab: BrowserTab, name: Str) {
  tab.click("Add or update icons")
  tab.paste("SVG", "{name} {block(9.0)}")
  tab.click("Apply")
}

test "with storage full, the browser asks before a new icon is lost, until it's downloaded" {
  set_time_limit(120s)
  tab = open_with(blocks())
  tab.set_storage_full(true)
  add_icon(tab, "door")
  is_downloaded = each(false, true)
  if is_downloaded {
    tab.click("Download this set")
    expect json.decode<IconSet>(tab.downloads()[0].text()).icon_named("door") is not none
  }

  expect asks_at_reload(tab) != is_downloaded
}

type Step = change | undo | download | toggle_full

fn generate(tab: BrowserTab) {
  tab.click("New set")
  tab.click("Generate")
}

test "the browser asks just when the set is neither saved nor downloaded" {
  set_time_limit(600s)
  tab = open_with(blocks())
  tab.set_storage_full(true)

  // Each set that's generated is known by a number of its own.
  var numbers: List<Int> = [0], stored = 0, in_files = List<Int>(), is_full = true
  for at, step in [Step.change, any_step(), any_step(), any_step()] {
    match step {
      :change => {
        generate(tab)
        numbers.push(at + 1)
      }
      :undo if numbers.size == 1 => continue
      :undo => {
        tab.click("Undo")
        _ = numbers.pop()
      }
      :download => {
        tab.click("Download this set")
        in_files.push(numbers[numbers.size - 1])
      }
      :toggle_full => {
        is_full = not is_full
        tab.set_storage_full(is_full)
      }
    }

    if not is_full and step is :change | :undo { stored = numbers[numbers.size - 1] }
  }

  now = numbers[numbers.size - 1]
  expect asks_at_reload(tab) == (now != stored and not in_files.has(now))
}

fn any_step() -> Step { Step.all[each(0..Step.all.size)] }

fn shown_names(tab: BrowserTab) -> List<Text> { tab.texts(css(".tile svg + .name")) }

fn saved_names(tab: BrowserTab) -> List<Text> {
  saved_set(tab).icons.map((_, icon) => copy icon.name)
}

// The first tab has added "inA", which couldn't be saved, and the second has since saved "inB".
fn parted_tabs() -> (BrowserTab, BrowserTab) {
  (first, second) = (open_with(IconSet()), open_tab("/"))
  first.set_storage_full(true)
  add_icon(first, "inA")
  first.set_storage_full(false)
  add_icon(second, "inB")
  (first, second)
}

test "a tab whose save failed keeps its own icons, and doesn't save them over another tab's" {
  set_time_limit(120s)
  (first, second) = parted_tabs()
  add_icon(first, "inA2")
  expect saved_names(first) == ["inB"] and shown_names(second) == ["inB"]
  expect shown_names(first) == ["inA", "inA2"]
}

test "undoing a change that wasn't saved doesn't erase another tab's sparing and lock" {
  set_time_limit(120s)
  (first, second) = (open_with(finder()), open_tab("/"))
  first.set_storage_full(true)
  add_icon(first, "door")
  first.set_storage_full(false)
  go_to(second, "Redraw")
  second.click("Spare info")
  second.click("Lock search")
  first.click("Undo")
  theirs = saved_set(first)
  expect theirs.is_spared(5) and theirs.is_locked(0)
  first.click("Redo")
  expect saved_set(first) == theirs and shown_names(first).has("door")
}

const keep_own = "Keep this tab’s"
const keep_other = "Keep the other tab’s"

test "the set that's chosen is saved, and the tabs follow each other again" {
  set_time_limit(120s)
  (first, second) = parted_tabs()
  expect first.is_visible(keep_own) and not second.is_visible(keep_own)
  (change, own): (Str, List<Text>) = each(("add", ["inA", "inA2"]), ("undo", []))
  if change == "add" { add_icon(first, "inA2") } else { first.click("Undo") }
  choice = each(keep_own, keep_other)
  first.click(choice)
  kept: List<Text> = if choice == keep_own { own } else { ["inB"] }
  expect saved_names(first) == kept and not first.is_visible(keep_own)
  expect shown_names(first) == kept and shown_names(second) == kept
  expect first.is_disabled("Redo") or choice == keep_own
  expect first.is_disabled("Undo") or choice == keep_own
  add_icon(second, "later")
  expect shown_names(first) == kept + ["later"] and not asks_at_reload(first)
}

test "until a choice is saved, it stays open, and the browser asks before this tab's set is lost" {
  set_time_limit(120s)
  (first, _) = parted_tabs()
  first.set_storage_full(true)
  first.click(keep_own)
  first.set_storage_full(false)
  add_icon(first, "inA2")
  expect saved_names(first) == ["inB"] and first.is_visible(keep_own)
  is_downloaded = each(false, true)
  if is_downloaded {
    first.click("Download this tab’s first")
    expect json.decode<IconSet>(first.downloads()[0].text()).icons.size == 2
  }

  expect asks_at_reload(first) != is_downloaded
}

test "a tab whose save failed doesn't save over what it hasn't heard of, or can't read" {
  set_time_limit(120s)
  tab = open_with(IconSet())
  tab.set_storage_full(true)
  add_icon(tab, "inA")
  tab.set_storage_full(false)
  is_readable = each(true, false)
  theirs = if is_readable { json.encode(blocks()) } else { "\{}" }
  store_text(tab, theirs, is_heard: false)
  add_icon(tab, "inA2")
  expect tab.stored(:local, "icon-set") == theirs and tab.is_enabled(keep_other) == is_readable
}

test "there's nothing to choose once the other tab has taken its change back" {
  set_time_limit(120s)
  (first, second) = parted_tabs()
  add_icon(first, "inA2")
  second.click("Undo")
  expect not first.is_visible(keep_own)
  add_icon(first, "inA3")
  expect saved_names(first) == ["inA", "inA2", "inA3"]
}

test "the question outlasts an Undo and the other tab's later saves, and its set comes whole" {
  set_time_limit(120s)
  (first, second) = parted_tabs()
  add_icon(second, "inB2")
  first.click("Undo")
  expect shown_names(first).is_empty() and first.is_visible(keep_other)
  expect saved_names(first) == ["inB", "inB2"]
  first.click(keep_other)
  expect shown_names(first) == ["inB", "inB2"]
  expect first.is_disabled("Undo") and first.is_disabled("Redo") and not asks_at_reload(first)
}

type Move = change | undo | redo
data Turn { is_first_tab: Bool, move: Move, is_full: Bool }

const most_turns = 8

// Every icon starts out spared, and each change stops sparing another.
fn shown_changes(tab: BrowserTab) -> List<Int> {
  names = tab.texts(css(".spared-icons li p"))
  List.filled_by(most_turns, id => id).filter(id => not names.has("{id}"))
}

fn saved_changes(tab: BrowserTab) -> List<Int> {
  stored = saved_set(tab)
  stored.icons.keys().filter(id => not stored.is_spared(id))
}

test "however two tabs take turns, neither loses a change that the other made" (
  turns: [Turn; most_turns],
) {
  set_time_limit(300s)
  var start = IconSet()
  for id in 0..most_turns { start.set_spared(start.add_icon("{id}", block(9.0)), true) }
  tabs = [open_with(start), open_tab("/")]
  for tab in tabs { go_to(tab, "Redraw") }
  var undone = [Set<Int>(), Set<Int>()]
  for id, turn in turns {
    at = if turn.is_first_tab { 0 } else { 1 }
    (tab, other) = (tabs[at], tabs[1 - at])
    (mine, theirs, stored) = (shown_changes(tab), shown_changes(other), saved_changes(tab))
    button = match turn.move {
      :change => Text("Stop sparing {id}")
      :undo => Text("Undo")
      :redo => Text("Redo")
    }

    if tab.is_disabled(button) { continue }
    tab.set_storage_full(turn.is_full)
    tab.click(button)

    // Only Undo takes a change away. If that can't be saved at once, a later save does it.
    taken_back = mine.filter(change => not shown_changes(tab).has(change))
    expect taken_back.size == if turn.move == :undo { 1 } else { 0 }
    for change in taken_back { undone[at].add(change) }
    expect stored.all(change => saved_changes(tab).has(change) or undone[at].has(change))
    expect theirs.all(change => shown_changes(other).has(change) or undone[at].has(change))
  }
}
