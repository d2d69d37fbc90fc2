import json
import test_tabs { BrowserTab, css, open_tab }
import ../steps { asks_at_reload, block, blocks, finder, go_to, open_with, saved_set }

with test_tabs

fn add_icon(tab: BrowserTab, name: Str) {
  tab.click("Add or update icons")
  tab.type("SVG", "{name} {block(9.0)}")
  tab.click("Apply")
}

test "with storage full, the browser asks before a new icon is lost, until it's downloaded" {
  set_time_limit(120s)
  tab = open_with(blocks())
  tab.set_storage_full(true)
  add_icon(tab, "door")
  is_downloaded = each(false, true)
  if is_downloaded {
    tab.click("Download this set")
    expect json.decode<IconSet>(tab.downloads()[0].text()).icon_named("door") is not none
  }

  expect asks_at_reload(tab) != is_downloaded
}

type Step = change | undo | download | toggle_full

fn generate(tab: BrowserTab) {
  tab.click("New set")
  tab.click("Generate")
}

test "the browser asks just when the set is neither saved nor downloaded" {
  set_time_limit(600s)
  tab = open_with(blocks())
  tab.set_storage_full(true)

  // Each set that's generated is known by a number of its own.
  var numbers: List<Int> = [0], stored = 0, in_files = List<Int>(), is_full = true
  for at, step in [Step.change, any_step(), any_step(), any_step()] {
    match step {
      :change => {
        generate(tab)
        numbers.push(at + 1)
      }
      :undo if numbers.size == 1 => continue
      :undo => {
        tab.click("Undo")
        _ = numbers.pop()
      }
      :download => {
        tab.click("Download this set")
        in_files.push(numbers[numbers.size - 1])
      }
      :toggle_full => {
        is_full = not is_full
        tab.set_storage_full(is_full)
      }
    }

    if not is_full and step is :change | :undo { stored = numbers[numbers.size - 1] }
  }

  now = numbers[numbers.size - 1]
  expect asks_at_reload(tab) == (now != stored and not in_files.has(now))
}

fn any_step() -> Step { Step.all[each(0..Step.all.size)] }

fn shown_names(tab: BrowserTab) -> List<Text> { tab.texts(css(".tile svg + .name")) }

fn saved_names(tab: BrowserTab) -> List<Text> {
  saved_set(tab).icons.map((_, icon) => copy icon.name)
}

// The first tab has added "inA", which couldn't be saved, and the second has since saved "inB".
fn parted_tabs() -> (BrowserTab, BrowserTab) {
  (first, second) = (open_with(IconSet()), open_tab("/"))
  first.set_storage_full(true)
  add_icon(first, "inA")
  first.set_storage_full(false)
  add_icon(second, "inB")
  (first, second)
}

test "a tab whose save failed keeps its own icons, and doesn't save them over another tab's" {
  set_time_limit(120s)
  (first, second) = parted_tabs()
  add_icon(first, "inA2")
  expect saved_names(first) == ["inB"] and shown_names(second) == ["inB"]
  expect shown_names(first) == ["inA", "inA2"]
}

test "undoing a change that wasn't saved doesn't erase another tab's sparing and lock" {
  set_time_limit(120s)
  (first, second) = (open_with(finder()), open_tab("/"))
  first.set_storage_full(true)
  add_icon(first, "door")
  first.set_storage_full(false)
  go_to(second, "Redraw")
  second.click("Spare info")
  second.click("Lock search")
  first.click("Undo")
  theirs = saved_set(first)
  expect theirs.is_spared(5) and theirs.is_locked(0)
  first.click("Redo")
  expect saved_set(first) == theirs and shown_names(first).has("door")
}

type Move = change | undo | redo
data Turn { is_first_tab: Bool, move: Move, is_full: Bool }

const most_turns = 8

// Every icon starts out spared, and each change stops sparing another.
fn shown_changes(tab: BrowserTab) -> List<Int> {
  names = tab.texts(css(".spared-icons li p"))
  List.filled_by(most_turns, id => id).filter(id => not names.has("{id}"))
}

fn saved_changes(tab: BrowserTab) -> List<Int> {
  stored = saved_set(tab)
  stored.icons.keys().filter(id => not stored.is_spared(id))
}

test "however two tabs take turns, neither loses a change that the other made" (
  turns: [Turn; most_turns],
) {
  set_time_limit(300s)
  var start = IconSet()
  for id in 0..most_turns { start.set_spared(start.add_icon("{id}", block(9.0)), true) }
  tabs = [open_with(start), open_tab("/")]
  for tab in tabs { go_to(tab, "Redraw") }
  for id, turn in turns {
    (tab, other) = if turn.is_first_tab { (tabs[0], tabs[1]) } else { (tabs[1], tabs[0]) }
    (mine, theirs, stored) = (shown_changes(tab), shown_changes(other), saved_changes(tab))
    button = match turn.move {
      :change => Text("Stop sparing {id}")
      :undo => Text("Undo")
      :redo => Text("Redo")
    }

    if tab.is_disabled(button) { continue }
    tab.set_storage_full(turn.is_full)
    tab.click(button)

    // Only Undo takes a change away, and only one that was there to see.
    taken_back = mine.filter(change => not shown_changes(tab).has(change))
    expect taken_back.size == if turn.move == :undo { 1 } else { 0 }
    expect stored.all(change => saved_changes(tab).has(change) or mine.has(change))
    expect theirs.all(change => shown_changes(other).has(change) or mine.has(change))
  }
}
