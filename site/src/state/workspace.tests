import json
import test_tabs { BrowserTab }
import ../steps { asks_at_reload, block, blocks, open_with }

with test_tabs

fn add_icon(tab: BrowserTab, name: Str) {
  tab.click("Add or update icons")
  tab.type("SVG", "{name} {block(9.0)}")
  tab.click("Apply")
}

test "with storage full, the browser asks before a new icon is lost, until it's downloaded" {
  set_time_limit(120s)
  tab = open_with(blocks())
  tab.set_storage_full(true)
  add_icon(tab, "door")
  is_downloaded = each(false, true)
  if is_downloaded {
    tab.click("Download this set")
    expect json.decode<IconSet>(tab.downloads()[0].text()).icon_named("door") is not none
  }

  expect asks_at_reload(tab) != is_downloaded
}

type Step = change | undo | download | toggle_full

fn generate(tab: BrowserTab) {
  tab.click("New set")
  tab.click("Generate")
}

test "the browser asks just when the set is neither saved nor downloaded" {
  set_time_limit(600s)
  tab = open_with(blocks())
  tab.set_storage_full(true)

  // Each set that's generated is known by a number of its own.
  var numbers: List<Int> = [0], stored = 0, in_files = List<Int>(), is_full = true
  for at, step in [Step.change, any_step(), any_step(), any_step()] {
    match step {
      :change => {
        generate(tab)
        numbers.push(at + 1)
      }
      :undo if numbers.size == 1 => continue
      :undo => {
        tab.click("Undo")
        _ = numbers.pop()
      }
      :download => {
        tab.click("Download this set")
        in_files.push(numbers[numbers.size - 1])
      }
      :toggle_full => {
        is_full = not is_full
        tab.set_storage_full(is_full)
      }
    }

    if not is_full and step is :change | :undo { stored = numbers[numbers.size - 1] }
  }

  now = numbers[numbers.size - 1]
  expect asks_at_reload(tab) == (now != stored and not in_files.has(now))
}

fn any_step() -> Step { Step.all[each(0..Step.all.size)] }
