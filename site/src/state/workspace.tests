import json
import test_tabs { BrowserTab }
import ../steps { block, blocks, open_with }

with test_tabs

fn add_icon(tab: BrowserTab, name: Str) {
  tab.click("Add icons")
  tab.type("SVG", "{name} {block(9.0)}")
  tab.click("Add 1 icon")
}

// A test's tab always agrees to go.
fn asks_at_reload(tab: BrowserTab) -> Bool {
  tab.reload()
  tab.browser_messages() == ["Leave site?"]
}

test "with storage full, the browser asks before a new icon is lost, until it's downloaded" {
  set_time_limit(120s)
  tab = open_with(blocks())
  tab.set_storage_full(true)
  add_icon(tab, "door")
  is_downloaded = each(false, true)
  if is_downloaded {
    tab.click("Download this set")
    expect json.decode<IconSet>(tab.downloads()[0].text()).icon_named("door") is not none
  }

  expect asks_at_reload(tab) != is_downloaded
}
