import json
import test_tabs { css, open_tab }
import ../rules/helpers { give, pair }
import ../steps {
  block, blocks, finder, judge, open_set_file, open_with, queued, saved_set, spared, store_text,
  to_redraw,
}

with test_tabs

test "a new set replaces the old one, until it's undone" {
  tab = open_with(blocks())
  tab.click("New set")
  tab.click("Start empty")
  expect tab.is_visible("0 icons")
  tab.click("New set")
  tab.click("Generate")
  expect tab.count(css(".tile")) > 20
  tab.click("Undo")
  tab.click("Undo")
  expect tab.is_visible("5 icons")
}

test "a downloaded set opens in another browser, with its verdicts" {
  tab = open_with(blocks())
  judge(tab, ["confusable", "confusable"])
  tab.click("Download this set")
  colleague = open_tab("/", browser: "colleague")
  open_set_file(colleague, tab.downloads()[0].body)
  expect queued(colleague).is_empty() and to_redraw(colleague) == ["medium"]
}

test "a file keeps the locks, and the verdicts on earlier drawings and sizes" {
  var set = blocks()
  give(edit set, pair(0, 1), :confusable)
  give(edit set, pair(1, 2, size: 24), :distinct)
  set.revise(0, block(6.0))
  set.set_locked(0, true)
  tab = open_with(set)
  tab.click("Download this set")
  colleague = open_tab("/", browser: "colleague")
  open_set_file(colleague, tab.downloads()[0].body)
  expect saved_set(colleague) == set
}

test "a file that isn't a set changes nothing" {
  whole = json.encode(blocks())
  tab = open_with(blocks())
  open_set_file(tab, each("hello", `{"name":"my-package"}`, whole[..200]).bytes)
  expect tab.is_visible("team.json isn’t a set that was downloaded from this page.")
  expect tab.is_visible("5 icons")
}

test "a download still opens if one of its icons is no longer accepted, and that icon says so" {
  var set = blocks()
  set.revise(0, "<svg><circle r='9' style='marker: url(#a)'/></svg>")
  tab = open_with(set)
  tab.click("Download this set")
  colleague = open_tab("/", browser: "colleague")
  open_set_file(colleague, tab.downloads()[0].body)
  expect colleague.is_visible("5 icons") and saved_set(colleague) == set
  expect colleague.texts(css(".tile:has(.danger) .name")) == ["wide", "can’t be drawn"]
}

// The page wrote this from `finder()`, before icons could be spared.
const set_before_sparing: [u8] = embed "set_before_sparing.json"

test "a set from before sparing opens with its list, from a file or from the browser" {
  set_time_limit(120s)
  tab = open_with(blocks())
  if each(true, false) {
    open_set_file(tab, set_before_sparing)
  } else {
    store_text(tab, set_before_sparing.utf8_lossy())
    tab.reload()
  }

  expect saved_set(tab) == finder() and to_redraw(tab) == ["search", "key", "info"]
  expect spared(tab).is_empty()
}

test "a set that has a cut name, or a drawing that's now refused, opens with all that it had" {
  set_time_limit(120s)
  var set = finder()
  set.rename(0, "Size=24, Style=Outlined, Weight=Regular, State=Hover Actif, ")
  set.revise(7, "<svg><circle r='9' style='&st0;'/></svg>")
  give(edit set, pair(5, 7), :confusable)
  set.set_locked(0, true)
  set.set_spared(5, true)
  tab = open_with(set)
  expect tab.is_visible("8 icons") and tab.is_visible("can’t be drawn")
  expect to_redraw(tab) == ["zoom-in", "zoom-out", "pin", "alert", "clock"]
  expect spared(tab) == ["info"]
  tab.click("Download this set")
  expect json.decode<IconSet>(tab.downloads()[0].text()) == set
}
