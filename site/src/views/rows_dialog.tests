import test_tabs { BrowserTab, css }
import ../rules/helpers { pair }
import ../rules/icon_set { IconSet }
import ../steps { open_with, paste_rows, player, queued, save_elsewhere, saved_set }

with test_tabs

fn changes(tab: BrowserTab) -> List<Text> { tab.texts(css(".changes li > *")) }

test "rows change one screen and add another, in one change" {
  set_time_limit(120s)
  tab = open_with(player())
  paste_rows(tab, "Player, 16, next, back\n\"Bar, top\", 24, next, stop, stop,")
  expect changes(tab) == [
    "Player", "Goes from 24 to 16 px.", "Loses stop.",
    "Bar, top", "New at 24 px, with 2 icons.", "Gains next, stop.",
  ]
  tab.click("Apply")
  set = saved_set(tab)
  expect set.screens.values() == [
    Screen { name: "Player", size: 16, icons: [0, 1] },
    Screen { name: "Bar, top", size: 24, icons: [0, 2] },
  ]
  expect set.pairs().size == 2 and set.verdict(pair(0, 2, size: 24)) == some(:distinct)
  expect queued(tab) == ["next and back"] and tab.is_visible("To recheck")

  paste_rows(tab, "Player\t16\tnext\tback\nBar, top\t24\tnext\tstop\tstop\t")
  expect tab.is_visible("0 new, 0 changed and 2 unchanged.") and tab.is_disabled("Apply")
  tab.click("Cancel")
  tab.click("Undo")
  expect saved_set(tab) == player()
}

test "nothing is applied until every bad row is mended" {
  tab = open_with(player())
  paste_rows(tab, "Menu, 20, next, back\nDock, 49, next\nTray, 16, nxt")
  expect tab.texts(css(".bad-rows li"))
    == ["Row 2: Its size isn’t a whole number from 8 to 48.", "Row 3: No icon is called “nxt”."]
  expect tab.is_disabled("Apply")
  tab.type("Rows", "Menu, 20, next, back")
  tab.click("Apply")
  expect saved_set(tab).screens.values()
    == player().screens.values() + [Screen { name: "Menu", size: 20, icons: [0, 1] }]
}

test "a bad row's number counts the blank ones, and a change of order alone is shown" {
  tab = open_with(player())
  paste_rows(tab, "\nPlayer, 24, stop, next, back\n\n, 7")
  expect tab.texts(css(".bad-rows li"))
    == ["Row 4: It has no name. Its size isn’t a whole number from 8 to 48."]
  expect changes(tab) == ["Player", "Has a new order: stop, next, back."]
}

test "the preview follows another tab, and a stale one isn't applied" {
  set_time_limit(120s)
  tab = open_with(player())
  paste_rows(tab, "Player, 24, next, back")
  expect changes(tab) == ["Player", "Loses stop."]
  var theirs = player()
  theirs.replace_screen(3, Screen { name: "Player", size: 32, icons: [0] })
  is_heard = each(true, false)
  save_elsewhere(tab, theirs, is_heard: is_heard)
  if not is_heard { tab.click("Apply") }
  expect saved_set(tab) == theirs and tab.has_text(css("dialog"), "nothing was applied") != is_heard
  expect changes(tab) == ["Player", "Goes from 32 to 24 px.", "Gains back."]
  save_elsewhere(tab, IconSet())
  expect tab.texts(css(".bad-rows li"))
    == ["Row 1: No icon is called “next”. No icon is called “back”."]
}
