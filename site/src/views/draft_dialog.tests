import test_tabs { BrowserTab, css }
import ../rules/pairs { Screen }
import ../steps { asks_at_reload, block, blocks, go_to, open_with, save_elsewhere, saved_set }

with test_tabs

test "Escape on a button of Add or update icons asks before it throws away what was pasted" {
  set_time_limit(120s)
  tab = open_with(blocks())
  tab.click("Add or update icons")
  tab.type("SVG", block(9.0) + block(6.0))
  tab.press_in("Cancel", "escape")
  expect tab.is_visible("Discard your changes?")
  tab.click("Keep editing")
  expect tab.is_visible("2 new") and tab.is_enabled("Apply")
  tab.click("Cancel")
  expect tab.count(css("dialog")) == 0
  tab.click("Add or update icons")
  tab.press_in("Cancel", "escape")
  expect tab.count(css("dialog")) == 0
}

// Every field of every dialog that has a draft.
type Field =
  | pasted_text
  | pasted_screen
  | pasted_new_screen
  | icon_name
  | icon_drawing
  | icon_lock
  | screen_name
  | screen_size
  | screen_icons
  | new_screen_name
  | pasted_rows

fn Field.open_dialog(self, tab: BrowserTab) {
  match self {
    :pasted_text | :pasted_screen | :pasted_new_screen => tab.click("Add or update icons")
    :icon_name | :icon_drawing | :icon_lock => tab.click(css(".tile .name", text: "wide"))
    :screen_name | :screen_size | :screen_icons | :new_screen_name => {
      go_to(tab, "Screens")
      tab.click(if self == :new_screen_name { "Add a screen" } else { "Edit Toolbar" })
    }
    :pasted_rows => {
      go_to(tab, "Screens")
      tab.click("Paste screens")
    }
  }
}

// Changes the field, or with `is_back` puts it back as it was.
fn Field.change(self, tab: BrowserTab, is_back: Bool = false) {
  match self {
    :pasted_text => tab.type("SVG", if is_back { "" } else { "M1 1h9" })
    :pasted_screen => tab.click("Dock")
    :pasted_new_screen => tab.click("A new screen")
    :icon_name => tab.type("Name", if is_back { "wide" } else { "broad" })
    :icon_drawing => tab.click(if is_back { "Version 1" } else { "Tilted" })
    :icon_lock => tab.click("Locked")
    :screen_name => tab.type("Name", if is_back { "Toolbar" } else { "Ribbon" })
    :screen_size => tab.type(css("dialog [type=range]"), if is_back { "16" } else { "24" })
    :screen_icons if is_back => tab.click(css(".chip-remove[aria-label*=twin]"))
    :screen_icons => tab.click("Add every icon")
    :new_screen_name => tab.type("Name", if is_back { "" } else { "Menu" })
    :pasted_rows => tab.type("Rows", if is_back { "" } else { "Menu, 8" })
  }
}

fn open_changed() -> (BrowserTab, Field) {
  (tab, field) = (open_with(blocks()), Field.all[each(0..Field.all.size)])
  field.open_dialog(tab)
  field.change(tab)
  (tab, field)
}

test "a change to any field is kept whole until the designer agrees to discard it" {
  set_time_limit(300s)
  (tab, field) = open_changed()
  tab.focus("Cancel")
  before = tab.screen()
  tab.press("escape")
  tab.click("Keep editing")
  expect tab.screen() == before

  // Escape declines the question too, however often it's pressed.
  for _ in 0..4 { tab.press("escape") }
  expect tab.screen() == before
  tab.press("escape")
  tab.click("Discard")
  expect tab.count(css("dialog")) == 0 and saved_set(tab) == blocks()
  field.open_dialog(tab)
  field.change(tab)
  expect asks_at_reload(tab)
}

test "nothing is asked after Cancel, or of a field that's been put back" {
  set_time_limit(300s)
  (tab, field) = open_changed()
  tab.click("Cancel")
  field.open_dialog(tab)
  field.change(tab)
  field.change(tab, is_back: true)
  tab.press_in("Cancel", "escape")
  expect tab.count(css("dialog")) == 0
  field.open_dialog(tab)
  expect not asks_at_reload(tab)
}

test "nothing is asked once a draft is saved, or of changes that another tab made" {
  set_time_limit(120s)
  (tab, field) = (open_with(blocks()), each(Field.icon_name, Field.screen_size))
  field.open_dialog(tab)
  field.change(tab)
  tab.click("Save")
  tab.click(if field == :icon_name { css(".tile .name", text: "broad") } else { "Edit Toolbar" })
  var theirs = blocks()
  theirs.set_locked(0, true)
  theirs.replace_screen(theirs.screens.key_at(0), Screen { name: "Bar", size: 8, icons: [4, 2, 0] })
  save_elsewhere(tab, theirs)
  expect not asks_at_reload(tab)
}
