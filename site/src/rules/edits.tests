import ./helpers { toolbar_of }

test "a screen takes the icons that either of two dialogs added or removed" {
  var set = toolbar_of(6)
  opened = Screen { name: "Menu", size: 20, icons: [0, 1, 2] }
  menu = set.add_screen(opened)
  save_screen(edit set, menu, opened, Screen { ..opened, icons: [2, 1, 3, 5] })
  expect set.screens[menu].icons == [2, 1, 3, 5]
  save_screen(edit set, menu, opened, Screen { ..opened, icons: [0, 1, 4, 5] })
  expect set.screens[menu].icons == [1, 4, 5, 3]
}
