fn listed(screens: [Screen]) -> List<Text> {
  pairs_on(screens).map(pair => "{pair.first}-{pair.second} at {pair.size}").sorted()
}

test "icons are paired within a screen, and not across screens" {
  toolbar = Screen { name: "Toolbar", size: 16, icons: [3, 1, 2] }
  menu = Screen { name: "Menu", size: 16, icons: [3, 4] }
  expect listed([toolbar, menu]) == ["1-2 at 16", "1-3 at 16", "2-3 at 16", "3-4 at 16"]
}

test "icons that meet on several screens make one pair for each size" {
  toolbar = Screen { name: "Toolbar", size: 16, icons: [1, 2] }
  menu = Screen { name: "Menu", size: 16, icons: [2, 1] }
  dock = Screen { name: "Dock", size: 32, icons: [1, 2] }
  expect listed([toolbar, menu, dock]) == ["1-2 at 16", "1-2 at 32"]
}

test "an icon is never paired with itself" {
  expect listed([]).is_empty()
  expect listed([Screen { name: "Toolbar", size: 16, icons: [1, 1] }]).is_empty()
}
