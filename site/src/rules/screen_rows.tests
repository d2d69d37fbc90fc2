import ./helpers { toolbar_of }
import ./rows { rows_in }

fn outcomes_of(set: IconSet, text: Str) -> List<Outcome> {
  rows = rows_in(text)
  rows.map(row => outcome_of(set, rows, row))
}

test "a bad row has each of its reasons" {
  var set = toolbar_of(2)
  for _ in 0..2 { set.add_screen(Screen { name: "Menu", size: 16 }) }
  text = ",16\n,16\nMenu,16\nBar,8\nBar,48\nDock\nTray,7,Icon 0,icon 1,x,x\n\"Tab,16"
  expect outcomes_of(set, text) == [
    :bad([:no_name]),
    :bad([:no_name]),
    :bad([:shared_name]),
    :bad([:repeated_name]),
    :bad([:repeated_name]),
    :bad([:bad_size]),
    :bad([:bad_size, :unknown_icon("Icon 0"), :unknown_icon("x")]),
    :bad([:bad_quotes]),
  ]
}

test "a size is a whole number from 8 to 48" {
  for size in ["", "7", "49", "16.5", "-16", "16px", "1e1", "99999999999999999999"] {
    expect outcomes_of(IconSet(), "Bar,{size}") == [:bad([:bad_size])]
  }

  expect outcomes_of(IconSet(), "a,8\nb,48")
    == [:new(Screen { name: "a", size: 8 }), :new(Screen { name: "b", size: 48 })]
}

test "only its exact name finds a screen, and a new order is a change" {
  expect outcomes_of(toolbar_of(2), "toolbar,16\nToolbar,16,icon 1,,icon 0,icon 1") == [
    :new(Screen { name: "toolbar", size: 16 }),
    :changed(2, Screen { name: "Toolbar", size: 16, icons: [1, 0] }),
  ]
}

type Pick = Int where 0 <= it <= 5
data Listed { name: Pick, size: Pick, icons: List<Pick> }

const names: List<Text> = ["Toolbar", "Menu", "Dock", "Tray", "Tabs", "Bar"]
const sizes = [8, 16, 16, 24, 48, 49]

test "rows give the screens that they list, or nothing, and nothing the second time" (
  listed: List<Listed>,
) {
  var set = toolbar_of(6)
  set.add_screen(Screen { name: "Menu", size: 24, icons: [1, 0] })
  var expected = set.screens.values(), text = "", is_bad = false
  before = copy set
  for row in listed {
    name = names[row.name]
    text += "{name}, {sizes[row.size]}{row.icons.map(id => ", icon {id}").join("")}\n"
    size = PixelSize.of(sizes[row.size])
    is_bad = is_bad or size is none or listed.count(other => other.name == row.name) > 1
    var screen = Screen { name, size: size else continue }
    for id in row.icons {
      if not screen.icons.has(id) { screen.icons.push(id) }
    }

    if row.name < 2 { expected[row.name] = screen } else { expected.push(screen) }
  }

  apply_rows(edit set, outcomes_of(set, text))
  expect if is_bad { set == before } else { set.screens.values() == expected }
  expect set.icons == before.icons and not can_apply(outcomes_of(set, text))
}
