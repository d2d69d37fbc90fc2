import ./svg

test "each svg is one icon, named by its label, its title or its id" {
  text = "<?xml version='1.0'?>\nnotes\ncafé\n<svg id='a'>é</svg>\r\n"
    + "<!-- license --><svg id='b'><title>R&amp;D</title></svg><svg id='c'></svg><svg><svg></svg></svg>"
  expect icons_in(text).map(icon => icon.name) == ["café", "R&D", "c", "icon"]
  expect icons_in(text).map(icon => icon.is_named) == [true, false, false, false]
  expect icons_in(text)[0].source == "<svg id='a'>é</svg>"
  expect icons_in(text)[3].source == "<svg><svg></svg></svg>"
  expect icons_in(" \n").is_empty()
}

test "an svg that's cut short isn't dropped in silence" {
  expect icons_in("<svg></svg><svg><path").map(icon => icon.source) == ["<svg></svg>", "<svg><path"]
}

test "loose shapes and path data are accepted" {
  expect svg.parse(as_svg("<circle r='4'/>")).layers().size == 1
  expect svg.parse(as_svg("M2 2h9v9z")).layers()[0].brush is :fill(_)
  expect svg.parse(as_svg("M2 2h9v9")).layers()[0].brush is :stroke(_)
}

const pieces = [
  "<svg>",
  "</svg>",
  "<g ",
  "</g>",
  "<path d='M1 1h4v4z'/>",
  "<title>",
  "é",
  "\r\n",
  ">",
  "\u{feff}",
]

test "no jumble of markup panics" (choices: List<u8>, extra: Text) {
  text = choices.map(choice => Text(pieces[choice % pieces.size])).join("") + extra
  for icon in icons_in(text) {
    _ = svg.parse(icon.source) catch _ { continue }
  }
}

const whole_icon = "<svg><g><circle r='4'/></g><!-- a note --><path d='M1 1h4v4z'/></svg>"

test "an svg that's cut short anywhere is refused" {
  expect svg.problem_with(whole_icon) is none
  for end in 1..whole_icon.size {
    for icon in icons_in(whole_icon[..end]) { expect svg.problem_with(icon.source) is not none }
  }
}

const preambles = ["", "<?xml version='1.0'?>\n", "<!DOCTYPE svg [\n<!ENTITY a 'b'>\n]>\n"]

test "each file gives its own icon, under its own name" (names: List<List<u8>>, choice: u8) {
  spelled = names.map(name => "x" + name.map(it => "{Char("<>&;/!-]copy"[it % 12])}").join(""))
  contents = "{preambles[choice % 3]}{whole_icon}\n"
  expect icons_in("door\n{contents}")
    == [Arrival { name: "door", is_named: true, source: whole_icon }]
  expect icons_in(spelled.map(name => labeled(name, contents)).join(""))
    == spelled.map(name => Arrival { name, is_named: true, source: whole_icon })
}

test "a name that's given is kept whole, however long it is" (length: u8, last: u8) {
  name = "é, ".repeat(length) + "{Char("ab/."[last % 4])}"
  for text in ["{name}\n{whole_icon}", labeled(name, whole_icon)] {
    expect icons_in(text).map(icon => icon.name) == [name]
  }

  // A file's name may have a line break in it.
  expect icons_in(labeled("{name}\r\nx", whole_icon)).map(icon => icon.name) == ["{name}  x"]
}

test "a name from inside the SVG is cut to 60 bytes" {
  expect icons_in("<svg id='{"a".repeat(300)}'></svg>")[0].name == "a".repeat(60)
}
