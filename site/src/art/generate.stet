// Makes up an icon set with the usual fault of real ones: families of icons that share a frame, and
// differ only in a small mark.
import random { Rng }
import ../rules/icon_set { IconSet }
import ../rules/pairs { IconId, PixelSize, Screen }

// `middle` is the height at which a mark looks centered in the frame.
table Frame | middle: Int | outline: Str {
  circle    | 12          | "M22 12a10 10 0 0 1-20 0 10 10 0 0 1 20 0z"
  square    | 12          | "M6 3h12q3 0 3 3v12q0 3-3 3H6q-3 0-3-3V6q0-3 3-3z"
  hexagon   | 12          | "M12 2l9 5v10l-9 5-9-5V7z"
  shield    | 11          | "M12 2l8 3v7q0 7-8 10-8-3-8-10V5z"
  file      | 13          | "M6 2h8l6 6v12q0 2-2 2H6q-2 0-2-2V4q0-2 2-2z"
  folder    | 13          | "M4 3h5l2 3h9q2 0 2 2v10q0 2-2 2H4q-2 0-2-2V5q0-2 2-2z"
  chat      | 10          | "M4 3h16q2 0 2 2v10q0 2-2 2H7l-5 5V5q0-2 2-2z"
  calendar  | 14          | "M5 5h14q2 0 2 2v13q0 2-2 2H5q-2 0-2-2V7q0-2 2-2zM8 2v5M16 2v5"
}

// A mark is drawn around the origin.
table Mark | outline: Str {
  plus     | "M-3.5 0h7M0-3.5v7"
  minus    | "M-4 0h8"
  check    | "M-4 0l2.5 3L4-3"
  cross    | "M-3-3l6 6M3-3l-6 6"
  up       | "M0 3.5v-7M-3.5 0L0-3.5 3.5 0"
  down     | "M0-3.5v7M-3.5 0L0 3.5 3.5 0"
  alert    | "M0-3.5V0M0 3.5h0"
  lines    | "M-4-2h8M-4 2h5"
  play     | "M-2-3.5L3.5 0-2 3.5z"
}

table Symbol | outline: Str {
  search     | "M17 10a7 7 0 0 1-14 0 7 7 0 0 1 14 0zM15 15l6 6"
  home       | "M3 10l9-8 9 8v11h-6v-7H9v7H3z"
  star       | "M12 2l3 6.5 7 1-5 5 1.2 7L12 18l-6.2 3.5 1.2-7-5-5 7-1z"
  heart      | "M12 21l-8.4-8.5A5.4 5.4 0 0 1 12 6a5.4 5.4 0 0 1 8.4 6.5z"
  bell       | "M3 17q3-2 3-9a6 6 0 0 1 12 0q0 7 3 9zM10 21h4"
  pencil     | "M3 21l1-5L17 3l4 4L8 20zM14 6l4 4"
  person     | "M16 7a4 4 0 0 1-8 0 4 4 0 0 1 8 0zM4 21q0-6 8-6t8 6"
  bolt       | "M13 2L4 14h8l-1 8 9-12h-8z"
  send       | "M22 2l-7 20-4-9-9-4zM22 2L11 13"
  flag       | "M5 22V3h15l-4 5 4 5H5"
  menu       | "M3 6h18M3 12h18M3 18h18"
  funnel     | "M2 3h20l-8 9v9l-4-2v-7z"
}

table Place | title: Str       | size: PixelSize {
  toolbar   | "Editor toolbar" | 16
  sidebar   | "Sidebar"        | 20
  status    | "Status bar"     | 12
  tabs      | "Tab bar"        | 24
}

const svg_start = """
  <svg xmlns="http://www.w3.org/2000/svg" viewBox="0 0 24 24"
    fill="none" stroke="currentColor" stroke-width="2"
    stroke-linecap="round" stroke-linejoin="round">
  """

// The same seed always gives the same set.
pub fn generated_set(seed: Int) -> IconSet {
  var rng = random.new(seed), set = IconSet()
  frames = rng.sample(Frame.all, Frame.all.size)
  for index, place in Place.all {
    var icons = List<IconId>()
    for (count, frame) in [(3, frames[2 * index]), (2, frames[2 * index + 1])] {
      for mark in rng.sample(Mark.all, count) { icons.push(add_framed(edit set, frame, mark)) }
    }

    for symbol in rng.sample(Symbol.all, 3) { icons.push(add_symbol(edit set, symbol)) }
    rng.shuffle(edit icons)
    set.add_screen(Screen { name: place.title, size: place.size, icons })
  }

  set
}

fn add_framed(edit set: IconSet, frame: Frame, mark: Mark) -> IconId {
  placed = "<path d=\"{mark.outline}\" transform=\"translate(12 {frame.middle})\"/>"
  set.add_icon(
    "{frame.name}-{mark.name}",
    in_line_style("<path d=\"{frame.outline}\"/>\n  {placed}"),
  )
}

// A symbol may be on several screens, but it's in the set only once.
fn add_symbol(edit set: IconSet, symbol: Symbol) -> IconId {
  set.icon_named(symbol.name) else set.add_icon(symbol.name, line_icon(symbol.outline))
}

pub fn line_icon(path_data: Str) -> Text { in_line_style("<path d=\"{path_data}\"/>") }

// An SVG that strokes these shapes with the set's round pen.
fn in_line_style(shapes: Str) -> Text { "{svg_start}\n  {shapes}\n</svg>" }
