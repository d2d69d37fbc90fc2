import ./fixtures { framed, rendered }
import ./svg
import ./svg_refusals { max_source_bytes }

const disc = "<circle cx='12' cy='12' r='10'/>"
const clipped_disc = "<circle cx='12' cy='12' r='10' clip-path='url(#c)'/>"
const left_half = "<rect width='12' height='24'/>"

fn clip(shapes: Str, attributes: Str = "") -> Text {
  "<clipPath id='c' {attributes}>{shapes}</clipPath>"
}

test "a disc keeps just the columns that its clip path covers" {
  (rectangle, from, to) = each(
    (left_half, 0, 8),
    ("<rect width='12' height='24' transform='translate(12)'/>", 8, 16),
    ("<rect width='24' height='24'/>", 0, 16),
  )
  unclipped = rendered(disc, 16).ink
  expect rendered(clip(rectangle) + clipped_disc, 16).ink
    == List.filled_by(256, at => if from <= at % 16 < to { unclipped[at] } else { 0 })
}

type Shift = Int where -3 <= it <= 3

// It lies around the middle of the grid, so that blocks often overlap.
data Block { x: Shift, y: Shift, is_wide: Bool }

fn Block.width(self) -> Int {
  if @is_wide { 20 } else { 5 }
}

fn Block.to_svg(self, attributes: Str = "") -> Text {
  "<rect x='{8 + @x}' y='{8 + @y}' width='{@width()}' height='6' {attributes}/>"
}

fn Block.covers(self, x: Int, y: Int) -> Bool { 0 <= x - 8 - @x < @width() and 0 <= y - 8 - @y < 6 }

// A group that holds one block, and then the next level. The group, its clip path and that path's
// rectangle are each moved across.
data Level { block: Block, window: Block, shifts: (Shift, Shift, Shift) }

fn is_inked(levels: [Level], x: Int, y: Int) -> Bool {
  level = levels.first() else return false
  (of_group, of_clip, of_window) = level.shifts
  level.window.covers(x - of_group - of_clip - of_window, y)
    and (level.block.covers(x - of_group, y) or is_inked(levels[1..], x - of_group, y))
}

test "ink shows just where every clip path around it lets it" (levels: List<Level>) {
  var groups = "", definitions = ""
  for at, level in levels {
    (of_group, of_clip, of_window) = level.shifts
    groups += "<g clip-path='url(#c{at})' transform='translate({of_group})'>{level.block.to_svg()}"
    window = level.window.to_svg(attributes: "transform='translate({of_window})'")
    definitions += "<clipPath id='c{at}' transform='translate({of_clip})'>{window}</clipPath>"
  }

  shapes = "{groups}{"</g>".repeat(levels.size)}<defs>{definitions}</defs>"
  expected: List<u8> =
    List.filled_by(576, at => if is_inked(levels, at % 24, at / 24) { 255 } else { 0 })
  if expected.has(255) and framed(shapes).size <= max_source_bytes {
    expect rendered(shapes, 24).ink == expected
  } else {
    expect svg.problem_with(framed(shapes)) is not none
  }
}

const square = "<rect x='2' y='2' width='20' height='20' clip-path='url(#c)'/>"
const whole_square = "<path d='M2 2h20v20H2z'/>"
const half_square = "<path d='M2 2h10v20H2z'/>"
const ring = "M2 2h20v20H2zM8 8h8v8H8z"

// Chromium draws each of these just as it draws the plain shapes beside it.
const twins: List<(Text, Text)> = [
  (clip(disc) + square, disc),
  (clip("<rect x='2' y='2' width='20' height='20' rx='10'/>") + square, disc),
  (clip("<rect width='12' height='24' style='stroke-dasharray: 2 1'/>") + square, half_square),
  (clip("<rect width='50%' height='100%'/>") + square, half_square),
  (
    clip("<title>Frame</title><rect width='12' height='24' fill='none' opacity='0'/>") + square,
    half_square,
  ),
  (clip("<path d='M0 0h8v24H0z'/><path d='M4 0v24h8V0z'/>") + square, half_square),
  (clip("{left_half}<g>{disc}</g><g display='none'/>") + square, half_square),
  (clip("{left_half}<circle r='99' display='none'/>") + square, half_square),
  (
    clip(
      "<rect width='12' height='24' visibility='visible'/>{disc}",
      attributes: "visibility='hidden'",
    ) + square,
    half_square,
  ),
  (clip("<path d='{ring}' fill-rule='evenodd'/>") + square, whole_square),
  (
    "<defs clip-rule='evenodd'>{clip("<path d='{ring}'/>")}</defs>{square}",
    "<path d='{ring}' fill-rule='evenodd'/>",
  ),
  ("<g transform='translate(5)' opacity='0'>{clip(left_half)}</g>{square}", half_square),
  (
    "<defs><rect id='r' x='-8' width='16' height='48' transform='scale(.5)'/></defs>{clip("<use xlink:href='#r' x='2' transform='scale(2)'/>")}{square}",
    half_square,
  ),
  ("{clip(left_half)}<g style='clip-path: URL( \"#c\" )'>{whole_square}</g>", half_square),
  ("{clip(left_half)}<g style='-webkit-clip-path: url(#c)'>{whole_square}</g>", half_square),
  (
    "{clip(left_half)}<g clip-path='url(#c)' style='clip-path: none'>{whole_square}</g>",
    whole_square,
  ),
  (
    "{clip(left_half)}<path d='M2 12h20' stroke='black' stroke-width='20' clip-path='url(#c)'/>",
    half_square,
  ),
  (
    "{clip("<rect x='12' width='12' height='24'/>")}{whole_square}<g fill='white'>{square}</g>",
    half_square,
  ),
  ("{clip("")}{square}{disc}", disc),
  ("<g id='c'/>{clip(left_half)}{square}", whole_square),
  (square, whole_square),
]

test "each way of writing a clip path gives the pixels of its plain twin" {
  (written, plain) = twins[each(0..twins.size)]
  expect rendered(written, 24) == rendered(plain, 24)
}

test "what's clipped away doesn't count as seen" {
  hidden = clip("<rect width='4' height='4'/>") + clipped_disc
  expect svg.problem_with(framed(hidden)) == "Nothing in this can be seen inside its viewBox."
  expect rendered("{hidden}<g fill='white'>{half_square}</g>", 24) == rendered(half_square, 24)
}

test "a hairline that's inside its clip path is something to see" {
  hairline = "<rect x='4' width='.1' height='24' clip-path='url(#c)'/>"
  expect svg.problem_with(framed(clip(left_half) + hairline)) is none
}

// The page can't follow these, or browsers differ on them.
const unfollowed: List<(Text, Text)> = [
  (
    framed(clip(left_half, attributes: "clipPathUnits='objectBoundingBox'") + square),
    "bounding box",
  ),
  (framed(clip(left_half, attributes: "clip-path='url(#c)'") + square), "itself clipped"),
  (framed(clip(clipped_disc) + square), "itself clipped"),
  (framed(clip("<text>A</text>") + square), "<text>"),
  (framed(clip("<use href='#c'/>") + square), "<use>"),
  (framed(clip("<circle r='9' style='scale: 2'/>") + square), "“scale”"),
  (framed(clip("<circle r='1e30'/>") + square), "far outside"),
  (framed("<defs display='none'>{clip(left_half)}</defs>{square}"), "hidden"),
  (framed("<note>{clip(left_half)}</note>{square}"), "hidden"),
  (framed("<g style='clip-path: circle(30%)'>{disc}</g>"), "circle(30%)"),
  (framed("<g clip-path='url(other.svg#c)'>{disc}</g>"), "other.svg"),
  (framed("{clip(left_half)}<g clip-path='url(#%63)'>{disc}</g>"), "%63"),
  (
    framed("{clip(left_half)}<g clip-path='url(#c)'><g clip-path='inherit'>{disc}</g></g>"),
    "inherit",
  ),
  ("<svg clip-path='url(#c)'>{clip(left_half)}{disc}</svg>", "<svg> itself"),
]

test "a clip path that can't be drawn as a browser draws it is refused, with the reason" {
  (source, reason) = unfollowed[each(0..unfollowed.size)]
  expect (svg.problem_with(source) else "").contains(reason)
}

test "an intricate clip path can't be used over and over, but a rectangle can" {
  uses = "<g clip-path=url(#c)>".repeat(850) + disc
  expect svg.problem_with(framed(clip("<rect width='12' height='24' rx='2'/>") + uses)) is none
  expect svg.problem_with(framed(clip("<path d='M0 0{"h9v9".repeat(100)}'/>") + uses))
    == "The clip paths in this are too intricate. Simplify them first."
}
