import math { pi }
import ./drawing { Group }
import ./generate { generated_set }
import ./fixtures { bar, framed, rendered }
import ./path
import ./svg
import ./svg_refusals { max_source_bytes }

// Whether the ink covers this many square grid units, to within 2%.
fn has_area(shapes: Str, expected: F64) -> Bool {
  area = F64(rendered(shapes, 48).ink.sum(ink => Int(ink))) / 255.0 / 4.0
  area.is_near(expected, expected * 0.02)
}

fn stroked(d: Str, attributes: Str = "") -> Text {
  "<path d='{d}' fill='none' stroke='black' stroke-width='6' {attributes}/>"
}

test "a pixel's ink is the share of it that's covered" {
  bitmap = rendered(`<rect x="3" y="6" width="7.5" height="3"/>`, 8)
  expect bitmap.ink[16..24] == [0, 255, 255, 128, 0, 0, 0, 0]
  expect bitmap.ink.count(ink => ink > 0) == 3
}

test "fills cover their area" {
  expect has_area(`<circle cx="12" cy="12" r="10"/>`, pi * 100.0)
  expect has_area(`<path d="M0 0h10v10H0zM2 2h6v6H2z"/>`, 100.0)
  expect has_area(`<path d="M0 0h10v10H0zM2 2h6v6H2z" fill-rule="evenodd"/>`, 64.0)
  expect has_area(`<path d="M0 0h10v10H0zM2 2v6h6V2z"/>`, 64.0)
  expect has_area(`<path d="M0 0h10v10H0z"/><path d="M5 0h9v10H5z" fill="white"/>`, 50.0)
  expect has_area(`<path d="M0 0h10v10H0z" opacity=".3"/>`, 30.0)
  expect has_area(`<path d="M-50 -50h200v200H-50z"/>`, 576.0)
}

test "each cap adds its own area to a line" {
  expect has_area(stroked("M7 12h10"), 60.0)
  expect has_area(stroked("M7 12h10", attributes: "stroke-linecap='square'"), 96.0)
  expect has_area(stroked("M7 12h10", attributes: "stroke-linecap='round'"), 60.0 + pi * 9.0)
  expect has_area(stroked("M7 12h0", attributes: "stroke-linecap='square'"), 36.0)
}

test "each join adds its own area, whichever way the outline turns" {
  square = each("M6 6h12v12H6z", "M6 6v12h12V6z")
  expect has_area(stroked(square), 288.0)
  expect has_area(stroked(square, attributes: "stroke-linejoin='bevel'"), 270.0)
  expect has_area(stroked(square, attributes: "stroke-miterlimit='1.4'"), 270.0)
  expect has_area(stroked(square, attributes: "stroke-miterlimit='1.42'"), 288.0)
  expect has_area(stroked(square, attributes: "stroke-linejoin='round'"), 252.0 + pi * 9.0)
}

test "a group shows only inside its clip path, and inside those around it" {
  square = svg.parse("<svg><path d='M2 2h20v20H2z'/></svg>")
  left = Region { outlines: path.parse("M0 0h12v24H0z"), rule: :nonzero }
  top = Region { outlines: path.parse("M0 0h24v12H0z"), rule: :nonzero }
  inner = Group { parts: square.parts, clip: [left] }
  drawn = Drawing { parts: [:group(Group { parts: [:group(inner)], clip: [top] })] }
  expect render(drawn, 16) == rendered("<path d='M2 2h10v10H2z'/>", 16)
}

test "whatever can be read can be rendered" (x: F64, y: F64, width: F64, size: PixelSize) {
  shape = "<path d='M{x} {y}A{y} {width} {x} 1 0 {y} {x}z' stroke='red' stroke-width='{width}'/>"
  _ = rendered(shape, size) catch _ { return }
}

// A verdict is saved for an SVG's text. If this fails, a change to the renderer is about to move
// people's verdicts onto pixels that they never saw.
test "the first visit's icons keep the pixels that they've always had" {
  var digest = 0
  for _, icon in generated_set(2).icons {
    for ink in render(svg.parse(icon.source()), 16).ink {
      digest = (digest * 257 + Int(ink)) % 1_000_000_007
    }
  }

  expect digest == 154207160
}

test "an icon of white lines isn't blank" {
  expect has_area(`<path d="M3 6h18M3 12h18M3 18h18" stroke="#fff" stroke-width="2"/>`, 108.0)
}

type OnGrid = Int where 2 <= it <= 22

// None of these can be seen.
const unseen_shapes = [
  "",
  "<path d='M2 2l9 3 9 3' transform='rotate(7)'/>",
  "<rect width='24' height='24' fill-opacity='.01'/>",
  "<g opacity='.01'><circle r='9'/><circle r='8'/></g>",
  "<circle cx='-40' cy='12' r='9'/>",
  "<circle cx='12' cy='60' r='9' stroke='red'/>",
]

test "a white icon is drawn like its black twin, whatever is unseen in it" (x: OnGrid, y: OnGrid) {
  line = "<line x1='1' y1='{y}' x2='{x}' y2='1' stroke='COLOR'/>"
  for shape in [line, "<circle cx='{x}' cy='{y}' r='2' fill='COLOR'/>"] {
    for unseen in unseen_shapes {
      expect rendered(unseen + shape.replace("COLOR", "white"), 8)
        == rendered(unseen + shape.replace("COLOR", "black"), 8)
    }
  }
}

test "an icon with nothing to see is refused, and one that only reaches into view isn't" {
  for unseen in unseen_shapes { expect svg.problem_with("<svg>{unseen}</svg>") is not none }
  expect has_area(stroked("M-1 0v24"), 48.0) and has_area(stroked("M0 25h24"), 48.0)
}

test "an icon that's flipped by a transform on its <svg> is mirrored in place" {
  flipped = svg.parse("<svg transform='scale(-1,1)'><path d='M2 2h4v20H2z'/></svg>")
  expect render(flipped, 24) == rendered("<path d='M18 2h4v20h-4z'/>", 24)
}

test "shapes that overlap in a translucent group fade as one" {
  squares = "<rect x='2' y='2' width='16' height='16'/><rect x='6' y='6' width='16' height='16'/>"
  ink = rendered("<g opacity='.5'>{squares}</g>", 24).ink
  expect [ink[3 * 24 + 3], ink[12 * 24 + 12], ink[20 * 24 + 20]] == [128, 128, 128]
}

test "the fill and the stroke of a translucent element fade as one" {
  expect rendered("<path d='M4 4h16v16H4z' stroke='black' stroke-width='4' opacity='.5'/>", 24)
    == rendered("<path d='M2 2h20v20H2z' opacity='.5'/>", 24)
}

table Strength | share: F64 {
  faint        | 0.25
  half         | 0.5
  full         | 1.0
}

// Every shape covers the whole grid, so that they all overlap.
data Coat { is_white: Bool, strength: Strength }
type Painting = shape(Strength, Coat, Coat?) | group(Strength, List<Painting>)

fn Coat.to_svg(self, property: Str) -> Text {
  "{property}='{if @is_white { "white" } else { "black" }}' {property}-opacity='{@strength.share}'"
}

fn Painting.to_svg(self) -> Text {
  match self {
    :shape(strength, fill, stroke) => {
      paints = "{fill.to_svg("fill")} {stroke?.to_svg("stroke") else ""}"
      "<path d='M0 0h24v24H0z' stroke-width='30' opacity='{strength.share}' {paints}/>"
    }
    :group(strength, inside) =>
      "<g opacity='{strength.share}'>{inside.map(it => it.to_svg()).join("")}</g>"
  }
}

fn blend(under: F64, over: F64, strength: Strength) -> F64 {
  under * (1.0 - strength.share) + over * strength.share
}

fn Coat.over(self, under: F64) -> F64 {
  blend(under, if @is_white { 0.0 } else { 1.0 }, @strength)
}

// An element's opacity blends the picture that has it with the picture that doesn't.
fn Painting.over(self, under: F64) -> F64 {
  match self {
    :shape(strength, fill, stroke) =>
      blend(under, stroke?.over(fill.over(under)) else fill.over(under), strength)
    :group(strength, inside) => {
      var ink = under
      for painting in inside { ink = painting.over(ink) }
      blend(under, ink, strength)
    }
  }
}

test "every element fades as one, however they're nested" (painting: Painting) {
  shapes = "<path d='M0 0h24v24H0z' opacity='.5'/>{painting.to_svg()}"
  if framed(shapes).size > max_source_bytes { return }
  expect F64(rendered(shapes, 8).ink[0]).is_near(painting.over(0.5) * 255.0, 0.501)
}

test "a translucent <svg> fades as one, and so does a sketch of it" {
  drawn = svg.parse("<svg opacity='.5'>{bar}{bar}</svg>")
  expect render(drawn, 24) == rendered("<g opacity='.5'>{bar}</g>", 24)
  expect render(svg.parse(drawn.to_svg()), 24) == render(drawn, 24)
}
