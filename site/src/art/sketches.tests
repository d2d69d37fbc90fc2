import ./raster
import ./svg

const boxed_dash = `<svg fill="none" stroke="red" stroke-width="2"><path d="M3 3h18v18H3z"/>`
  + `<path d="M8 12h8"/></svg>`

// The ink at some pixels, once the sketch has been written as SVG and read back.
fn ink_after(sketch: Sketch, pixels: [(Int, Int)]) -> List<u8> {
  sketched = sketch.apply(svg.parse(boxed_dash)) else panic("the drawing has a frame")
  bitmap = raster.render(svg.parse(sketched.to_svg()), 24)
  pixels.map(((x, y)) => bitmap.ink[y * 24 + x])
}

test "each sketch changes the silhouette as its name says" {
  frame = (2, 12)
  inside = (8, 7)
  beside_dash = (6, 12)
  dash = (12, 12)
  expect ink_after(:solid, [frame, inside, dash]) == [255, 255, 0]
  expect ink_after(:unframed, [frame, beside_dash, dash]) == [0, 255, 255]
  expect ink_after(:tilted, [(2, 2), (21, 21)]) == [0, 0]
  expect ink_after(:badged, [frame, (18, 5), (14, 3)]) == [255, 255, 0]
}

test "a drawing with no frame can't be filled or unframed" {
  line = svg.parse(`<svg fill="none" stroke="red"><path d="M3 3h18"/></svg>`)
  expect Sketch.solid.apply(line) is none and Sketch.unframed.apply(line) is none
}

test "a sketch of a clipped drawing keeps its clip path" {
  clip = `<clipPath id="c"><rect width="12" height="24"/></clipPath><g clip-path="url(#c)"><path`
  halved = svg.parse(boxed_dash.replace(`2"><path`, `2">` + clip))
  sketched = each(Sketch.solid, Sketch.unframed).apply(halved) else panic("the drawing has a frame")
  ink = raster.render(svg.parse(sketched.to_svg()), 24).ink
  expect ink.has(255) and (every at in 0..ink.size { at % 24 < 12 or ink[at] == 0 })
}
