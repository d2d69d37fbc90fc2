import ./drawing { Drawing }
import ./raster
import ./svg

// How near the top of the grid some ink comes, to half a unit.
fn top_of(drawing: Drawing) -> F64 {
  first = raster.render(drawing, 48).ink.find_where(ink => ink > 0) else panic("nothing is drawn")
  F64(first / 48) / 2.0
}

fn stroked(d: Str, width: F64, limit: Str, around: Str = "") -> Drawing {
  pen = "fill='none' stroke='#000' stroke-width='{width}' stroke-miterlimit='{limit}'"
  svg.parse("<svg viewBox='0 0 24 24' {around}><path d='{d}' {pen}/></svg>")
}

const spike = "M9 22 12 8l3 14"

test "a sharp corner comes to a point if the SVG's miter limit allows it" {
  expect top_of(stroked(spike, 3.0, "10")).is_near(0.8, 0.5)
  expect top_of(stroked(spike, 3.0, "inherit")).is_near(7.7, 0.5)
}

type Steepness = Int where 2 <= it <= 40
type Limit = Int where 1 <= it <= 40

// However it's made, each corner is at (12, 12), with sides that fall by `steepness` in one. So
// it's sharper than a right angle, which raster.tests covers.
test "a corner is pointed just when its miter is within the limit" (
  steepness: Steepness,
  limit: Limit,
) {
  (left, right) = ("{12.0 - 4.0 / F64(steepness)} 16", "{12.0 + 4.0 / F64(steepness)} 16")
  miter = F64(steepness).hypot(1.0)
  for d in [
    Text("M{left} 12 12 {right}"),
    "M12 12 {right} 22 22H2L{left}Z",
    "M2 22Q{left} 12 12Q{right} 22 22",
    "M2 22C{left} 12 12 12 12C12 12 {right} 22 22",
    "M12 12Q{right} 22 22H2Q{left} 12 12Z",
  ] {
    layer = stroked(d, 1.0, "{limit}").layers()[0]
    :stroke(pen) = layer.brush else panic("the path isn't filled")
    heights = polygons(layer.outlines[0], pen).flat_map(polygon => polygon.map(point => point.y))
    reach = 12.0 - (heights.min() else 0.0)

    // A corner that's cut off stays within the pen's radius.
    expect if miter <= F64(limit) { reach.is_near(miter / 2.0, 0.001) } else { 0.0 < reach < 0.5 }
  }
}

// These are Chromium's answers.
test "a miter limit is inherited, unless the element has a valid one" {
  for limit in ["inherit", "unset", "", "-1", "3px", "inf", "4.8", "1e1"] {
    expect top_of(stroked(spike, 3.0, limit, around: "style='stroke-miterlimit: 10'")) < 2.0
  }

  for limit in ["initial", "0", "0.5", "4.7"] {
    expect top_of(stroked(spike, 3.0, limit, around: "style='stroke-miterlimit: 10'")) == 7.5
  }
}

test "no limit puts a point on a line that all but turns back, or inside a curve" {
  expect top_of(stroked("M11.95 24 12 20l.05 4", 1.0, "1000")) == 0.0
  expect top_of(stroked("M11.96 24 12 20l.04 4", 1.0, "1000")) == 20.0
  expect top_of(stroked("M10 22C13 2 11 2 14 22", 2.0, "1000")) >= 6.0
}

test "a point is kept by a sketch, and counts as something to see" {
  expect top_of(svg.parse(stroked(spike, 3.0, "10").to_svg())) < 2.0
  expect top_of(stroked("M9 41 12 27l3 14", 3.0, "10")).is_near(19.8, 0.5)
}
