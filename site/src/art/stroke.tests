import ./drawing { Drawing }
import ./raster
import ./svg

// How near the top of the grid some ink comes, to half a unit.
fn top_of(drawing: Drawing) -> F64 {
  first = raster.render(drawing, 48).ink.find_where(ink => ink > 0) else panic("nothing is drawn")
  F64(first / 48) / 2.0
}

fn stroked(d: Str, width: F64, limit: Str, around: Str = "") -> Drawing {
  pen = "fill='none' stroke='#000' stroke-width='{width}' stroke-miterlimit='{limit}'"
  svg.parse("<svg viewBox='0 0 24 24' {around}><path d='{d}' {pen}/></svg>")
}

const spike = "M9 22 12 8l3 14"

test "a sharp corner comes to a point if the SVG's miter limit allows it" {
  expect top_of(stroked(spike, 3.0, "10")).is_near(0.8, 0.5)
  expect top_of(stroked(spike, 3.0, "inherit")).is_near(7.7, 0.5)
}
