// The area that a pen covers, as polygons that overlap: one for each line, corner and end.
import math { tau }
import ./drawing { Pen }
import ./geometry { Outline, Point }

// SVG's default. A longer miter, in pen widths, is cut off.
const miter_limit = 4.0
const disc_sides = 16

pub type Polygon = List<Point>

pub fn polygons(outline: Outline, pen: Pen) -> List<Polygon> {
  points = distinct_corners(outline)
  radius = pen.width / 2.0
  (start, end) = (points[0], points[points.size - 1])
  if points.size == 1 {
    return [cap(start, Point(radius, 0.0), pen), cap(start, Point(-radius, 0.0), pen)]
  }

  // Each heading points along its line, and is as long as the pen's radius.
  headings = List.filled_by(points.size - 1, at => {
    along = points[at + 1].minus(points[at])
    along.times(radius / along.length())
  })

  var found = List<Polygon>()
  for at, heading in headings {
    found.push(band(points[at], points[at + 1], heading.quarter_turn()))
    if at > 0 { found.push(join(points[at], headings[at - 1], heading, pen)) }
  }

  (leaving, arriving) = (headings[0], headings[headings.size - 1])
  if outline.is_closed {
    found.push(join(start, arriving, leaving, pen))
  } else {
    found.extend([cap(start, leaving.times(-1.0), pen), cap(end, arriving, pen)])
  }

  found
}

// A line with no length has no heading, so repeated points are dropped.
fn distinct_corners(outline: Outline) -> List<Point> {
  var points = outline.flattened(), corners: List<Point> = [outline.start]
  if outline.is_closed { points.push(outline.start) }
  for point in points {
    if point.minus(corners[corners.size - 1]).length() > 1e-6 { corners.push(point) }
  }

  corners
}

fn band(from: Point, to: Point, side: Point) -> Polygon {
  [from.plus(side), to.plus(side), to.minus(side), from.minus(side)]
}

fn disc(center: Point, radius: F64) -> Polygon {
  step = tau / F64(disc_sides)
  List.filled_by(disc_sides, side => center.plus(Point.at_angle(step * F64(side)).times(radius)))
}

fn cap(end: Point, outward: Point, pen: Pen) -> Polygon {
  match pen.cap {
    :butt => []
    :round => disc(end, pen.width / 2.0)
    :square => band(end, end.plus(outward), outward.quarter_turn())
  }
}

// Fills the wedge that two bands leave on the outside of a turn.
fn join(corner: Point, before: Point, after: Point, pen: Pen) -> Polygon {
  if pen.join == :round { return disc(corner, pen.width / 2.0) }

  outside = if before.quarter_turn().dot(after) > 0.0 { -1.0 } else { 1.0 }
  (first, second) = (before.quarter_turn().times(outside), after.quarter_turn().times(outside))
  middle = first.plus(second).times(0.5)
  stretch = pen.width / 2.0 / middle.length()
  is_pointed = pen.join == :miter and stretch <= miter_limit
  tip = if is_pointed { middle.times(stretch * stretch) } else { middle }
  [corner, corner.plus(first), corner.plus(tip), corner.plus(second)]
}
