// The area that a pen covers, as polygons that overlap: one for each line, corner and end.
import math { tau }
import ./drawing { Pen, default_miter_limit }
import ./geometry { Outline, Point, Segment }

// In pen widths. Chromium takes a sharper corner for a line that turns back, whatever the limit.
const longest_miter = 90.5
const least_length = 1e-6
const disc_sides = 16

pub type Polygon = List<Point>

// Where two lines of a flattened outline meet. At a segment's end it also has that segment's true
// direction, as a unit vector, which for a curve isn't that of its last line.
data Corner { at: Point, arriving: Point? = none, leaving: Point? = none }

pub fn polygons(outline: Outline, pen: Pen) -> List<Polygon> {
  corners = distinct_corners(outline)
  points = corners.map(corner => corner.at)
  radius = pen.width / 2.0
  (start, end) = (points[0], points[points.size - 1])
  if points.size == 1 {
    return [cap(start, Point(radius, 0.0), pen), cap(start, Point(-radius, 0.0), pen)]
  }

  // Each heading points along its line, and is as long as the pen's radius.
  headings = List.filled_by(points.size - 1, at => {
    along = points[at + 1].minus(points[at])
    along.times(radius / along.length())
  })

  var found = List<Polygon>()
  for at, heading in headings {
    found.push(band(points[at], points[at + 1], heading.quarter_turn()))
    if at > 0 {
      found.append(joins(corners[at], headings[at - 1], heading, pen))
    }
  }

  (leaving, arriving) = (headings[0], headings[headings.size - 1])
  if outline.is_closed {
    closing = Corner { ..corners[0], arriving: corners[corners.size - 1].arriving }
    found.append(joins(closing, arriving, leaving, pen))
  } else {
    found.extend([cap(start, leaving.times(-1.0), pen), cap(end, arriving, pen)])
  }

  found
}

// A line with no length has no heading, so repeated points are dropped.
fn distinct_corners(outline: Outline) -> List<Corner> {
  var segments = copy outline.segments, from = outline.start
  if outline.is_closed { segments.push(:line(outline.start)) }
  var corners: List<Corner> = [Corner { at: from }]
  for segment in segments {
    var points = List<Point>()
    segment.flatten_into(edit points, from)
    first = corners.size - 1
    for point in points {
      if direction(corners[corners.size - 1].at, point) is not none {
        corners.push(Corner { at: point })
      }
    }

    last = corners.size - 1
    if last > first {
      (corners[first].leaving, corners[last].arriving) = tangents(from, segment)
    }

    from = segment.end()
  }

  corners
}

// The directions in which a segment begins and ends. A control point may lie on either end.
fn tangents(start: Point, segment: Segment) -> (Point?, Point?) {
  match segment {
    :line(end) => (direction(start, end), direction(start, end))
    :curve(first, second, end) => (
      direction(start, first) else direction(start, second) else direction(start, end),
      direction(second, end) else direction(first, end) else direction(start, end),
    )
  }
}

fn direction(from: Point, to: Point) -> Point? {
  along = to.minus(from)
  length = along.length()
  if length > least_length { along.times(1.0 / length) } else { none }
}

fn band(from: Point, to: Point, side: Point) -> Polygon {
  [from.plus(side), to.plus(side), to.minus(side), from.minus(side)]
}

fn disc(center: Point, radius: F64) -> Polygon {
  step = tau / F64(disc_sides)
  List.filled_by(disc_sides, side => center.plus(Point.at_angle(step * F64(side)).times(radius)))
}

fn cap(end: Point, outward: Point, pen: Pen) -> Polygon {
  match pen.cap {
    :butt => []
    :round => disc(end, pen.width / 2.0)
    :square => band(end, end.plus(outward), outward.quarter_turn())
  }
}

// A sharp corner's miter is very sensitive to its angle, so it's made from the true directions.
// Elsewhere the lines will do, but a curve has no corners for a high limit to put points on.
fn joins(corner: Corner, before: Point, after: Point, pen: Pen) -> List<Polygon> {
  mild = Pen { ..pen, miter_limit: min(pen.miter_limit, default_miter_limit) }
  if pen.join == :miter
      and (corner.arriving, corner.leaving) is (some(arriving), some(leaving))
      and arriving.dot(leaving) < 0.0 {
    (into, out) = (arriving.times(pen.width / 2.0), leaving.times(pen.width / 2.0))
    return [
      join(corner.at, before, into, mild),
      join(corner.at, into, out, pen),
      join(corner.at, out, after, mild),
    ]
  }

  [join(corner.at, before, after, mild)]
}

// Fills the wedge that two bands leave on the outside of a turn.
fn join(corner: Point, before: Point, after: Point, pen: Pen) -> Polygon {
  if pen.join == :round { return disc(corner, pen.width / 2.0) }

  outside = if before.quarter_turn().dot(after) > 0.0 { -1.0 } else { 1.0 }
  (first, second) = (before.quarter_turn().times(outside), after.quarter_turn().times(outside))
  middle = first.plus(second).times(0.5)
  stretch = pen.width / 2.0 / middle.length()
  is_pointed = pen.join == :miter and stretch <= min(pen.miter_limit, longest_miter)
  tip = if is_pointed { middle.times(stretch * stretch) } else { middle }
  [corner, corner.plus(first), corner.plus(tip), corner.plus(second)]
}
