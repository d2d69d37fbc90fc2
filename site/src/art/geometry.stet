// Points, transforms and outlines.

// A curve is flattened to this many lines, which is smooth at any size that's rendered.
const lines_per_curve = 8

pub data Point { x: F64, y: F64 }

pub fn Point.new(x: F64, y: F64) -> Point { Point { x, y } }
pub fn Point.at_angle(radians: F64) -> Point { Point(radians.cos(), radians.sin()) }
pub fn Point.plus(self, other: Point) -> Point { Point(@x + other.x, @y + other.y) }
pub fn Point.minus(self, other: Point) -> Point { Point(@x - other.x, @y - other.y) }
pub fn Point.times(self, factor: F64) -> Point { Point(@x * factor, @y * factor) }
pub fn Point.dot(self, other: Point) -> F64 { @x * other.x + @y * other.y }
pub fn Point.length(self) -> F64 { @x.hypot(@y) }
pub fn Point.angle(self) -> F64 { @y.atan2(@x) }
pub fn Point.quarter_turn(self) -> Point { Point(-@y, @x) }

// An affine transform, with the same six numbers as SVG's `matrix`. The default changes nothing.
pub data Transform {
  a: F64 = 1.0,
  b: F64 = 0.0,
  c: F64 = 0.0,
  d: F64 = 1.0,
  e: F64 = 0.0,
  f: F64 = 0.0,
}

pub fn translation(x: F64, y: F64) -> Transform { Transform { e: x, f: y } }
pub fn scaling(x: F64, y: F64) -> Transform { Transform { a: x, d: y } }

pub fn rotation(degrees: F64) -> Transform {
  turn = Point.at_angle(degrees.floor_mod(360.0).to_radians())
  Transform { a: turn.x, b: turn.y, c: -turn.y, d: turn.x }
}

pub fn Transform.apply(self, point: Point) -> Point {
  Point(@a * point.x + @c * point.y + @e, @b * point.x + @d * point.y + @f)
}

pub fn Transform.then(self, next: Transform) -> Transform {
  origin = next.apply(Point(@e, @f))
  Transform {
    a: next.a * @a + next.c * @b,
    b: next.b * @a + next.d * @b,
    c: next.a * @c + next.c * @d,
    d: next.b * @c + next.d * @d,
    e: origin.x,
    f: origin.y,
  }
}

// The same transform, with `center` in place of the origin.
pub fn Transform.about(self, center: Point) -> Transform {
  translation(-center.x, -center.y).then(self).then(translation(center.x, center.y))
}

// How much lengths grow, on average over all directions.
pub fn Transform.scale(self) -> F64 { (@a * @d - @b * @c).abs().sqrt() }

// Whether a circle would come out more than about a quarter longer than it's wide.
pub fn Transform.distorts(self) -> Bool {
  (@a * @a + @b * @b + @c * @c + @d * @d) / 2.0 > 1.025 * @scale() * @scale()
}

// A curve is a cubic Bézier: two control points, and then its end.
pub type Segment = line(Point) | curve(Point, Point, Point)

pub data Outline { start: Point, segments: List<Segment> = [], is_closed: Bool = false }

pub fn Segment.end(self) -> Point {
  match self {
    :line(end) | :curve(_, _, end) => end
  }
}

pub fn Segment.transformed(self, by: Transform) -> Segment {
  match self {
    :line(end) => :line(by.apply(end))
    :curve(first, second, end) => :curve(by.apply(first), by.apply(second), by.apply(end))
  }
}

pub fn Outline.transformed(self, by: Transform) -> Outline {
  segments = @segments.map(segment => segment.transformed(by))
  Outline { start: by.apply(@start), segments, is_closed: @is_closed }
}

// The corners of straight lines that follow the outline.
pub fn Outline.flattened(self) -> List<Point> {
  var points: List<Point> = [@start], from = @start
  for segment in @segments {
    segment.flatten_into(edit points, from)
    from = segment.end()
  }

  points
}

// Adds the corners that come after `start`.
pub fn Segment.flatten_into(self, edit points: List<Point>, start: Point) {
  if self is :curve(first, second, end) {
    for step in 1..lines_per_curve {
      points.push(along_curve(start, first, second, end, F64(step) / F64(lines_per_curve)))
    }
  }

  points.push(@end())
}

// The area that a line from the start passes over, as its other end follows the outline.
pub fn Outline.swept_area(self) -> F64 {
  spokes = @flattened().map(point => point.minus(@start))
  var area = 0.0
  for at in 1..spokes.size {
    area += spokes[at - 1].quarter_turn().dot(spokes[at]).abs() / 2.0
  }

  area
}

fn along_curve(start: Point, first: Point, second: Point, end: Point, done: F64) -> Point {
  left = 1.0 - done
  near = start.times(left * left * left).plus(first.times(3.0 * left * left * done))
  far = second.times(3.0 * left * done * done).plus(end.times(done * done * done))
  near.plus(far)
}
