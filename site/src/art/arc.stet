// SVG's elliptical arcs, as curves.
import math { tau }
import ./geometry { Point, Segment, rotation, scaling, translation }

pub data Arc { radii: Point, tilt: F64, is_large: Bool, is_clockwise: Bool, end: Point }

// This works in a space where the ellipse is a circle, and then transforms the curves back.
pub fn Arc.segments_from(self, start: Point) -> List<Segment> {
  (width, height) = (@radii.x.abs(), @radii.y.abs())
  if width == 0.0 or height == 0.0 or start == @end { return [:line(@end)] }

  to_circle = rotation(-@tilt).then(scaling(1.0 / width, 1.0 / height))
  (from, to) = (to_circle.apply(start), to_circle.apply(@end))
  half_chord = to.minus(from).times(0.5)
  reach = half_chord.length()

  // Radii that are too short to span the chord grow until they do.
  radius = max(1.0, reach)
  side = if @is_large == @is_clockwise { -1.0 } else { 1.0 }
  rise = side * (radius * radius - reach * reach).sqrt() / reach
  center = from.plus(half_chord).plus(half_chord.quarter_turn().times(rise))

  start_angle = from.minus(center).angle()
  clockwise = (to.minus(center).angle() - start_angle).floor_mod(tau)
  back = scaling(radius, radius)
    .then(translation(center.x, center.y))
    .then(scaling(width, height))
    .then(rotation(@tilt))
  sweep = if @is_clockwise { clockwise } else { clockwise - tau }
  around_unit_circle(start_angle, sweep).map(curve => curve.transformed(back))
}

// One curve follows a circle closely for up to about a quarter of a turn.
fn around_unit_circle(start_angle: F64, sweep: F64) -> List<Segment> {
  count = (sweep.abs() / (tau / 3.99)).ceil().to_int_clamped(1, 4)
  step = sweep / F64(count)
  handle = 4.0 / 3.0 * (step / 4.0).tan()
  List.filled_by(count, index => {
    from = Point.at_angle(start_angle + step * F64(index))
    to = Point.at_angle(start_angle + step * F64(index + 1))
    leaving = from.plus(from.quarter_turn().times(handle))
    Segment.curve(leaving, to.minus(to.quarter_turn().times(handle)), to)
  })
}
