// An <svg>'s viewport is the box that its width and height give it. That's centered on the grid, as
// large as it will fit, and nothing shows outside it.
import html { Tag }
import ./drawing { Drawing, Group, Region, grid_center, grid_size }
import ./geometry { Outline, Point, Segment, Transform, scaling, translation }
import ./path
import ./svg_cascade { properties }
import ./svg_shapes { parse_transform }
import ./unreadable { Unreadable }

// Exporters round a width and a height, so proportions that are this close are the viewBox's.
const rounding_share = 0.01

// In grid units. They round a path's numbers too, and ink that's only this far out isn't cut off.
const least_overhang = 0.001

pub data ViewBox { corner: Point, size: Point }

pub fn view_box(svg: Tag) -> ViewBox {
  box = svg.get("viewbox") else "0 0 {svg.get("width") else "24"} {svg.get("height") else "24"}"
  match path.numbers(box.replace("px", "")) {
    [x, y, width, height] if width > 0.0 and height > 0.0 => ViewBox {
      corner: Point(x, y),
      size: Point(width, height),
    }
    else => fail Unreadable { reason: "The viewBox needs a width and a height above zero." }
  }
}

// From the <svg>'s own units to the grid.
pub fn fit_to_grid(svg: Tag) -> Transform {
  box = view_box(svg)
  (scale, shift) = fit(svg, box.size)
  translation(-box.corner.x - box.size.x / 2.0, -box.corner.y - box.size.y / 2.0)
    .then(scaling(scale.x, scale.y))
    .then(translation(grid_center.x + shift.x, grid_center.y + shift.y))
    .then(own_transform(svg))
}

// How much the viewBox is enlarged, and how far its center is from the viewport's.
fn fit(svg: Tag, box: Point) -> (Point, Point) {
  words = (svg.get("preserveaspectratio") else "").words().list()
  is_stretched = words is ["none"] | ["none", "meet" | "slice"]
  if is_stretched and box.x != box.y and given_size(svg) is none {
    fail Unreadable { reason: "This stretches to fit any box. Give it a width and a height." }
  }

  size = viewport_size(svg)
  if size == box {
    return (Point(zoom_for(box), zoom_for(box)), Point(0.0, 0.0))
  }

  room = size.times(zoom_for(size))
  (across, down) = (room.x / box.x, room.y / box.y)
  if is_stretched { return (Point(across, down), Point(0.0, 0.0)) }

  // As in a browser, a value that can't be read is the default.
  given = if words is [align] | [align, "meet" | "slice"] { alignment(align) } else { none }
  toward = given else Point(0.0, 0.0)
  scale = if given is not none and words.has("slice") {
    max(across, down)
  } else {
    min(across, down)
  }

  slack = room.minus(box.times(scale))
  (Point(scale, scale), Point(slack.x * toward.x, slack.y * toward.y))
}

fn zoom_for(size: Point) -> F64 { grid_size / max(size.x, size.y) }

// Reads a word such as "xMinYMid".
fn alignment(word: Str) -> Point? {
  (across, down) = (try word.strip_prefix("x")).cut('Y')
  Point(try share_of_slack(across), try share_of_slack(try down))
}

table share_of_slack(edge: Str) -> F64? {
  "Min" => -0.5
  "Mid" => 0.0
  "Max" => 0.5
  else  => none
}

// Only its proportions matter. It's the viewBox's own size, unless those are different.
fn viewport_size(svg: Tag) -> Point {
  box = view_box(svg).size
  size = given_size(svg) else return box
  if (size.x / size.y / (box.x / box.y)).is_near(1.0, rounding_share) { box } else { size }
}

// It's none if either side is left to the page that the SVG is on.
fn given_size(svg: Tag) -> Point? {
  Point(try in_pixels(try svg.get("width")), try in_pixels(try svg.get("height")))
}

fn in_pixels(length: Str) -> F64? {
  text = length.trim().lower_ascii()
  if text[..] is "" | "auto" | "inherit" | "null" | "undefined" or text.ends_with("%") {
    return none
  }

  at = (text.bytes.find_last_where(byte => byte is not 'a'..='z') else -1) + 1
  if text[..at].to_float() is some(number)
      and pixels_per(text[at..]) is some(pixels)
      and number > 0.0 {
    return number * pixels
  }

  fail Unreadable { reason: "The <svg>’s size “{length.first_bytes(20)}” can’t be worked out." }
}

table pixels_per(unit: Str) -> F64? {
  "" or "px"    => 1.0
  "em" or "rem" => 16.0
  "ex" or "ch"  => 8.0
  "in"          => 96.0
  "cm"          => 96.0 / 2.54
  "mm"          => 96.0 / 25.4
  "pt"          => 96.0 / 72.0
  "pc"          => 16.0
  else          => none
}

// A transform on the <svg> itself turns the whole picture about its center.
fn own_transform(svg: Tag) -> Transform {
  all = properties(svg)
  own = parse_transform(all.get("transform") else "")

  // Such a move is in the screen's pixels, so it would differ at each size.
  if own.e != 0.0 or own.f != 0.0 or (own != Transform {} and all.has("transform-origin")) {
    fail Unreadable { reason: "The <svg> itself is moved. Put its transform on a <g> first." }
  }

  own.about(grid_center)
}

// A drawing that has nothing to cut off gets no clip path, so it equals its twin in a square.
pub fn cropped(take drawn: Drawing, svg: Tag) -> Drawing {
  size = viewport_size(svg)
  edge = rectangle(size.times(zoom_for(size))).transformed(own_transform(svg))
  corners = edge.flattened()
  if are_inside(rectangle(Point(grid_size, grid_size)).flattened(), corners)
      or drawn.layers().all(layer => are_inside(layer.painted_points(), corners)) {
    return drawn
  }

  clip = [Region { outlines: [edge], rule: :nonzero }]
  Drawing { parts: [:group(Group { parts: drawn.parts, clip })] }
}

fn rectangle(size: Point) -> Outline {
  (near, far) = (grid_center.minus(size.times(0.5)), grid_center.plus(size.times(0.5)))
  corners = [Point(far.x, near.y), far, Point(near.x, far.y)]
  Outline { start: near, segments: corners.map(Segment.line), is_closed: true }
}

// The corners are those of a parallelogram around the grid's center.
fn are_inside(points: [Point], corners: [Point]) -> Bool {
  sides = [corners[1].minus(corners[0]), corners[2].minus(corners[1])]
  sides.all(side => {
    across = side.quarter_turn().times(1.0 / side.length())
    reach = corners[1].minus(grid_center).dot(across).abs() + least_overhang
    points.all(point => point.minus(grid_center).dot(across).abs() <= reach)
  })
}
