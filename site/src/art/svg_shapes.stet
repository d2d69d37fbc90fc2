// The geometry of SVG's elements: their outlines, and the transforms that place them.
import html { Tag }
import ./geometry { Outline, Point, Transform, rotation, scaling, translation }
import ./path
import ./unreadable { Unreadable }

// An element that isn't a shape has no outlines.
pub fn outlines_of(tag: Tag) -> List<Outline> {
  path.parse(match tag.name {
    "path" => tag.get("d") else ""
    "polyline" => "M{tag.get("points") else "0 0"}"
    "polygon" => "M{tag.get("points") else "0 0"}Z"
    "line" => "M{length(tag, "x1")} {length(tag, "y1")} {length(tag, "x2")} {length(tag, "y2")}"
    "circle" => ellipse(tag, length(tag, "r"), length(tag, "r"))
    "ellipse" => ellipse(tag, radius(tag, "rx", "ry"), radius(tag, "ry", "rx"))
    "rect" => rectangle(tag)
    else => ""
  })
}

fn ellipse(tag: Tag, rx: F64, ry: F64) -> Text {
  if rx <= 0.0 or ry <= 0.0 { return "" }
  (x, y) = (length(tag, "cx"), length(tag, "cy"))
  half = "A{rx} {ry} 0 0 1"
  "M{x + rx} {y}{half} {x - rx} {y}{half} {x + rx} {y}Z"
}

fn rectangle(tag: Tag) -> Text {
  (x, y) = (length(tag, "x"), length(tag, "y"))
  (width, height) = (length(tag, "width"), length(tag, "height"))
  if width <= 0.0 or height <= 0.0 { return "" }
  rx = min(radius(tag, "rx", "ry"), width / 2.0)
  ry = min(radius(tag, "ry", "rx"), height / 2.0)
  if rx <= 0.0 or ry <= 0.0 { return "M{x} {y}h{width}v{height}h{-width}Z" }
  (across, down) = (width - 2.0 * rx, height - 2.0 * ry)
  corner = "a{rx} {ry} 0 0 1"
  "M{x + rx} {y}h{across}{corner} {rx} {ry}v{down}{corner} {-rx} {ry}"
    + "h{-across}{corner} {-rx} {-ry}v{-down}{corner} {rx} {-ry}Z"
}

fn length(tag: Tag, name: Str) -> F64 { parse_length(tag.get(name) else "0") }

// Either radius stands in for the other, if that's missing or negative.
fn radius(tag: Tag, name: Str, other: Str) -> F64 {
  own = parse_length(tag.get(name) else "-1")
  if own < 0.0 { length(tag, other) } else { own }
}

pub fn parse_length(text: Str) -> F64 {
  trimmed = text.trim()
  number = (trimmed.strip_suffix("px") else trimmed).to_float()
  number else fail Unreadable { reason: "“{text.first_bytes(20)}” should be a plain number." }
}

// Reads a list such as "translate(2 2) scale(.5)", whose last step applies first.
pub fn parse_transform(text: Str) -> Transform {
  var whole = Transform {}
  for step in text.split(')') {
    if step.is_blank() { continue }
    (name, numbers) = step.cut('(')
    whole = transform_step(name.replace(",", "").trim(), path.numbers(numbers else "")).then(whole)
  }

  whole
}

fn transform_step(name: Str, numbers: [F64]) -> Transform {
  match (name, numbers) {
    ("matrix", [a, b, c, d, e, f]) => Transform { a, b, c, d, e, f }
    ("translate", [x]) => translation(x, 0.0)
    ("translate", [x, y]) => translation(x, y)
    ("scale", [both]) => scaling(both, both)
    ("scale", [x, y]) => scaling(x, y)
    ("rotate", [degrees]) => rotation(degrees)
    ("rotate", [degrees, x, y]) => rotation(degrees).about(Point(x, y))
    ("skewX", [degrees]) => Transform { c: degrees.to_radians().tan() }
    ("skewY", [degrees]) => Transform { b: degrees.to_radians().tan() }
    else => fail Unreadable { reason: "The transform “{name.first_bytes(20)}” can't be read." }
  }
}
