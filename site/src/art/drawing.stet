// A drawing is an icon's silhouette: layers of ink on a square grid, with no color.
import ./geometry { Outline, Point, Transform }
import ./path
import ./stroke

pub const grid_size = 24.0
pub const grid_center = Point(12.0, 12.0)

// Less than either of these can't be seen. The area is in square grid units.
const least_opacity = 0.02
const least_area = 0.001

pub type FillRule = nonzero | evenodd
pub type Cap = butt | round | square
pub type Join = miter | round | bevel

pub const default_miter_limit = 4.0

// A miter that's longer than `miter_limit` pen widths is cut off.
pub data Pen {
  width: F64 = 1.0,
  cap: Cap = :butt,
  join: Join = :miter,
  miter_limit: F64 = default_miter_limit,
}

pub type Brush = fill(FillRule) | stroke(Pen)

// A cutout erases the layers under it.
pub data Layer {
  outlines: List<Outline>,
  brush: Brush,
  opacity: F64 = 1.0,
  is_cutout: Bool = false,
}

// One shape of a clip path.
pub data Region { outlines: List<Outline>, rule: FillRule }

// A group's parts fade as one. If it has a clip path, it shows only where one of those regions is.
pub data Group { parts: List<Part>, opacity: F64 = 1.0, clip: List<Region>? = none }

pub type Part = layer(Layer) | group(Group)
pub data Drawing { parts: List<Part> = [] }

pub fn Layer.transformed(self, by: Transform) -> Layer {
  var brush = @brush
  if edit brush is :stroke(pen) { pen.width *= by.scale() }
  Layer { ..self, outlines: @outlines.map(outline => outline.transformed(by)), brush }
}

pub fn Layer.points(self) -> List<Point> { @outlines.flat_map(outline => outline.flattened()) }

// The corners of the polygons that it's rendered as.
pub fn Layer.painted_points(self) -> List<Point> {
  match @brush {
    :fill(_) => @points()
    :stroke(pen) => @outlines.flat_map(outline => stroke.polygons(outline, pen).flat_map(it => it))
  }
}

// False if it's too faint to see, fills no area, or lies wholly to one side of the grid.
pub fn Layer.is_visible(self) -> Bool {
  if @brush is :fill(_) and @outlines.sum(outline => outline.swept_area()) < least_area {
    return false
  }

  points = @painted_points()
  @opacity >= least_opacity
    and reaches_grid(points.map(point => point.x))
    and reaches_grid(points.map(point => point.y))
}

fn reaches_grid(positions: [F64]) -> Bool {
  positions.any(at => at > 0.0) and positions.any(at => at < grid_size)
}

pub fn Region.transformed(self, by: Transform) -> Region {
  Region { outlines: @outlines.map(outline => outline.transformed(by)), rule: @rule }
}

fn Part.transformed(self, by: Transform) -> Part {
  match self {
    :layer(layer) => :layer(layer.transformed(by))
    :group(group) => :group(Group {
      opacity: group.opacity,
      parts: group.parts.map(part => part.transformed(by)),
      clip: group.clip.map(regions => regions.map(region => region.transformed(by))),
    })
  }
}

pub fn Drawing.transformed(self, by: Transform) -> Drawing {
  Drawing { parts: @parts.map(part => part.transformed(by)) }
}

// Every layer, from the bottom up, as faint as its groups would make it if it were alone in them.
pub fn Drawing.layers(self) -> List<Layer> { @parts.flat_map(part => part.layers()) }

fn Part.layers(self) -> List<Layer> {
  match self {
    :layer(layer) => [layer]
    :group(group) =>
      group.parts.flat_map(part => part.layers()).map(layer => layer.faded(group.opacity))
  }
}

pub fn Layer.faded(self, by: F64) -> Layer { Layer { ..self, opacity: @opacity * by } }

// The same picture, with no group where none is needed.
pub fn Group.simplified(take self) -> List<Part> {
  if @clip is not none { return [:group(self)] }
  if @opacity == 1.0 { return @parts }
  if @parts is [:layer(only)] { [:layer(only.faded(@opacity))] } else { [:group(self)] }
}

// Puts others in each layer's place, inside the same groups. `change` is also given the layer's
// position in `layers()`.
pub fn Drawing.replacing_layers(self, change: fn(Int, Layer) -> List<Layer>) -> Drawing {
  var position = 0
  Drawing { parts: replaced(@parts, edit position, change) }
}

fn replaced(
  parts: [Part],
  edit position: Int,
  change: fn(Int, Layer) -> List<Layer>,
) -> List<Part> {
  var found = List<Part>()
  for part in parts {
    match part {
      :layer(layer) => {
        found.append(change(position, layer).map(Part.layer))
        position += 1
      }
      :group(group) =>
        found.push(:group(Group { ..group, parts: replaced(group.parts, edit position, change) }))
    }
  }

  found
}

pub fn Drawing.to_svg(self) -> Text {
  var clip_count = 0
  elements = @parts.map(part => part.to_svg(edit clip_count)).join("")
  "<svg xmlns=\"http://www.w3.org/2000/svg\" viewBox=\"0 0 24 24\">\n{elements}</svg>"
}

fn Part.to_svg(self, edit clip_count: Int) -> Text {
  match self {
    :layer(layer) => "  {layer.to_svg()}\n"
    :group(group) => group.to_svg(edit clip_count)
  }
}

fn Group.to_svg(self, edit clip_count: Int) -> Text {
  var text = "", attributes = opacity_attribute(@opacity)
  if @clip is some(regions) {
    clip_count += 1
    shapes = regions.map(region => region.to_svg()).join("")
    text += "  <clipPath id=\"clip{clip_count}\">{shapes}</clipPath>\n"
    attributes += attribute("clip-path", "url(#clip{clip_count})")
  }

  "{text}  <g{attributes}>\n{@parts.map(part => part.to_svg(edit clip_count)).join("")}  </g>\n"
}

fn Region.to_svg(self) -> Text {
  "<path{attribute("d", path.write(@outlines))}{attribute("clip-rule", @rule.name)}/>"
}

pub fn Layer.to_svg(self) -> Text {
  color = if @is_cutout { "white" } else { "currentColor" }
  attributes = match @brush {
    :fill(:nonzero) => attribute("fill", color)
    :fill(:evenodd) => attribute("fill", color) + attribute("fill-rule", "evenodd")
    :stroke(pen) => attribute("fill", "none") + attribute("stroke", color) + pen.to_svg()
  }

  "<path{attribute("d", path.write(@outlines))}{attributes}{opacity_attribute(@opacity)}/>"
}

fn Pen.to_svg(self) -> Text {
  var attributes = attribute("stroke-width", path.write_number(@width))
  if @cap != :butt { attributes += attribute("stroke-linecap", @cap.name) }
  if @join != :miter { attributes += attribute("stroke-linejoin", @join.name) }
  if @miter_limit != default_miter_limit {
    attributes += attribute("stroke-miterlimit", "{@miter_limit}")
  }

  attributes
}

fn opacity_attribute(opacity: F64) -> Text {
  if opacity < 1.0 { attribute("opacity", path.write_number(opacity)) } else { "" }
}

fn attribute(name: Str, value: Str) -> Text { " {name}=\"{value}\"" }
