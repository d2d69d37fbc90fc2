// How an SVG element is painted, which it inherits from the elements around it.
import colors { Color }
import html { Tag }
import html/css_syntax
import ./drawing { Brush, Cap, FillRule, Join, Layer, Pen, default_miter_limit, grid_center }
import ./geometry { Outline, Transform }
import ./path { Unreadable }
import ./svg_shapes { fit_to_grid, parse_length, parse_transform }

const black = colors.rgb(0, 0, 0)
const white = colors.rgb(255, 255, 255)
const clear = black.with_alpha(0)

type Paint = color(Color) | current_color

// The defaults are SVG's own.
pub type Style {
  color: Color = black,
  fill: Paint = :color(black),
  fill_rule: FillRule = :nonzero,
  fill_opacity: F64 = 1.0,
  stroke: Paint = :color(clear),
  stroke_opacity: F64 = 1.0,
  pen: Pen = Pen {},
  is_stroke_under_fill: Bool = false,
  is_stroke_unscaled: Bool = false,
  // This is the element's own, and fades all that's in it as one.
  pub readonly opacity: F64 = 1.0,
  is_displayed: Bool = true,
  is_visible: Bool = true,
  pub readonly transform: Transform,
}

// A transform on the <svg> itself turns the whole picture about its center.
pub fn Style.of_root(svg: Tag) -> Style {
  style = Style { transform: Transform {} }.inside(svg)

  // Such a move is in the screen's pixels, so it would differ at each size.
  if style.transform.e != 0.0 or style.transform.f != 0.0 {
    fail Unreadable { reason: "The <svg> itself is moved. Put its transform on a <g> first." }
  }

  Style { ..style, transform: fit_to_grid(svg).then(style.transform.about(grid_center)) }
}

pub fn Style.inside(self, tag: Tag) -> Style {
  var style = Style { ..self, is_stroke_unscaled: false, opacity: 1.0 }
  for name, value in properties(tag) {
    keyword = value.lower_ascii()
    match name[..] {
      "color" => style.color = @color_of(paint(value, :current_color))
      "fill" => style.fill = paint(value, @fill)
      "fill-rule" => style.fill_rule = FillRule.from_name(keyword) else @fill_rule
      "fill-opacity" => style.fill_opacity = fraction(value)
      "stroke" => style.stroke = paint(value, @stroke)
      "stroke-opacity" => style.stroke_opacity = fraction(value)
      "stroke-width" => style.pen.width = parse_length(value)
      "stroke-linecap" => style.pen.cap = Cap.from_name(keyword) else @pen.cap
      "stroke-linejoin" => style.pen.join = Join.from_name(keyword) else @pen.join
      "stroke-miterlimit" => style.pen.miter_limit = miter_limit(keyword) else @pen.miter_limit
      "paint-order" => style.is_stroke_under_fill = keyword.cut_text("fill").0.contains("stroke")
      "vector-effect" => style.is_stroke_unscaled = keyword == "non-scaling-stroke"
      "opacity" => style.opacity = fraction(value)
      "display" if keyword == "none" => style.is_displayed = false
      "visibility" if keyword == "hidden" or keyword == "collapse" => style.is_visible = false
      "visibility" if keyword == "visible" => style.is_visible = true
      "transform" => style.transform = parse_transform(value).then(@transform)
      else => {}
    }
  }

  if style.opacity == 0.0 { style.is_displayed = false }
  style
}

// A shape's fill and its stroke, in the order that they're painted.
pub fn Style.layers(self, outlines: [Outline]) -> List<Layer> {
  if not @is_visible or outlines.is_empty() { return [] }
  var layers: List<Layer> = [@layer(outlines, :fill(@fill_rule), @fill, @fill_opacity)]
  if @color_of(@stroke).alpha() > 0 and @pen.width > 0.0 {
    // A pen has the same width in every direction.
    if @transform.distorts() {
      fail Unreadable { reason: "A stroke is stretched or skewed. Turn it into a fill first." }
    }

    if @is_stroke_unscaled {
      fail Unreadable { reason: "A stroke doesn't scale with the icon. Turn it into a fill first." }
    }

    layers.push(@layer(outlines, :stroke(@pen), @stroke, @stroke_opacity))
  }

  if @is_stroke_under_fill { layers.reverse() }
  layers.retain(layer => @is_displayed and layer.opacity > 0.0)
  layers.map(layer => layer.transformed(@transform))
}

// Only the silhouette matters, so every color but white is ink.
fn Style.layer(self, outlines: [Outline], brush: Brush, painted: Paint, strength: F64) -> Layer {
  color = @color_of(painted)
  opacity = strength * (F64(color.alpha()) / 255.0)
  Layer { outlines, brush, opacity, is_cutout: color.with_alpha(255) == white }
}

fn Style.color_of(self, painted: Paint) -> Color {
  if painted is :color(color) { color } else { @color }
}

// An element's attributes, overridden by what its `style` says.
pub fn properties(tag: Tag) -> Map<Text, Text> {
  var found = Map.of_pairs(tag.attributes.map(((name, value)) => (name, Text(value.trim()))))
  declarations = css_syntax.strip_comments(tag.get("style") else "")
  for declaration in declarations.split(';') {
    if declaration.cut(':') is (name, some(value)) {
      property = name.trim().lower_ascii().replace("-webkit-clip-path", "clip-path")
      found[property] = value.replace("!important", "").trim()
    }
  }

  // A clip path that's inherited clips again, so that isn't the same as leaving it out.
  found.filter((name, value) => value != "inherit" or name == "clip-path")
}

fn paint(text: Str, inherited: Paint) -> Paint {
  match text.lower_ascii()[..] {
    "none" => :color(clear)
    "currentcolor" => :current_color
    // Editors write these for a paint that was never set, and browsers ignore them.
    "" | "null" | "undefined" | "unset" => inherited
    // What isn't a color, such as a gradient, is ink.
    else => :color(colors.parse(text) else black)
  }
}

// It's none for a value that browsers ignore.
fn miter_limit(text: Str) -> F64? {
  if text == "initial" { return default_miter_limit }
  limit = try text.to_float()
  if limit.is_finite() and limit >= 0.0 { limit } else { none }
}

fn fraction(text: Str) -> F64 { parse_length(text).clamp(0.0, 1.0) }
