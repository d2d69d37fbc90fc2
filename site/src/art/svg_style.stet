// How an SVG element is painted, which it inherits from the elements around it.
import colors { Color }
import html { Tag }
import ./drawing { Brush, Cap, FillRule, Join, Layer, Pen }
import ./geometry { Outline, Transform }
import ./svg_cascade { properties }
import ./svg_paint { Paint, PaintReader, black, clear }
import ./svg_shapes { parse_length, parse_transform }
import ./svg_viewport { fit_to_grid }
import ./unreadable { Unreadable }

const white = colors.rgb(255, 255, 255)

// The defaults are SVG's own.
pub type Style {
  color: Color = black,
  fill: Paint = :color(black),
  fill_rule: FillRule = :nonzero,
  fill_opacity: F64 = 1.0,
  stroke: Paint = :color(clear),
  stroke_opacity: F64 = 1.0,
  pen: Pen = Pen {},
  is_stroke_under_fill: Bool = false,
  is_stroke_unscaled: Bool = false,
  // This is the element's own, and fades all that's in it as one.
  pub readonly opacity: F64 = 1.0,
  is_displayed: Bool = true,
  is_visible: Bool = true,
  pub readonly transform: Transform,
}

pub fn Style.of_root(svg: Tag, paints: PaintReader) -> Style {
  Style { ..Style { transform: Transform {} }.inside(svg, paints), transform: fit_to_grid(svg) }
}

pub fn Style.inside(self, tag: Tag, paints: PaintReader) -> Style {
  var style = Style { ..self, is_stroke_unscaled: false, opacity: 1.0 }
  for name, value in properties(tag) {
    keyword = value.lower_ascii()
    match name[..] {
      // A hidden layer may hold its own gradients, which nothing that's drawn depends on.
      "color" | "fill" | "stroke" if not @is_displayed => {}
      "color" => style.color = @color_of(paints.paint(value, :color(@color)))
      "fill" => style.fill = paints.paint(value, @fill)
      "fill-rule" => style.fill_rule = FillRule.from_name(keyword) else @fill_rule
      "fill-opacity" => style.fill_opacity = fraction(value)
      "stroke" => style.stroke = paints.paint(value, @stroke)
      "stroke-opacity" => style.stroke_opacity = fraction(value)
      "stroke-width" if parse_length(value) < 0.0 => {}
      "stroke-width" => style.pen.width = parse_length(value)
      "stroke-linecap" => style.pen.cap = Cap.from_name(keyword) else @pen.cap
      "stroke-linejoin" => style.pen.join = Join.from_name(keyword) else @pen.join
      "stroke-miterlimit" => style.pen.miter_limit = miter_limit(keyword) else @pen.miter_limit
      "paint-order" => style.is_stroke_under_fill = keyword.cut_text("fill").0.contains("stroke")
      "vector-effect" if keyword == "inherit" => style.is_stroke_unscaled = @is_stroke_unscaled
      "vector-effect" => style.is_stroke_unscaled = keyword == "non-scaling-stroke"
      "opacity" if keyword == "inherit" => style.opacity = @opacity
      "opacity" => style.opacity = fraction(value)
      "display" if keyword == "none" => style.is_displayed = false
      "visibility" if keyword == "hidden" or keyword == "collapse" => style.is_visible = false
      "visibility" if keyword == "visible" => style.is_visible = true
      "transform" => style.transform = parse_transform(value).then(@transform)
      else => {}
    }
  }

  if style.opacity == 0.0 { style.is_displayed = false }
  style
}

// A shape's fill and its stroke, in the order that they're painted.
pub fn Style.layers(self, outlines: [Outline]) -> List<Layer> {
  if not @is_visible or outlines.is_empty() { return [] }
  var layers: List<Layer> = [@layer(outlines, :fill(@fill_rule), @fill, @fill_opacity)]
  if @color_of(@stroke).alpha() > 0 and @pen.width > 0.0 {
    // A pen has the same width in every direction.
    if @transform.distorts() {
      fail Unreadable { reason: "A stroke is stretched or skewed. Turn it into a fill first." }
    }

    if @is_stroke_unscaled {
      fail Unreadable { reason: "A stroke doesn't scale with the icon. Turn it into a fill first." }
    }

    layers.push(@layer(outlines, :stroke(@pen), @stroke, @stroke_opacity))
  }

  if @is_stroke_under_fill { layers.reverse() }
  layers.retain(layer => @is_displayed and layer.opacity > 0.0)
  layers.map(layer => layer.transformed(@transform))
}

// Only the silhouette matters, so every color but white is ink.
fn Style.layer(self, outlines: [Outline], brush: Brush, painted: Paint, strength: F64) -> Layer {
  color = @color_of(painted)
  opacity = strength * (F64(color.alpha()) / 255.0)
  Layer { outlines, brush, opacity, is_cutout: color.with_alpha(255) == white }
}

fn Style.color_of(self, painted: Paint) -> Color {
  if painted is :color(color) { color } else { @color }
}

// It's none for a value that browsers ignore.
fn miter_limit(text: Str) -> F64? {
  limit = try text.to_float()
  if limit.is_finite() and limit >= 0.0 { limit } else { none }
}

fn fraction(text: Str) -> F64 { parse_length(text).clamp(0.0, 1.0) }
