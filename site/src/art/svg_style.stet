// How an SVG element is painted, which it inherits from the elements around it.
import html { Tag }
import ./drawing { Cap, FillRule, Join, Layer, Pen }
import ./geometry { Outline, Transform }
import ./path { Unreadable }
import ./svg_shapes { fit_to_grid, parse_length, parse_transform }

// Only the silhouette matters, so every color but white is ink.
type Paint = unpainted | ink | white

// The defaults are SVG's own.
pub type Style {
  fill: Paint = :ink,
  fill_rule: FillRule = :nonzero,
  fill_opacity: F64 = 1.0,
  stroke: Paint = :unpainted,
  stroke_opacity: F64 = 1.0,
  pen: Pen = Pen {},
  opacity: F64 = 1.0,
  transform: Transform,
}

pub fn Style.of_root(svg: Tag) -> Style { Style { transform: fit_to_grid(svg) }.inside(svg) }

pub fn Style.inside(self, tag: Tag) -> Style {
  var style = self
  for name, value in properties(tag) {
    match name[..] {
      "fill" => style.fill = paint(value)
      "fill-rule" => style.fill_rule = FillRule.from_name(value) else @fill_rule
      "fill-opacity" => style.fill_opacity = fraction(value)
      "stroke" => style.stroke = paint(value)
      "stroke-opacity" => style.stroke_opacity = fraction(value)
      "stroke-width" => style.pen.width = parse_length(value)
      "stroke-linecap" => style.pen.cap = Cap.from_name(value) else @pen.cap
      "stroke-linejoin" => style.pen.join = Join.from_name(value) else @pen.join
      "opacity" => style.opacity *= fraction(value)
      "display" if value == "none" => style.opacity = 0.0
      "visibility" if value == "hidden" => style.opacity = 0.0
      "transform" => style.transform = parse_transform(value).then(@transform)
      else => {}
    }
  }

  style
}

// A shape's fill, and then its stroke.
pub fn Style.layers(self, outlines: [Outline]) -> List<Layer> {
  var layers = List<Layer>()
  if @fill != :unpainted {
    opacity = @opacity * @fill_opacity
    layers.push(Layer { outlines, brush: :fill(@fill_rule), opacity, is_cutout: @fill == :white })
  }

  if @stroke != :unpainted and @pen.width > 0.0 {
    // A pen has the same width in every direction.
    if @transform.distorts() {
      fail Unreadable { reason: "A stroke is stretched or skewed. Turn it into a fill first." }
    }

    opacity = @opacity * @stroke_opacity
    layers.push(Layer { outlines, brush: :stroke(@pen), opacity, is_cutout: @stroke == :white })
  }

  layers.retain(layer => layer.opacity > 0.0 and not layer.outlines.is_empty())
  layers.map(layer => layer.transformed(@transform))
}

// An element's attributes, overridden by what its `style` says.
pub fn properties(tag: Tag) -> Map<Text, Text> {
  var found = Map.of_pairs(tag.attributes)
  for declaration in (tag.get("style") else "").split(';') {
    if declaration.cut(':') is (name, some(value)) { found[name.trim()] = value.trim() }
  }

  found.filter((_, value) => value != "inherit")
}

fn paint(color: Str) -> Paint {
  match color.lower_ascii().replace(" ", "")[..] {
    "none" | "transparent" => :unpainted
    "white" | "#fff" | "#ffff" | "#ffffff" | "#ffffffff" => :white
    "rgb(255,255,255)" | "rgb(255255255)" | "rgba(255,255,255,1)" => :white
    "rgb(100%,100%,100%)" | "hsl(0,0%,100%)" => :white
    else => :ink
  }
}

fn fraction(text: Str) -> F64 { parse_length(text).clamp(0.0, 1.0) }
