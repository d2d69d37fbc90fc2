// Reads the simple SVG that icons are made of. The page draws only the numbers that come out of
// here, and never the pasted markup.
import html { Tag, Token }
import ./drawing { Drawing, Layer, Part }
import ./path { Unreadable }
import ./svg_shapes { outlines_of }
import ./svg_style { Style, properties }

// Every version of every icon is saved, and a browser keeps only about 5 MB.
pub const max_source_bytes = 20_000

// In grid units. Beyond this, rendering would lose its precision.
const farthest_point = 10_000.0

// What each of these draws would be missing from the silhouette, so it's refused.
const refused_elements: List<Text> = [
  "text", "image", "img", "use", "style", "foreignobject", "svg",
]

const refused_properties: List<Text> = [
  "mask", "filter", "stroke-dasharray", "marker", "marker-start", "marker-mid", "marker-end",
  "rotate", "scale", "translate",
]

// A shape inside anything else is a definition, or an editor's own note, and isn't drawn.
const drawn_elements: List<Text> = [
  "g", "a", "switch", "path", "polyline", "polygon", "line", "circle", "ellipse", "rect",
]

// An element that has begun and not yet ended. It has no style if it isn't drawn.
data OpenElement { name: Text, style: Style? }

pub fn parse(source: Str) -> Drawing {
  if source.size > max_source_bytes {
    fail Unreadable { reason: "This is over {max_source_bytes / 1000} KB. Simplify it first." }
  }

  tokens = html.tokens(source)
  if is_cut_short(tokens) {
    fail Unreadable { reason: "This is cut short, and needs a </svg>." }
  }

  patterns = tokens.filter_map(pattern_id)
  var open = List<OpenElement>(), layers = List<Layer>()
  for token in tokens {
    match token {
      :start(tag) => {
        if open.is_empty() and not layers.is_empty() {
          fail Unreadable { reason: "There's more here than one <svg>." }
        }

        style = style_of(tag, open)
        if style is some(drawn) {
          check_properties(tag, patterns)
          styled = Tag { ..tag, attributes: properties(tag).into_list() }
          layers.append(drawn.layers(outlines_of(styled)))

          // A <switch> draws only its first child.
          if edit open.last() is some(parent) and parent.name == "switch" { parent.style = none }
        }

        if not tag.is_self_closing { open.push(OpenElement { name: tag.name, style }) }
      }
      :end(name) => open.truncate(open.find_last_where(it => it.name == name) else continue)
      else => {}
    }
  }

  finished(layers)
}

pub fn problem_with(source: Str) -> Text? {
  _ = parse(source) catch e { return e.reason }
  none
}

// For a source that `problem_with` has passed, or whose problem is being shown.
pub fn drawing_or_blank(source: Str) -> Drawing {
  parse(source) catch _ { Drawing {} }
}

// Design tools often clip an icon to its own frame, which changes nothing. So a clip path is
// ignored with a warning, and isn't refused.
pub fn is_clipped(source: Str) -> Bool { source.contains("clip-path") }

pub fn is_cut_short(tokens: [Token]) -> Bool {
  begun =
    tokens.count(token => token is :start(tag) and tag.name == "svg" and not tag.is_self_closing)
  begun > tokens.count(token => token is :end(name) and name == "svg")
}

fn style_of(tag: Tag, open: [OpenElement]) -> Style? {
  parent = open.last() else {
    if tag.name != "svg" {
      fail Unreadable { reason: "A drawing has to begin with <svg>." }
    }

    return Style.of_root(tag)
  }

  // A style sheet applies to the whole drawing, even from among its definitions.
  if refused_elements.has(tag.name) and (parent.style is not none or tag.name == "style") {
    fail unsupported("<{tag.name}>")
  }

  if not drawn_elements.has(tag.name) { return none }
  inherited = try parent.style
  inherited.inside(tag)
}

fn check_properties(tag: Tag, patterns: [Text]) {
  all = properties(tag)
  for name, value in all {
    if refused_properties.has(name) and value != "none" { fail unsupported("“{name}”") }
    if url_target(value) is some(id) and patterns.has(id) { fail unsupported("a pattern") }
    if all.has("transform") and moves_origin(name, value) { fail unsupported("“{name}”") }
  }
}

fn moves_origin(property: Str, value: Str) -> Bool {
  match property {
    "transform-origin" => value.replace("px", "") != "0 0"
    "transform-box" => value != "view-box"
    else => false
  }
}

fn pattern_id(token: Token) -> Text? {
  if token is :start(tag) and tag.name == "pattern" { Text(try tag.get("id")) } else { none }
}

// The id in a value such as url("#id").
fn url_target(value: Str) -> Text? {
  unquoted = value.replace("\"", "").replace("'", "")
  Text((try unquoted.strip_prefix("url(#")).cut(')').0)
}

fn unsupported(feature: Str) -> Unreadable {
  Unreadable { reason: "This has {feature} in it. Flatten it to plain shapes first." }
}

fn finished(take layers: List<Layer>) -> Drawing {
  if layers.is_empty() {
    fail Unreadable { reason: "There are no painted shapes in this." }
  }

  if not layers.all(is_in_reach) {
    fail Unreadable { reason: "A shape is far outside the viewBox." }
  }

  if not layers.any(layer => layer.is_visible()) {
    fail Unreadable { reason: "Nothing in this can be seen inside its viewBox." }
  }

  // An icon that's all white was drawn for a dark background, and has no cutouts.
  if layers.all(layer => layer.is_cutout or not layer.is_visible()) {
    for edit layer in layers { layer.is_cutout = false }
  }

  Drawing { parts: layers.map(Part.layer) }
}

fn is_in_reach(layer: Layer) -> Bool {
  if layer.brush is :stroke(pen) and pen.width > farthest_point { return false }
  layer.points().all(point => point.length() < farthest_point)
}
