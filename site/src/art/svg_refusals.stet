// The reasons to refuse an SVG, in the order that the reader meets them. A new one goes in the
// section for how far it reaches. The exception is a value that can't be read or followed, such as
// a path, a paint, a stroke, a clip path or a size, which is refused by the file that works it out.
import html { Tag, Token }
import ./drawing { Drawing, Layer }
import ./raster
import ./svg_elements { Element, animation_names, holder_names, shape_names }
import ./unreadable { Unreadable, unsupported }

// The whole file, including the parts that aren't drawn

// Every version of every icon is saved, and a browser keeps only about 5 MB.
pub const max_source_bytes = 20_000

const svg_namespace = "http://www.w3.org/2000/svg"
const html_namespace = "http://www.w3.org/1999/xhtml"

pub fn check_size(source: Str) {
  if source.size > max_source_bytes {
    fail Unreadable { reason: "This is over {max_source_bytes / 1000} KB. Simplify it first." }
  }
}

pub fn check_ending(tokens: [Token]) {
  if is_cut_short(tokens) {
    fail Unreadable { reason: "This is cut short, and needs a </svg>." }
  }
}

pub fn is_cut_short(tokens: [Token]) -> Bool {
  begun =
    tokens.count(token => token is :start(tag) and tag.name == "svg" and not tag.is_self_closing)
  begun > tokens.count(token => token is :end(name) and name == "svg")
}

pub fn check_all_elements(elements: [Element]) {
  if elements.any(may_hide_shapes) { fail unsupported("an entity") }
  check_names(elements)
}

// Among shapes, an entity may stand for more of them.
fn may_hide_shapes(element: Element) -> Bool {
  element.has_entity and (holder_names.has(element.tag.name) or element.tag.name == "switch")
}

// The page knows an element by its bare name, where a browser goes by its namespace.
fn check_names(elements: [Element]) {
  var prefixes = Set<Text>()
  prefixes.add("svg")
  for element in elements {
    tag = element.tag
    for (name, value) in tag.attributes {
      prefix = name.strip_prefix("xmlns:") else continue
      if value == svg_namespace or value == html_namespace { prefixes.add(prefix) }
    }

    is_prefixed = tag.name.cut(':') is (prefix, some(_)) and prefixes.has(prefix)
    if is_prefixed or animation_names.has(tag.name) { fail unsupported("<{tag.name}>") }
    is_foreign =
      element.parent is not none and (tag.get("xmlns") else svg_namespace) != svg_namespace
    if is_foreign and (holder_names.has(tag.name) or shape_names.has(tag.name)) {
      fail unsupported("a <{tag.name}> from another namespace")
    }
  }
}

// An element, by where it stands

// What each of these draws would be missing from the silhouette.
const refused_elements: List<Text> = [
  "text", "image", "img", "use", "style", "foreignobject", "svg",
]

pub fn check_outermost(tag: Tag, follows_shapes: Bool) {
  if follows_shapes {
    fail Unreadable { reason: "There's more here than one <svg>." }
  }

  if tag.name != "svg" {
    fail Unreadable { reason: "A drawing has to begin with <svg>." }
  }
}

pub fn check_inner(tag: Tag, is_among_shapes: Bool) {
  // A style sheet applies to the whole drawing, even from among its definitions.
  if refused_elements.has(tag.name) and (is_among_shapes or tag.name == "style") {
    fail unsupported("<{tag.name}>")
  }
}

// Browsers differ on a <switch> that begins with anything but a shape or a group.
pub fn check_first_in_switch(tag: Tag, is_drawn: Bool) {
  if not is_drawn { fail unsupported("a <switch> that begins with <{tag.name}>") }
}

// The style of any element whose properties are looked at, even one that only holds a definition

// A word that one of these doesn't know is ignored, so a function, an entity or an escape has to
// be refused. Numbers and paints are refused as they're read.
const keyword_properties: List<Text> = [
  "fill-rule", "clip-rule", "stroke-linecap", "stroke-linejoin", "stroke-miterlimit", "paint-order",
  "vector-effect", "visibility", "display", "preserveaspectratio", "clippathunits",
]

pub fn check_style(declarations: Str) {
  if declarations.has('&') { fail unsupported("an entity") }
}

pub fn check_declaration(name: Str, value: Str) {
  if name == "transform" and needs_units(value) { fail unworkable(name, value) }
}

pub fn check_keywords(properties: Map<Text, Text>) {
  for name in keyword_properties {
    value = properties.get(name) else continue
    if value.bytes.any(byte => byte is '(' | '&' | '\\')
        or value[..] is "revert-layer" | "contents" {
      fail unworkable(name, value)
    }
  }
}

// CSS ignores such a transform if it has no units, and the page can't read one that has them.
fn needs_units(transform: Str) -> Bool {
  ["translate", "rotate", "skew"].any(step => transform.contains(step))
    and transform.bytes.any(byte => byte is '1'..='9')
}

fn unworkable(property: Str, value: Str) -> Unreadable {
  Unreadable { reason: "The {property} “{value.first_bytes(30)}” can’t be worked out." }
}

// The properties of an element that's drawn, or that shapes a clip path

const refused_properties: List<Text> = [
  "mask", "filter", "stroke-dasharray", "marker", "marker-start", "marker-mid", "marker-end",
  "rotate", "scale", "translate", "mask-image", "offset-path", "mix-blend-mode",
  "content-visibility", "all",
]

// Whether an element that has one of these is drawn depends on the browser.
const conditions: List<Text> = ["systemLanguage", "requiredExtensions"]

pub fn check_properties(properties: Map<Text, Text>) {
  for name in conditions {
    if properties.has(name.lower_ascii()) { fail unsupported("“{name}”") }
  }

  for name, value in properties {
    if refused_properties.has(name) and value[..] is not "none" | "normal" | "visible" {
      fail unsupported("“{name}”")
    }

    if properties.has("transform") and moves_origin(name, value) { fail unsupported("“{name}”") }
  }
}

fn moves_origin(property: Str, value: Str) -> Bool {
  match property {
    "transform-origin" => value.replace("px", "") != "0 0"
    "transform-box" => value != "view-box"
    else => false
  }
}

// The drawing that comes of it

// In grid units. Beyond this, rendering would lose its precision.
const farthest_point = 10_000.0

pub fn check_shapes(drawn: Drawing) {
  if drawn.parts.is_empty() {
    fail Unreadable { reason: "There are no painted shapes in this." }
  }

  if not drawn.layers().all(is_in_reach) {
    fail Unreadable { reason: "A shape is far outside the viewBox." }
  }
}

fn is_in_reach(layer: Layer) -> Bool {
  if layer.brush is :stroke(pen) and pen.width > farthest_point { return false }
  layer.points().all(point => point.length() < farthest_point)
}

pub fn check_visible(drawn: Drawing) {
  if not raster.shows_any(drawn, _ => true) {
    fail Unreadable { reason: "Nothing in this can be seen inside its viewBox." }
  }
}
