// Reads the simple SVG that icons are made of. The page draws only the numbers that come out of
// here, and never the pasted markup.
import html { Tag, Token }
import ./drawing { Drawing, Group, Layer, Part }
import ./raster
import ./svg_clips { ClipReader }
import ./svg_elements { Element, check_properties, elements_in, shape_names, tokens_in }
import ./svg_paint { PaintReader }
import ./svg_shapes { outlines_of }
import ./svg_style { Style, properties }
import ./svg_viewport { cropped }
import ./unreadable { Unreadable, unsupported }

// Every version of every icon is saved, and a browser keeps only about 5 MB.
pub const max_source_bytes = 20_000

// In grid units. Beyond this, rendering would lose its precision.
const farthest_point = 10_000.0

// What each of these draws would be missing from the silhouette, so it's refused.
const refused_elements: List<Text> = [
  "text", "image", "img", "use", "style", "foreignobject", "svg",
]

// A shape inside anything else is a definition, or an editor's own note, and isn't drawn.
const drawn_elements: List<Text> = ["g", "a", "switch"] + shape_names

// An element that has begun and not yet ended, with what has been drawn in it. It has no style if
// it isn't drawn.
data OpenElement { at: Size, style: Style?, parts: List<Part> = [], takes_children: Bool = true }

type Reader {
  elements: [Element],
  clips: ClipReader,
  paints: PaintReader,
  open: List<OpenElement> = [],
  parts: List<Part> = [],
}

pub fn parse(source: Str) -> Drawing {
  if source.size > max_source_bytes {
    fail Unreadable { reason: "This is over {max_source_bytes / 1000} KB. Simplify it first." }
  }

  tokens = tokens_in(source)
  if is_cut_short(tokens) {
    fail Unreadable { reason: "This is cut short, and needs a </svg>." }
  }

  elements = elements_in(tokens)
  var reader = Reader { elements, clips: ClipReader(elements), paints: PaintReader(elements) }
  for at, element in elements {
    reader.end_all_inside(element.parent)
    reader.begin(at)
  }

  reader.end_all_inside(none)
  whole = Drawing { parts: reader.parts }
  check_shapes(whole)

  // The shapes are all in the last <svg>, since nothing may follow one that has any.
  root = elements.last_where(element => element.parent is none) else panic("shapes need an <svg>")
  finished(cropped(whole, root.tag))
}

fn Reader.begin(edit self, at: Size) {
  if @open.is_empty() and not @parts.is_empty() {
    fail Unreadable { reason: "There's more here than one <svg>." }
  }

  tag = @elements[at].tag
  var begun = OpenElement {
    at,
    style: style_of(tag, @open, @paints),
    takes_children: not shape_names.has(tag.name),
  }

  if begun.style is some(drawn) {
    check_properties(tag)
    styled = Tag { ..tag, attributes: properties(tag).into_list() }
    begun.parts = drawn.layers(outlines_of(styled)).map(Part.layer)
  }

  // A <switch> draws only its first child. Browsers differ on one that's not a shape or a group.
  if edit @open.last() is some(parent) and @elements[parent.at].tag.name == "switch" {
    if parent.takes_children and parent.style is not none and begun.style is none {
      fail unsupported("a <switch> that begins with <{tag.name}>")
    }

    parent.takes_children = false
  }

  @open.push(begun)
}

fn Reader.end_all_inside(edit self, parent: Size?) {
  while @open.last()?.at != parent and @open.pop() is some(ended) {
    style = ended.style else continue
    if ended.parts.is_empty() { continue }
    clip = @clips.clip_of(@elements[ended.at], style.transform)
    parts = Group { parts: ended.parts, opacity: style.opacity, clip }.simplified()
    if edit @open.last() is some(around) { around.parts.append(parts) } else { @parts = parts }
  }
}

pub fn problem_with(source: Str) -> Text? {
  _ = parse(source) catch e { return e.reason }
  none
}

// For a source that `problem_with` has passed, or whose problem is being shown.
pub fn drawing_or_blank(source: Str) -> Drawing {
  parse(source) catch _ { Drawing {} }
}

pub fn is_cut_short(tokens: [Token]) -> Bool {
  begun =
    tokens.count(token => token is :start(tag) and tag.name == "svg" and not tag.is_self_closing)
  begun > tokens.count(token => token is :end(name) and name == "svg")
}

fn style_of(tag: Tag, open: [OpenElement], paints: PaintReader) -> Style? {
  parent = open.last() else {
    if tag.name != "svg" {
      fail Unreadable { reason: "A drawing has to begin with <svg>." }
    }

    return Style.of_root(tag, paints)
  }

  inherited = if parent.takes_children { parent.style } else { none }

  // A style sheet applies to the whole drawing, even from among its definitions.
  if refused_elements.has(tag.name) and (inherited is not none or tag.name == "style") {
    fail unsupported("<{tag.name}>")
  }

  if not drawn_elements.has(tag.name) { return none }
  (try inherited).inside(tag, paints)
}

fn check_shapes(drawn: Drawing) {
  if drawn.parts.is_empty() {
    fail Unreadable { reason: "There are no painted shapes in this." }
  }

  if not drawn.layers().all(is_in_reach) {
    fail Unreadable { reason: "A shape is far outside the viewBox." }
  }
}

fn finished(take drawn: Drawing) -> Drawing {
  if raster.shows_any(drawn, layer => not layer.is_cutout) { return drawn }
  if not raster.shows_any(drawn, _ => true) {
    fail Unreadable { reason: "Nothing in this can be seen inside its viewBox." }
  }

  // An icon that's all white was drawn for a dark background, and has no cutouts.
  drawn.replacing_layers((_, layer) => [Layer { ..layer, is_cutout: false }])
}

fn is_in_reach(layer: Layer) -> Bool {
  if layer.brush is :stroke(pen) and pen.width > farthest_point { return false }
  layer.points().all(point => point.length() < farthest_point)
}
