// Reads the simple SVG that icons are made of. The page draws only the numbers that come out of
// here, and never the pasted markup.
//
// The reader's files are in layers, and each imports only those that come before it here.
// 1. svg_elements finds the elements, and svg_shapes reads their outlines and transforms.
// 2. svg_refusals says what isn't supported.
// 3. svg_cascade works out each element's properties.
// 4. svg_viewport and svg_paint work out the <svg>'s box and a paint.
// 5. svg_clips and svg_style work out an element's clip path and how it's painted.
// 6. This file walks the elements, and puts the drawing together.
import html { Tag }
import ./drawing { Drawing, Group, Layer, Part }
import ./raster
import ./svg_cascade { properties }
import ./svg_clips { ClipReader }
import ./svg_elements { Element, elements_in, shape_names, tokens_in }
import ./svg_paint { PaintReader }
import ./svg_refusals
import ./svg_shapes { outlines_of }
import ./svg_style { Style }
import ./svg_viewport { cropped }

// A shape inside anything else is a definition, or an editor's own note, and isn't drawn.
const drawn_elements: List<Text> = ["g", "a", "switch"] + shape_names

// An element that has begun and not yet ended, with what has been drawn in it. It has no style if
// it isn't drawn.
data OpenElement { at: Size, style: Style?, parts: List<Part> = [], takes_children: Bool = true }

// It's none if the element's next child isn't drawn.
fn OpenElement.style_for_child(self) -> Style? {
  if @takes_children { @style } else { none }
}

type Reader {
  elements: [Element],
  clips: ClipReader,
  paints: PaintReader,
  open: List<OpenElement> = [],
  parts: List<Part> = [],
}

pub fn parse(source: Str) -> Drawing {
  svg_refusals.check_size(source)
  tokens = tokens_in(source)
  svg_refusals.check_ending(tokens)
  elements = elements_in(tokens)
  svg_refusals.check_all_elements(elements)
  var reader = Reader { elements, clips: ClipReader(elements), paints: PaintReader(elements) }
  for at, element in elements {
    reader.end_all_inside(element.parent)
    reader.begin(at)
  }

  reader.end_all_inside(none)
  whole = Drawing { parts: reader.parts }
  svg_refusals.check_shapes(whole)

  // The shapes are all in the last <svg>, since nothing may follow one that has any.
  root = elements.last_where(element => element.parent is none) else panic("shapes need an <svg>")
  finished(cropped(whole, root.tag))
}

fn Reader.begin(edit self, at: Size) {
  tag = @elements[at].tag
  var begun = OpenElement {
    at,
    style: @style_of(tag),
    takes_children: not shape_names.has(tag.name),
  }

  if begun.style is some(drawn) {
    own = properties(tag)
    svg_refusals.check_properties(own)
    styled = Tag { ..tag, attributes: own.into_list() }
    begun.parts = drawn.layers(outlines_of(styled)).map(Part.layer)
  }

  // A <switch> draws only its first child.
  if edit @open.last() is some(parent) and @elements[parent.at].tag.name == "switch" {
    if parent.style_for_child() is not none {
      svg_refusals.check_first_in_switch(tag, begun.style is not none)
    }

    parent.takes_children = false
  }

  @open.push(begun)
}

fn Reader.style_of(self, tag: Tag) -> Style? {
  parent = @open.last() else {
    svg_refusals.check_outermost(tag, not @parts.is_empty())
    return Style.of_root(tag, @paints)
  }

  inherited = parent.style_for_child()
  svg_refusals.check_inner(tag, inherited is not none)
  if not drawn_elements.has(tag.name) { return none }
  (try inherited).inside(tag, @paints)
}

fn Reader.end_all_inside(edit self, parent: Size?) {
  while @open.last()?.at != parent and @open.pop() is some(ended) {
    style = ended.style else continue
    if ended.parts.is_empty() { continue }
    clip = @clips.clip_of(@elements[ended.at], style.transform)
    parts = Group { parts: ended.parts, opacity: style.opacity, clip }.simplified()
    if edit @open.last() is some(around) { around.parts.append(parts) } else { @parts = parts }
  }
}

pub fn problem_with(source: Str) -> Text? {
  _ = parse(source) catch e { return e.reason }
  none
}

// For a source that `problem_with` has passed, or whose problem is being shown.
pub fn drawing_or_blank(source: Str) -> Drawing {
  parse(source) catch _ { Drawing {} }
}

fn finished(take drawn: Drawing) -> Drawing {
  if raster.shows_any(drawn, layer => not layer.is_cutout) { return drawn }
  svg_refusals.check_visible(drawn)

  // An icon that's all white was drawn for a dark background, and has no cutouts.
  drawn.replacing_layers((_, layer) => [Layer { ..layer, is_cutout: false }])
}
