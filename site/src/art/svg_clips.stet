// Reads the clip paths that an SVG's elements refer to.
import html { Tag }
import ./drawing { Region }
import ./geometry { Transform, translation }
import ./svg_cascade { is_hidden, is_undisplayed, properties }
import ./svg_elements { Element, find, follow_href, lineage, shape_names, url_target }
import ./svg_refusals
import ./svg_shapes { outlines_of, parse_length, parse_transform }
import ./svg_viewport { view_box }
import ./unreadable { Unreadable, unsupported }

// A clip path is rendered at each use, so a small SVG could keep the page busy for minutes. This is
// more than it has room to ask for with clip paths of one rectangle.
const max_segments = 10_000

// In grid units. It's generous, since a clip path that's meant to cut nothing may be huge.
const farthest_point = 1e12

pub type ClipReader { elements: [Element], segments: Int }

pub fn ClipReader.new(elements: [Element]) -> ClipReader { ClipReader { elements, segments: 0 } }

// The clip path of an element that `transform` places on the grid. As in a browser, it has none if
// it refers to something that's missing, or isn't a clip path.
pub fn ClipReader.clip_of(edit self, clipped: Element, transform: Transform) -> List<Region>? {
  value = try property(clipped.tag, "clip-path")
  if value.is_empty() or value.equals_no_case_ascii("none") { return none }
  id = url_target(value) else fail unreadable(value)
  if not value.ends_with(")") { fail unreadable(value) }
  at = try find(@elements, id)
  clip = @elements[at].tag
  if clip.name != "clippath" { return none }

  // There it's measured in the screen's pixels, so it would differ at each size.
  if clipped.parent is none {
    fail Unreadable { reason: "The <svg> itself is clipped. Put its clip path on a <g> first." }
  }

  if clip.get("clippathunits") == "objectBoundingBox" {
    fail unsupported("a clip path that’s sized to a bounding box")
  }

  around = lineage(@elements, at)
  if is_hidden(around) { fail unsupported("a clip path that’s hidden") }

  placed = own_transform(clip).then(transform)
  var regions = List<Region>()
  for child in @elements {
    if child.parent != at { continue }
    region = @region_of(child.tag, around) else continue
    @segments += region.outlines.sum(outline => outline.segments.size)
    if @segments > max_segments {
      fail Unreadable { reason: "The clip paths in this are too intricate. Simplify them first." }
    }

    regions.push(region.transformed(placed))
  }

  if not regions.all(is_in_reach) {
    fail Unreadable { reason: "A clip path is far outside the viewBox." }
  }

  regions
}

fn is_in_reach(region: Region) -> Bool {
  region.outlines.all(outline => outline.flattened().all(point => point.length() < farthest_point))
}

// It's none if this child of a clip path adds nothing to it. `around` is the clip path's lineage.
fn ClipReader.region_of(self, child: Tag, around: [Tag]) -> Region? {
  if child.name == "text" { fail unsupported("<text>") }
  if child.name != "use" and not shape_names.has(child.name) { return none }
  var own: List<Tag> = [child], transform = own_transform(child)
  if child.name == "use" {
    used = @used_by(child) else fail unsupported("<use>")
    shift =
      translation(parse_length(child.get("x") else "0"), parse_length(child.get("y") else "0"))
    transform = own_transform(used).then(shift).then(transform)
    own.insert(0, used)
  }

  tags = own + around
  visibility = inherited(tags, "visibility", ["visible", "hidden", "collapse"]) else "visible"
  if own.any(is_undisplayed) or visibility != "visible" { return none }
  is_evenodd = inherited(tags, "clip-rule", ["nonzero", "evenodd"]) == "evenodd"
  outlines = outlines_of(@without_percentages(own[0]))
  Region { outlines, rule: if is_evenodd { :evenodd } else { :nonzero } }.transformed(transform)
}

// Illustrator keeps a clip path's shape among the definitions.
fn ClipReader.used_by(self, use: Tag) -> Tag? {
  :to(at) = follow_href(@elements, use) else return none
  used = @elements[at].tag
  if shape_names.has(used.name) { used } else { none }
}

// A rectangle may be given as a share of the viewBox.
fn ClipReader.without_percentages(self, shape: Tag) -> Tag {
  size = view_box(@elements[0].tag).size
  var attributes = properties(shape)
  for name, edit value in attributes {
    whole = match name[..] {
      "x" | "width" | "rx" => size.x
      "y" | "height" | "ry" => size.y
      else => continue
    }

    percent = parse_length(value.strip_suffix("%") else continue)
    value = "{percent * whole / 100.0}"
  }

  Tag { ..shape, attributes: attributes.into_list() }
}

// The transform of a clip path or one of its parts. This fails if anything else would reshape it.
fn own_transform(tag: Tag) -> Transform {
  // A clip path's shapes aren't painted, so their dashes and markers do no harm.
  shaping = properties(tag).filter((name, _) => {
    name != "stroke-dasharray" and not name.starts_with("marker")
  })

  svg_refusals.check_properties(shaping)
  if (property(tag, "clip-path") else "none") != "none" {
    fail unsupported("a clip path that’s itself clipped")
  }

  parse_transform(property(tag, "transform") else "")
}

fn inherited(tags: [Tag], name: Str, keywords: [Str]) -> Text? {
  given = tags.filter_map(tag => property(tag, name)?.lower_ascii())
  given.first_where(keyword => keywords.has(keyword))
}

fn property(tag: Tag, name: Str) -> Text? { properties(tag).get(name) }

fn unreadable(value: Str) -> Unreadable { unsupported("the clip path “{value.first_bytes(30)}”") }
