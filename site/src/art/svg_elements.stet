// An SVG's elements, and how one finds another.
import html { Tag, Token }

pub const shape_names: List<Text> = [
  "path", "polyline", "polygon", "line", "circle", "ellipse", "rect",
]

// These can change any element, from anywhere in the SVG.
pub const animation_names: List<Text> = ["set", "animate", "animatetransform", "animatemotion"]

// Browsers differ on a clip path or a gradient that's inside anything else.
pub const holder_names: List<Text> = ["svg", "defs", "g", "a", "symbol", "mask", "clippath"]

// `parent` is a position in the list of all the elements, which is in the order that they begin.
// `has_entity` is about the text that's directly inside it.
pub data Element { tag: Tag, parent: Size?, has_entity: Bool = false }

// A DOCTYPE isn't saved with its SVG, and may define any entity, even one that HTML has too. So
// entities are left as they're written, apart from XML's own and a space.
pub fn tokens_in(source: Str) -> List<Token> {
  var kept = source.replace("&", "&amp;")
  for known in ["#", "lt;", "gt;", "quot;", "apos;", "nbsp;", "amp;"] {
    kept = kept.replace("&amp;{known}", "&{known}")
  }

  html.tokens(kept)
}

pub fn elements_in(tokens: [Token]) -> List<Element> {
  var found = List<Element>(), open = List<Size>()
  for token in tokens {
    match token {
      :start(tag) => {
        found.push(Element { tag, parent: open.last() })
        if not tag.is_self_closing { open.push(found.size - 1) }
      }
      :end(name) =>
        open.truncate(open.find_last_where(at => found[at].tag.name == name) else continue)
      :text(words) if words.has('&') and open.last() is some(at) => found[at].has_entity = true
      else => {}
    }
  }

  found
}

// An element, and then each one that it's inside.
pub fn lineage(elements: [Element], of: Size) -> List<Tag> {
  var found = List<Tag>(), next: Size? = of
  while next is some(at) {
    found.push(elements[at].tag)
    next = elements[at].parent
  }

  found
}

// The first element that has this id.
pub fn find(elements: [Element], id: Str) -> Size? {
  elements.find_where(element => element.tag.get("id") == id)
}

// Where an element's href leads. It's nowhere if there's no href, or no element has its id.
pub type Link = to(Size) | nowhere | another_file

pub fn follow_href(elements: [Element], from: Tag) -> Link {
  address = from.get("href") else from.get("xlink:href") else return :nowhere
  id = address.strip_prefix("#") else return :another_file
  :to(find(elements, id) else return :nowhere)
}

// The id in a value such as url("#id"). It's none for one with an escape, which isn't decoded.
pub fn url_target(value: Str) -> Text? {
  (function, some(rest)) = value.cut('(') else return none
  if not function.equals_no_case_ascii("url") { return none }
  unquoted = rest.cut(')').0.replace("\"", "").replace("'", "")
  id = try unquoted.trim().strip_prefix("#")
  if id.has('%') or id.has('\\') { none } else { Text(id) }
}
