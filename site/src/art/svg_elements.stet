// An SVG's elements, and the properties for which one is refused.
import html { Tag, Token }
import ./svg_style { properties }
import ./unreadable { unsupported }

pub const shape_names: List<Text> = [
  "path", "polyline", "polygon", "line", "circle", "ellipse", "rect",
]

const refused_properties: List<Text> = [
  "mask", "filter", "stroke-dasharray", "marker", "marker-start", "marker-mid", "marker-end",
  "rotate", "scale", "translate", "mask-image", "offset-path", "mix-blend-mode",
  "content-visibility", "all",
]

// Whether an element that has one of these is drawn depends on the browser.
const conditions: List<Text> = ["systemLanguage", "requiredExtensions"]

// These can change any element, from anywhere in the SVG.
pub const animation_names: List<Text> = ["set", "animate", "animatetransform", "animatemotion"]

const svg_namespace = "http://www.w3.org/2000/svg"
const html_namespace = "http://www.w3.org/1999/xhtml"

// Browsers differ on a clip path or a gradient that's inside anything else.
const holders: List<Text> = ["svg", "defs", "g", "a", "symbol", "mask", "clippath"]

// `parent` is a position in the list of all the elements, which is in the order that they begin.
pub data Element { tag: Tag, parent: Size? }

// A DOCTYPE isn't saved with its SVG, and may define any entity, even one that HTML has too. So
// entities are left as they're written, apart from XML's own and a space.
pub fn tokens_in(source: Str) -> List<Token> {
  var kept = source.replace("&", "&amp;")
  for known in ["#", "lt;", "gt;", "quot;", "apos;", "nbsp;", "amp;"] {
    kept = kept.replace("&amp;{known}", "&{known}")
  }

  html.tokens(kept)
}

pub fn elements_in(tokens: [Token]) -> List<Element> {
  var found = List<Element>(), open = List<Size>()
  for token in tokens {
    match token {
      :start(tag) => {
        found.push(Element { tag, parent: open.last() })
        if not tag.is_self_closing { open.push(found.size - 1) }
      }
      :end(name) =>
        open.truncate(open.find_last_where(at => found[at].tag.name == name) else continue)
      // Among shapes, an entity may stand for more of them.
      :text(words) if words.has('&') and open.last() is some(at) => if holders.has(
        found[at].tag.name
      ) or found[at].tag.name == "switch" {
        fail unsupported("an entity")
      }
      else => {}
    }
  }

  check_names(found)
  found
}

// The page knows an element by its bare name, where a browser goes by its namespace.
fn check_names(elements: [Element]) {
  var prefixes = Set<Text>()
  prefixes.add("svg")
  for element in elements {
    tag = element.tag
    for (name, value) in tag.attributes {
      prefix = name.strip_prefix("xmlns:") else continue
      if value == svg_namespace or value == html_namespace { prefixes.add(prefix) }
    }

    is_prefixed = tag.name.cut(':') is (prefix, some(_)) and prefixes.has(prefix)
    if is_prefixed or animation_names.has(tag.name) { fail unsupported("<{tag.name}>") }
    is_foreign =
      element.parent is not none and (tag.get("xmlns") else svg_namespace) != svg_namespace
    if is_foreign and (holders.has(tag.name) or shape_names.has(tag.name)) {
      fail unsupported("a <{tag.name}> from another namespace")
    }
  }
}

// An element, and then each one that it's inside.
pub fn lineage(elements: [Element], of: Size) -> List<Tag> {
  var found = List<Tag>(), next: Size? = of
  while next is some(at) {
    found.push(elements[at].tag)
    next = elements[at].parent
  }

  found
}

// Whether a browser may leave out a definition that's inside these.
pub fn is_hidden(around: [Tag]) -> Bool {
  around.any(tag => not holders.has(tag.name) or is_undisplayed(tag))
}

pub fn is_undisplayed(tag: Tag) -> Bool { properties(tag).get("display")?.lower_ascii() == "none" }

pub fn check_properties(tag: Tag) {
  all = properties(tag)
  for name in conditions {
    if all.has(name.lower_ascii()) { fail unsupported("“{name}”") }
  }

  for name, value in all {
    if refused_properties.has(name) and value[..] is not "none" | "normal" | "visible" {
      fail unsupported("“{name}”")
    }

    if all.has("transform") and moves_origin(name, value) { fail unsupported("“{name}”") }
  }
}

fn moves_origin(property: Str, value: Str) -> Bool {
  match property {
    "transform-origin" => value.replace("px", "") != "0 0"
    "transform-box" => value != "view-box"
    else => false
  }
}

// The id in a value such as url("#id").
pub fn url_target(value: Str) -> Text? {
  (function, some(rest)) = value.cut('(') else return none
  if not function.equals_no_case_ascii("url") { return none }
  unquoted = rest.cut(')').0.replace("\"", "").replace("'", "")
  Text(try unquoted.trim().strip_prefix("#"))
}
