// An SVG's elements, and the properties for which one is refused.
import html { Tag, Token }
import ./path { Unreadable }
import ./svg_style { properties }

pub const shape_names: List<Text> = [
  "path", "polyline", "polygon", "line", "circle", "ellipse", "rect",
]

const refused_properties: List<Text> = [
  "mask", "filter", "stroke-dasharray", "marker", "marker-start", "marker-mid", "marker-end",
  "rotate", "scale", "translate",
]

// Browsers differ on a clip path or a gradient that's inside anything else.
const holders: List<Text> = ["svg", "defs", "g", "a", "symbol", "mask", "clippath"]

// `parent` is a position in the list of all the elements, which is in the order that they begin.
pub data Element { tag: Tag, parent: Size? }

pub fn elements_in(tokens: [Token]) -> List<Element> {
  var found = List<Element>(), open = List<Size>()
  for token in tokens {
    match token {
      :start(tag) => {
        found.push(Element { tag, parent: open.last() })
        if not tag.is_self_closing { open.push(found.size - 1) }
      }
      :end(name) =>
        open.truncate(open.find_last_where(at => found[at].tag.name == name) else continue)
      else => {}
    }
  }

  found
}

// An element, and then each one that it's inside.
pub fn lineage(elements: [Element], of: Size) -> List<Tag> {
  var found = List<Tag>(), next: Size? = of
  while next is some(at) {
    found.push(elements[at].tag)
    next = elements[at].parent
  }

  found
}

// Whether a browser may leave out a definition that's inside these.
pub fn is_hidden(around: [Tag]) -> Bool {
  around.any(tag => not holders.has(tag.name) or is_undisplayed(tag))
}

pub fn is_undisplayed(tag: Tag) -> Bool { properties(tag).get("display")?.lower_ascii() == "none" }

pub fn check_properties(tag: Tag) {
  all = properties(tag)
  for name, value in all {
    if refused_properties.has(name) and value != "none" { fail unsupported("“{name}”") }
    if all.has("transform") and moves_origin(name, value) { fail unsupported("“{name}”") }
  }
}

fn moves_origin(property: Str, value: Str) -> Bool {
  match property {
    "transform-origin" => value.replace("px", "") != "0 0"
    "transform-box" => value != "view-box"
    else => false
  }
}

// The id in a value such as url("#id").
pub fn url_target(value: Str) -> Text? {
  (function, some(rest)) = value.cut('(') else return none
  if not function.equals_no_case_ascii("url") { return none }
  unquoted = rest.cut(')').0.replace("\"", "").replace("'", "")
  Text(try unquoted.trim().strip_prefix("#"))
}

pub fn unsupported(feature: Str) -> Unreadable {
  Unreadable { reason: "This has {feature} in it. Flatten it to plain shapes first." }
}
