// An SVG's elements, and the properties for which one is refused.
import html { Tag, Token }
import ./path { Unreadable }
import ./svg_style { properties }

pub const shape_names: List<Text> = [
  "path", "polyline", "polygon", "line", "circle", "ellipse", "rect",
]

const refused_properties: List<Text> = [
  "mask", "filter", "stroke-dasharray", "marker", "marker-start", "marker-mid", "marker-end",
  "rotate", "scale", "translate",
]

// `parent` is a position in the list of all the elements, which is in the order that they begin.
pub data Element { tag: Tag, parent: Size? }

pub fn elements_in(tokens: [Token]) -> List<Element> {
  var found = List<Element>(), open = List<Size>()
  for token in tokens {
    match token {
      :start(tag) => {
        found.push(Element { tag, parent: open.last() })
        if not tag.is_self_closing { open.push(found.size - 1) }
      }
      :end(name) =>
        open.truncate(open.find_last_where(at => found[at].tag.name == name) else continue)
      else => {}
    }
  }

  found
}

pub fn check_properties(tag: Tag, patterns: [Text]) {
  all = properties(tag)
  for name, value in all {
    if refused_properties.has(name) and value != "none" { fail unsupported("“{name}”") }
    if url_target(value) is some(id) and patterns.has(id) { fail unsupported("a pattern") }
    if all.has("transform") and moves_origin(name, value) { fail unsupported("“{name}”") }
  }
}

fn moves_origin(property: Str, value: Str) -> Bool {
  match property {
    "transform-origin" => value.replace("px", "") != "0 0"
    "transform-box" => value != "view-box"
    else => false
  }
}

// The id in a value such as url("#id").
pub fn url_target(value: Str) -> Text? {
  (function, some(rest)) = value.cut('(') else return none
  if not function.equals_no_case_ascii("url") { return none }
  unquoted = rest.cut(')').0.replace("\"", "").replace("'", "")
  Text(try unquoted.trim().strip_prefix("#"))
}

pub fn unsupported(feature: Str) -> Unreadable {
  Unreadable { reason: "This has {feature} in it. Flatten it to plain shapes first." }
}
