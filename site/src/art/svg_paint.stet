// Works out a fill, a stroke or a color, as a browser does for a file that stands by itself.
import colors { Color }
import ./svg_cascade { is_hidden, properties }
import ./svg_elements { Element, find, follow_href, lineage, url_target }
import ./unreadable { Unreadable, unsupported }

pub const black = colors.rgb(0, 0, 0)
pub const clear = black.with_alpha(0)

// A gradient may take its stops from another, and that from a third. This also ends a circle.
const most_gradient_links = 16

pub type Paint = color(Color) | current_color

// `variables` are the custom properties that the SVG itself sets, anywhere in it.
pub type PaintReader { elements: [Element], variables: Set<Text> }

pub fn PaintReader.new(elements: [Element]) -> PaintReader {
  styled = elements.filter(it => it.tag.get("style")?.contains("--") == true)
  names = styled.flat_map(it => properties(it.tag).keys())
  PaintReader { elements, variables: Set.of(names.filter(name => name.starts_with("--"))) }
}

pub fn PaintReader.paint(self, given: Str, inherited: Paint) -> Paint {
  var text = Text(given)
  while text.lower_ascii().starts_with("var(") or text.lower_ascii().starts_with("url(") {
    text = if text.lower_ascii().starts_with("var(") { @variable(text) } else { @reference(text) }
  }

  match text.lower_ascii()[..] {
    // Only a marker or a <use> has a context.
    "none" | "context-fill" | "context-stroke" => :color(clear)
    "currentcolor" => :current_color
    "" | "inherit" | "unset" => inherited
    else => :color(colors.parse(text) else fail unknown(given))
  }
}

// The fallback in var(--name, fallback). No page is there to set the variable.
fn PaintReader.variable(self, text: Str) -> Text {
  (spaced, fallback) = (text.cut('(').1?.strip_suffix(")") else fail unknown(text)).cut(',')
  name = spaced.trim().lower_ascii()
  if not name.starts_with("--") or name.has('\\') or @variables.has(name) { fail unknown(text) }
  (fallback else "").trim()
}

// What url(#id) stands for. Any gradient is ink, and what follows is for one that's missing.
fn PaintReader.reference(self, text: Str) -> Text {
  id = url_target(text) else fail unknown(text)
  if find(@elements, id) is some(at) {
    if @elements[at].tag.name == "pattern" { fail unsupported("a pattern") }
    if @is_gradient(at) {
      return if @has_stops(at) { "black" } else { "none" }
    }
  }

  fallback = (text.cut(')').1 else "").trim()
  if fallback.is_empty() { "none" } else { fallback }
}

fn PaintReader.has_stops(self, gradient: Size) -> Bool {
  var at = gradient
  for _ in 0..=most_gradient_links {
    if is_hidden(lineage(@elements, at)[1..]) { fail unsupported("a gradient that’s hidden") }
    if @elements.any(it => it.parent == at and it.tag.name == "stop") { return true }
    match follow_href(@elements, @elements[at].tag) {
      :to(next) if @is_gradient(next) => at = next
      :to(_) | :nowhere => return false
      :another_file => break
    }
  }

  fail unsupported("a gradient whose stops can’t be found")
}

fn PaintReader.is_gradient(self, at: Size) -> Bool {
  @elements[at].tag.name[..] is "lineargradient" | "radialgradient"
}

fn unknown(paint: Str) -> Unreadable {
  Unreadable {
    reason: "The paint “{paint.first_bytes(30)}” can’t be worked out. Use a plain color.",
  }
}
