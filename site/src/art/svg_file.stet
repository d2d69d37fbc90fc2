// Writes a saved drawing as a file. The page reads SVG as leniently as HTML, but a browser opens a
// file only if it's strict XML. Drawing.to_svg won't do, since it rounds and loses the colors.
import codec
import html { Tag }
import ./svg_elements { animation_names, shape_names }
import ./svg_viewport { view_box }

// The tokenizer gives every name in lowercase.
const mixed_case_names: List<Text> = [
  "viewBox", "preserveAspectRatio", "clipPath", "clipPathUnits", "linearGradient", "radialGradient",
  "gradientUnits", "gradientTransform", "spreadMethod",
]

// Any other address might run a script.
const safe_address_starts: List<Text> = ["#", "https://", "http://"]

data OpenElement { name: Text, written: Text }

pub fn as_file(source: Str) -> Text {
  var file = "", open = List<OpenElement>()
  for token in html.tokens(source) {
    match token {
      :start(tag) if tag.name == "svg" or not open.is_empty() => {
        // Of several <svg>s, only the last can have anything in it that's drawn.
        if open.is_empty() { file.clear() }
        written = element_name(tag, open)
        added = if open.is_empty() { root_attributes(tag, source) } else { "" }
        file += "<{written}{added}{attributes_of(tag)}{if tag.is_self_closing { "/>" } else { ">" }}"
        if not tag.is_self_closing { open.push(OpenElement { name: tag.name, written }) }
      }
      :end(name) => {
        depth = open.find_last_where(it => it.name == name) else continue
        file += end_tags(open[depth..])
        open.truncate(depth)
      }
      :text(words) if not open.is_empty() => file += escaped(words)
      :comment(words) if not open.is_empty() and not "{words}-".contains("--") =>
        file += "<!--{printable(words)}-->"
      else => {}
    }
  }

  file + end_tags(open)
}

fn end_tags(open: [OpenElement]) -> Text { open.reversed().map(it => "</{it.written}>").join("") }

// A script, HTML, an editor's own element, or an animation that could change a link is made inert.
// It stays, since a clip path may use a shape that's inside it.
fn element_name(tag: Tag, around: [OpenElement]) -> Text {
  if shape_names.has(tag.name) { return tag.name }
  is_html = html.is_breakout_tag(tag) or around.any(it => html.is_integration_tag(it.name))
  is_active = tag.name[..] is "script" | "foreignobject" or animation_names.has(tag.name)
  if is_html or is_active or not is_plain_name(tag.name) { return "metadata" }
  spelled(tag.name)
}

fn root_attributes(svg: Tag, source: Str) -> Text {
  var added = " xmlns=\"http://www.w3.org/2000/svg\""
  if source.lower_ascii().contains("xlink:") {
    added += " xmlns:xlink=\"http://www.w3.org/1999/xlink\""
  }

  if svg.get("viewbox") is not none { return added }
  box = view_box(svg) catch _ { return added }
  "{added} viewBox=\"0 0 {box.size.x} {box.size.y}\""
}

fn attributes_of(tag: Tag) -> Text {
  kept = tag.attributes.filter(((name, value)) => is_kept_attribute(name, value))
  kept.map(((name, value)) => " {spelled(name)}=\"{escaped(value)}\"").join("")
}

// Any other prefix is an editor's own, and what declared it may not have been saved.
fn is_kept_attribute(name: Str, value: Str) -> Bool {
  bare = name.strip_prefix("xlink:") else name.strip_prefix("xml:") else name
  if bare == "href" {
    return safe_address_starts.any(start => value.lower_ascii().starts_with(start))
  }

  is_plain_name(bare) and name is not "xmlns" | "xml:base" and not name.starts_with("on")
}

fn is_plain_name(name: Str) -> Bool {
  name.bytes.first() is some('a'..='z')
    and name.bytes.all(byte => byte is 'a'..='z' | '0'..='9' | '-' | '_' | '.')
}

fn spelled(name: Str) -> Text {
  mixed_case_names.first_where(it => it.equals_no_case_ascii(name)) else name
}

fn escaped(text: Str) -> Text { codec.escape_markup(printable(text), ascii_set("&<>\"")) }

// XML forbids most control characters.
fn printable(text: Str) -> Text {
  var kept = ""
  for char in text.chars {
    is_allowed = char is '\t' | '\n' | '\r' or (char >= ' ' and char is not '\u{fffe}' | '\u{ffff}')
    kept.push_char(if is_allowed { char } else { ' ' })
  }

  kept
}
