// Finds the icons in whatever a designer pastes.
import html
import ../rules/naming { Arrival, arrival_under, as_line }
import ./generate { line_icon }
import ./path

// Each <svg> is one icon. With no <svg>, the whole text is one icon's shapes or path data.
pub fn icons_in(text: Str) -> List<Arrival> {
  if text.is_blank() { return [] }
  found = svgs_in(text)
  if found.is_empty() { [arrival_under("", as_svg(text))] } else { found }
}

// A file's icons under its name, just as if they had been pasted. It's empty if it has none.
pub fn labeled(name: Str, contents: Str) -> Text {
  label = as_line(name)
  svgs_in(contents).map(icon => "\n{label}\n{icon.source}\n").join("")
}

fn svgs_in(text: Str) -> List<Arrival> {
  var found = List<Arrival>(), tokens = html.tokenizer(text)
  var label = "", start = 0, depth = 0
  loop {
    if depth == 0 { start = tokens.position }
    token = tokens.next() else break
    match token {
      :start(tag) if tag.name == "svg" and not tag.is_self_closing => depth += 1
      :end(name) if name == "svg" and depth > 0 => {
        depth -= 1
        if depth == 0 {
          found.push(arrival_under(replace(edit label, ""), text[start..tokens.position]))
        }
      }
      // The tokenizer takes the end of a DOCTYPE that declares entities for text.
      :text(words) if depth == 0 => label += if words.trim() == "]>" { "" } else { words }
      else => {}
    }
  }

  if depth > 0 { found.push(arrival_under(label, text[start..])) }
  found
}

// Gives loose shapes a 24-unit viewBox. Path data is filled if it's closed, and otherwise stroked.
pub fn as_svg(text: Str) -> Text {
  trimmed = text.trim()
  if trimmed.contains("<svg") { return trimmed }
  if trimmed.starts_with("<") { return "<svg viewBox=\"0 0 24 24\">{trimmed}</svg>" }
  is_closed = path.parse(trimmed).all(outline => outline.is_closed) catch _ { false }
  if is_closed { as_svg("<path d=\"{trimmed}\"/>") } else { line_icon(trimmed) }
}
