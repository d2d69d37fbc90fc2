// Which value each of an element's properties has, once its attributes and its style are weighed.
import html { Tag }
import html/css_syntax
import ./svg_elements { holder_names }
import ./svg_refusals

// An element's attributes, overridden by what its `style` says. What it inherits is left out.
pub fn properties(tag: Tag) -> Map<Text, Text> {
  var found = Map<Text, Text>(), important = Set<Text>()
  for (name, value) in tag.attributes { declare(edit found, name, value.trim()) }
  declarations = css_syntax.strip_comments(tag.get("style") else "")
  svg_refusals.check_style(declarations)
  for declaration in css_syntax.split_outside(declarations, ";") {
    (spelled, some(rest)) = declaration.cut(':') else continue
    name = spelled.trim().lower_ascii().replace("-webkit-", "")
    (value, priority) = css_syntax.cut_outside(rest, "!")
    is_important = priority?.trim().lower_ascii() == "important"
    if not is_important and (priority is not none or important.has(name)) { continue }
    if value.is_blank() and not name.starts_with("--") { continue }
    svg_refusals.check_declaration(name, value.trim())
    if declare(edit found, name, value.trim()) and is_important { important.add(name) }
  }

  svg_refusals.check_keywords(found)
  found
}

// Returns false if browsers ignore the value.
fn declare(edit found: Map<Text, Text>, name: Str, value: Str) -> ignorable Bool {
  initial = initial_value(name)
  match value.lower_ascii()[..] {
    // Editors write these for a property that was never set.
    "" | "null" | "undefined" | "current" if initial is not none => return false
    "initial" => found[name] = initial else value
    // Inheriting one of these applies it again, so that isn't the same as leaving it out.
    "inherit" if name is "clip-path" | "opacity" | "transform" | "vector-effect" =>
      found[name] = "inherit"
    "inherit" | "unset" | "revert" => _ = found.swap_remove(name)
    else => found[name] = value
  }

  true
}

table initial_value(property: Str) -> Str? {
  "fill" or "color"           => "black"
  "stroke" or "vector-effect" => "none"
  "fill-rule" or "clip-rule"  => "nonzero"
  "stroke-linecap"            => "butt"
  "stroke-linejoin"           => "miter"
  "stroke-miterlimit"         => "4"
  "paint-order"               => "normal"
  "visibility"                => "visible"
  "display"                   => "inline"
  else                        => none
}

// Whether a browser may leave out a definition that's inside these.
pub fn is_hidden(around: [Tag]) -> Bool {
  around.any(tag => not holder_names.has(tag.name) or is_undisplayed(tag))
}

pub fn is_undisplayed(tag: Tag) -> Bool { properties(tag).get("display")?.lower_ascii() == "none" }
