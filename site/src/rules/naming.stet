// How an SVG that's brought in gets its name.
// 1. A file's name is written on the line above each of its SVGs, as if they'd been pasted so.
// 2. The line above an SVG gives its name. With no such line, it takes one from inside itself.
// 3. A given name is refused if it's too long or is given twice, and is never changed.
// 4. Any other name is numbered if it's taken.
import codec
import html
import ./icon_set { IconSet }

const max_given_name_bytes = 255
const max_own_name_bytes = 60

// `is_named` is true if the name was given by a file or the line above, and isn't the SVG's own.
// `problem` says why it can't be read, once that has been tried.
pub data Arrival { name: Text, is_named: Bool, source: Text, problem: Text? = none }

pub fn name_from_file(file_name: Str) -> Text {
  if file_name.cut_last('.') is (stem, some(ending)) and ending.equals_no_case_ascii("svg") {
    stem
  } else {
    file_name
  }
}

// Pasted text is read as markup, so this is how a name has to be written in it.
pub fn as_line(name: Str) -> Text {
  codec.escape_markup(name.replace("\r", " ").replace("\n", " "), ascii_set("&<>"))
}

// `above` is the text since the SVG before this one.
pub fn arrival_under(above: Str, source: Str) -> Arrival {
  if above.trim().lines().last() is some(line) {
    return Arrival { name: line.trim(), is_named: true, source }
  }

  name = own_name(source)
  Arrival {
    name: if name.is_blank() { "icon" } else { name.trim().first_bytes(max_own_name_bytes) },
    is_named: false,
    source,
  }
}

fn own_name(source: Str) -> Text {
  if source.cut_text("<title>").1 is some(rest) { return html.unescape(rest.cut('<').0) }
  [:start(svg), ..] = html.tokens(source) else return ""
  svg.get("aria-label") else svg.get("data-icon") else svg.get("id") else ""
}

pub fn problem_with_given_name(name: Str, batch: [Arrival]) -> Text? {
  if name.size > max_given_name_bytes {
    return "Its name is too long. The most is {max_given_name_bytes} bytes."
  }

  if batch.count(other => other.is_named and other.name == name) > 1 {
    return "Another SVG here has the same name."
  }

  none
}

// The name that each SVG ends up with. `is_new` says which of them are added to the set.
pub fn final_names(set: IconSet, batch: [Arrival], is_new: [Bool]) -> List<Text> {
  claim result.size == batch.size
  claim every at, arrival in batch { result[at] == arrival.name or not arrival.is_named }

  // A given name is never numbered, or the same file wouldn't find its icon next time.
  var taken = Set.of(set.icons.map((_, icon) => icon.name))
  for at, arrival in batch {
    if arrival.is_named and is_new[at] { taken.add(arrival.name) }
  }

  var names = batch.map(arrival => copy arrival.name)
  for at, arrival in batch {
    if not arrival.is_named and is_new[at] {
      names[at] = unused_name(taken, arrival.name)
      taken.add(names[at])
    }
  }

  names
}

// Adds a number to the name if it's taken.
fn unused_name(taken: Set<Text>, wanted: Str) -> Text {
  var name = Text(wanted), number = 1
  while taken.has(name) {
    number += 1
    name = "{wanted}-{number}"
  }

  name
}
