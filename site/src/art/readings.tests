import ./fixtures { framed }
import ./raster

fn is_same(first: Str, second: Str) -> Bool {
  Readings().of([first, second]).is_same(first, second)
}

const sample = framed(
  "<clipPath id='a'><rect width='20' height='24'/></clipPath>"
    + "<g clip-path='url(#a)'><path d='M5 5h14v14H5z' fill='black'/><circle r='7' fill='#fff'/></g>"
    + "<path d='M2 22 9 20 2 21' fill='none' stroke='red' stroke-width='2'/>"
)

fn changed(from: Str, to: Str) -> Text {
  expect sample.contains(from)
  sample.replace(from, to)
}

test "what exports shuffle makes no difference" {
  shuffled = each(
    changed("><", ">\n  <"),
    changed("M5 5h14v14H5z", "M 5,5 h 14.0 v 14 H 5 Z"),
    changed("<g ", "<!-- Generator --><title>Stop</title><desc>A square</desc><g id='layer' "),
    changed("id='a'", "id='clip9'").replace("#a", "#clip9"),
    changed("stroke='red' stroke-width='2'", "stroke-width='2' stroke='red'"),
    changed("black", "#333").replace("red", "currentColor"),
    changed("<svg ", "<svg xmlns='http://www.w3.org/2000/svg' width='96' height='96' "),
  )
  expect is_same(sample, shuffled) and is_same(shuffled, sample)
}

test "any change to what's drawn is a difference, however slight" {
  (from, to) = each(
    ("v14", "v14.0001"),
    ("fill='black'", "fill='black' opacity='.999'"),
    ("fill='black'", "fill='#000e'"),
    ("fill='black'", "fill='black' fill-rule='evenodd'"),
    ("#fff", "#ffe"),
    ("width='20'", "width='18'"),
    ("url(#a)", "url(#b)"),
    ("<g ", "<g opacity='.9' "),
    ("<g ", "<g transform='translate(.001)' "),
    ("stroke-width='2'", "stroke-width='2.001'"),
    ("stroke='red'", "stroke='red' stroke-linecap='round'"),
    ("stroke='red'", "stroke='red' stroke-miterlimit='20'"),
    ("0 0 24 24", "0 0 24 25"),
  )
  expect Readings().of([changed(from, to)]).problem_with(changed(from, to)) is none
  expect not is_same(sample, changed(from, to))
}

test "two SVGs that can't be read aren't the same" {
  expect not is_same(framed("<text>A</text>"), framed("<text>B</text>"))
}

const parts = [
  "<rect x='4' y='4' width='9' height='9'/>",
  "<path d='M4 4h9v9H4z' fill='#333'/>",
  "<path d='M4 4h9v9.004H4z'/>",
  "<circle cx='9' cy='9' r='3' fill='white'/>",
  "<g opacity='.5'>",
  "<g>",
  "</g>",
  "<!-- -->",
]

test "what's taken for the same has the same pixels at every size" (
  choices: List<u8>,
  at: u8,
  other: u8,
) {
  var pieces: List<Text> = [parts[0]]
  for choice in choices[..min(choices.size, 4)] { pieces.push(parts[choice % parts.size]) }
  first = framed(pieces.join(""))
  pieces[at % pieces.size] = parts[other % parts.size]
  second = framed(pieces.join(""))
  if first == second or not is_same(first, second) { return }
  for size in 8..=48 {
    expect raster.render(svg.parse(first), size) == raster.render(svg.parse(second), size)
  }
}

test "readings that are carried forward are those that a fresh start gives" {
  (bad, dot) = (framed(""), framed("<circle r='4'/>"))
  expect Readings().of([sample, bad]).of([bad, dot, bad]) == Readings().of([bad, dot])
}
