import ./drawing { Drawing }
import ./svg

const definitions = "<defs><linearGradient id='shine'><stop/></linearGradient>"
  + "<radialGradient id='linked' href='#shine'/><g id='group'/></defs>"

// A shape that has these attributes, in a group that has those, over some ink.
fn drawn(own: Str, around: Str) -> Drawing {
  svg.parse("<svg><circle r='9'/><g {around}><circle r='4' {own}/></g>{definitions}</svg>")
}

type Plain = nothing | black | white

table plain_text(plain: Plain) -> Str {
  :nothing => "none"
  :black   => "black"
  :white   => "white"
}

type Spelling =
  | plain(Plain)
  | context
  | gradient(is_linked: Bool, fallback: Plain?)
  | no_gradient(choice: u8, fallback: Plain?)
  | variable(Spelling)
  | bare_variable
  | inherit

fn Spelling.text(self) -> Text {
  match self {
    :plain(plain) => plain_text(plain)
    :context => "context-stroke"
    :gradient(is_linked, fallback) => url(if is_linked { "linked" } else { "shine" }, fallback)
    :no_gradient(choice, fallback) => url(["missing", "group"][choice % 2], fallback)
    :variable(fallback) => "var( --paint , {fallback.text()} )"
    :bare_variable => "VAR(--paint)"
    :inherit => "unset"
  }
}

fn url(id: Str, fallback: Plain?) -> Text { "url(#{id}) {fallback.map(plain_text) else ""}" }

// What a browser paints with.
fn Spelling.meaning(self, inherited: Plain) -> Plain {
  match self {
    :plain(plain) => plain
    :context => :nothing
    :gradient(_, _) => :black
    :no_gradient(_, fallback) => fallback else :nothing
    :variable(fallback) => fallback.meaning(inherited)
    :bare_variable | :inherit => inherited
  }
}

data Declaration { spelling: Spelling, is_important: Bool }

test "a paint is the one that a browser picks, however it's spelled and overridden" (
  inherited: Plain,
  attribute: Spelling,
  declared: [Declaration?; 3],
) {
  style = declared.filter_map(it => it)
  chosen = (style.last_where(it => it.is_important) else style.last())?.spelling else attribute
  for name in ["fill", "stroke"] {
    lines: List<Text> = style.map(
      it => "{name}: {it.spelling.text()}{if it.is_important { " ! Important" } else { "" }}"
    )
    around = "{name}='{plain_text(inherited)}'"
    expect drawn("{name}='{attribute.text()}' style='{lines.join(";")}'", around)
      == drawn("{name}='{plain_text(chosen.meaning(inherited))}'", around)
  }
}

// Each property has its initial value, and then two others.
const settings: List<(Text, Text, Text, Text)> = [
  ("fill", "black", "none", "white"),
  ("stroke", "none", "white", "black"),
  ("color", "black", "white", "#0008"),
  ("fill-opacity", "1", ".5", ".25"),
  ("stroke-opacity", "1", ".5", ".25"),
  ("fill-rule", "nonzero", "evenodd", "nonzero"),
  ("stroke-width", "1", "2", "3"),
  ("stroke-linecap", "butt", "round", "square"),
  ("stroke-linejoin", "miter", "round", "bevel"),
  ("stroke-miterlimit", "4", "2", "9"),
  ("paint-order", "normal", "stroke", "fill"),
  ("visibility", "visible", "hidden", "visible"),
]

test "any property is drawn as a browser works it out, or else is refused" {
  (name, initial, inherited, own) = settings[each(0..settings.size)]
  around = "{name}='{inherited}' stroke='currentColor'"
  meanings: List<(Text, Text)> = [
    ("initial", initial),
    ("inherit", inherited),
    ("unset", inherited),
    ("revert", inherited),
    ("revert-layer", own),
    ("undefined", own),
    ("", own),
    ("var(--a)", inherited),
    ("var(--a, {initial})", initial),
    ("var(--b, {own}); --b: {initial}", initial),
    ("env(a, {initial})", initial),
    (
      "\\{Int(initial.bytes[0]).hex(6)}{initial[1..]}",
      if initial.bytes[0].is_digit() { own } else { initial },
    ),
  ]
  for (value, meaning) in meanings {
    found = drawn("{name}='{own}' style='{name}: {value}'", around) catch _ { continue }
    expect found == drawn("{name}='{meaning}'", around)
  }

  // HTML has an entity called "ring", but a DOCTYPE may give it any meaning.
  for entity in ["&st0;", "&ring;"] {
    expect drawn("{name}='{entity}'", around) fails Unreadable { .. }
    expect drawn("style='{entity}'", around) fails Unreadable { .. }
  }
}

test "a gradient with no stops paints nothing, and one that can't be followed is refused" {
  painted = "<circle r='9' stroke='black' fill='url(#a) black'/></svg>"
  expect svg.parse("<svg><linearGradient id='a'/>{painted}").layers().size == 1
  gradient = each(
    "<linearGradient id='a' href='#a'/>",
    "<linearGradient id='a' href='other.svg#a'/>",
    "<g display='none'><linearGradient id='a'><stop/></linearGradient></g>",
  )
  expect (svg.problem_with("<svg>{gradient}{painted}") else "").starts_with("This has a gradient")
}

test "a variable is refused just if the SVG itself sets it" {
  expect drawn("fill='var(--a, none)'", "style='--b: red'") == drawn("fill='none'", "")
  expect drawn("fill='var(--a, none)'", "style='--a: red'") fails Unreadable {
    reason: "The paint “var(--a, none)” can’t be worked out. Use a plain color.",
  }
}

test "a paint in a hidden layer is no reason to refuse the rest" {
  layer = "<linearGradient id='a'><stop/></linearGradient><circle r='4' fill='url(#a)'/>"
  expect svg.parse("<svg><g display='none'>{layer}</g><circle r='9'/></svg>").layers().size == 1
}
