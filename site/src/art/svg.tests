import ./fixtures { bar, dot, framed, rendered, slot }

fn layers_in(shapes: Str) -> List<Text> {
  parse(framed(shapes)).layers().map(layer => layer.to_svg())
}

fn problem(source: Str) -> Text { problem_with(source) else "none" }

test "paint and transforms are inherited, and end with their group" {
  found = layers_in(
    `<g fill="none" stroke="red" stroke-linecap="round" transform="scale(2)">`
      + `<path d="M1 1h2" stroke-width="9" style="stroke-width: 1.5px"/></g><path d="M1 1h2v2z"/>`
  )
  expect found == [
    `<path d="M2 2L6 2" fill="none" stroke="currentColor" stroke-width="3" stroke-linecap="round"/>`,
    `<path d="M1 1L3 1L3 3Z" fill="currentColor"/>`,
  ]
}

test "definitions and invisible frames aren't drawn" {
  frame = `<rect width="24" height="24"`
  hidden = "<defs>{frame}/></defs>{frame} opacity='0'/>{frame} fill='none'/>"
  expect layers_in(hidden + `<path d="M1 1h2v2z" fill-opacity=".5"/>`)
    == [`<path d="M1 1L3 1L3 3Z" fill="currentColor" opacity="0.5"/>`]
}

test "white cuts a hole, unless the whole icon is white" {
  white = `<circle r="2" fill="#FFF"/>`
  expect parse("<svg><circle r='9'/>{white}</svg>").layers().map(it => it.is_cutout)
    == [false, true]
  expect parse("<svg>{white}</svg>").layers().map(it => it.is_cutout) == [false]
}

test "white is known by its usual spellings, and a color that's near it is ink" {
  whites = [
    "White",
    "#ffffff",
    "#FFFF",
    "#ffffffff",
    "rgb(255, 255, 255)",
    "rgb(255 255 255)",
    "rgba(255, 255, 255, 1)",
    "rgb(100%, 100%, 100%)",
    "hsl(0, 0%, 100%)",
  ]
  for color in whites.list() + ["#fffffe", "#ffff00", "rgb(255, 255, 0)", "hsl(0, 100%, 50%)"] {
    drawn = parse("<svg><circle r='9'/><circle r='2' fill='{color}'/></svg>")
    expect drawn.layers()[1].is_cutout == whites.has(color)
  }
}

test "a fill and a stroke each have their own opacity, within their group's" {
  shape = "<circle r='9' stroke='red' fill-opacity='.5' stroke-opacity='.25'/>"
  drawn = parse("<svg><g opacity='.5'>{shape}</g></svg>")
  expect drawn.layers().map(layer => layer.opacity) == [0.25, 0.125]
}

test "a drawing that's written out reads back the same" {
  drawn = parse(
    `<?xml version="1.0"?><svg><path d="M1 1h9v9z" fill-rule="evenodd" stroke="white"`
      + ` stroke-linejoin="bevel" opacity=".25"/></svg>`
  )
  expect parse(drawn.to_svg()) == drawn
}

test "what can't be drawn faithfully is refused" {
  expect problem("<svg><text>A</text></svg>").starts_with("This has <text> in it.")
  expect problem("<svg><defs><style/></defs></svg>").starts_with("This has <style> in it.")
  expect problem("<svg><g mask='url(#a)'/></svg>").starts_with("This has “mask” in it.")
  expect problem("<svg><g marker-end='url(#a)'/></svg>").starts_with("This has “marker-end” in it.")
  expect problem("<svg><circle r='4' stroke='red' transform='scale(2 .5)'/></svg>")
    .starts_with("A stroke is stretched")
  expect problem("<svg><circle r='4' stroke='red' transform='scale(-2 2)'/></svg>") == "none"
  expect problem("<svg></svg>") == "There are no painted shapes in this."
  expect problem("<div/>") == "A drawing has to begin with <svg>."
  expect problem("<svg><circle r='2'/></svg><svg></svg>") == "There's more here than one <svg>."
  expect problem("<svg><circle r='1e30'/></svg>") == "A shape is far outside the viewBox."
  expect problem("<svg><circle r='50%'/></svg>") == "“50%” should be a plain number."
  expect problem(" ".repeat(20_001)) == "This is over 20 KB. Simplify it first."
}

test "images, references, nesting, filters, dashes and markers are all refused" {
  for element in ["image", "use", "svg"] {
    expect problem("<svg><circle r='2'/><{element}/></svg>").starts_with("This has <{element}>")
  }

  for name in ["filter", "stroke-dasharray", "marker", "marker-start", "marker-mid"] {
    expect problem("<svg><circle r='2' style='{name}: a'/></svg>").starts_with("This has “{name}”")
  }
}

test "a frame that's painted in a clear color isn't drawn" {
  expect layers_in(`<path d="M0 0h24v24H0z" fill="rgba(255,255,255,0)"/><path d="M1 1h2v2z"/>`)
    == [`<path d="M1 1L3 1L3 3Z" fill="currentColor"/>`]
}

// Whether a shape with these attributes cuts a hole, and its opacity out of 255.
fn paint_of(attributes: Str) -> (Bool, F64)? {
  shine = "<linearGradient id='shine'><stop/></linearGradient>"
  drawn =
    parse("<svg fill='none'>{shine}<circle r='9' fill='black'/><circle r='2' {attributes}/></svg>")
  layer = try drawn.layers().get(1)
  (layer.is_cutout, (layer.opacity * 255.0).round())
}

test "a color is as opaque as its alpha, however it's given" (blue: u8, alpha: u8) {
  for channel in [blue, 255] {
    expected: (Bool, F64)? = if alpha == 0 { none } else { (channel == 255, F64(alpha)) }
    spellings: List<Text> = [
      "#ffff{Int(channel).hex(2)}{Int(alpha).hex(2)}",
      "rgba(255, 255, {channel}, {F64(alpha) / 255.0})",
      "RGB(100% 100% {channel} / {F64(alpha) / 2.55}%)",
    ]
    for color in spellings {
      expect paint_of("fill='{color}'") == expected and paint_of("stroke='{color}'") == expected
      expect paint_of("fill='currentColor' color='{color}'") == expected
    }
  }
}

test "a gradient is ink, and an exporter's placeholder leaves the paint that's inherited" {
  expect paint_of("fill='url(#shine)'") == (false, 255.0)
  expect paint_of("stroke='{each("", "null", "undefined", "unset")}'") is none
}

test "a picture that's wrapped in a pattern is refused, and not drawn as a square" {
  pattern = "<defs><pattern id='p'><use href='#i'/></pattern><image id='i'/></defs>"
  expect problem("<svg><rect width='24' height='24' fill='url(#p)'/>{pattern}</svg>")
    .starts_with("This has a pattern in it.")
}

const ring = "<g stroke='black' fill='none'>{dot}</g>"

// Chromium draws each of these just as it draws the plain shapes beside it.
const twins: List<(Text, Text)> = [
  ("<g style='fill: none !important'>{bar}</g>{dot}", dot),
  ("<g style='/* a; b */ FILL: None'>{bar}</g>{dot}", dot),
  ("<g display=' None '>{bar}</g>{dot}", dot),
  ("<g visibility='collapse'>{bar}</g>{dot}", dot),
  ("<g visibility='hidden'>{bar}<g visibility='visible'>{dot}</g></g>", dot),
  ("<g display='none'><g display='inline'>{bar}</g></g>{dot}", dot),
  ("<flowRoot><flowRegion>{bar}</flowRegion></flowRoot><a>{dot}</a>", dot),
  ("<switch>{dot}{bar}</switch>", dot),
  ("<pattern id='unused'>{bar}</pattern>{dot}", dot),
  ("<ellipse cx='12' cy='12' rx='6'/>", dot),
  ("<circle cx='12' cy='12' r='1' style='r: 6px'/>", dot),
  ("<g stroke='white' stroke-width='2' paint-order='stroke'>{bar}</g>", bar),
  (
    "<g stroke='white' stroke-width='2' paint-order='markers fill'>{bar}</g>",
    "<rect x='3' y='3' width='2' height='18'/>",
  ),
  ("<circle cx='12' cy='12' r='6' vector-effect='non-scaling-stroke'/>", dot),
  ("<g transform-origin='center'>{bar}</g>", bar),
  ("<g transform='scale(2)' transform-origin='0 0'><circle cx='6' cy='6' r='3'/></g>", dot),
  ("<g stroke='black' fill='url(#missing)'>{dot}</g>", ring),
  ("<g stroke='black' fill='context-fill'>{dot}</g>", ring),
  ("<g stroke='black' style='fill:none !important;fill:#000'>{dot}</g>", ring),
  ("{dot}<g fill='var(--bg, white)'>{slot}</g>", "{dot}<g fill='white'>{slot}</g>"),
  ("<g stroke='black'><g style='stroke:initial'>{dot}</g></g>", dot),
  ("<rect x='6' y='6' width='12' height='12' rx='-1' ry='6'/>", dot),
  ("<circle cx='12' cy='12' r='6'>{bar}</circle>", dot),
  ("<g stroke='black' fill='none'><g stroke-width='-1'>{dot}</g></g>", ring),
  ("<g transform='scale(2)' style='transform: ;'><circle cx='6' cy='6' r='3'/></g>", dot),
  ("<g opacity='.5'><g opacity='inherit'>{dot}</g></g>", "<g opacity='.25'>{dot}</g>"),
  ("<g style='mix-blend-mode: normal; font-family: \"a;fill:none;\"'>{dot}</g>", dot),
  ("<title>&name;</title><g xmlns:x='&ns;' id='&copy;'>&nbsp;{dot}</g>", dot),
]

test "each way of writing a shape gives the pixels of its plain twin" {
  (written, plain) = twins[each(0..twins.size)]
  expect rendered(written, 24) == rendered(plain, 24)
}

// Each of these changes what Chromium draws, in a way that the page can't follow.
const unfollowed: List<Text> = [
  "<svg><g transform='rotate(45)' transform-origin='center'>{bar}</g></svg>",
  "<svg><g style='transform: scale(2); transform-box: fill-box'>{bar}</g></svg>",
  "<svg><g style='rotate: 45deg'>{bar}</g></svg>",
  "<svg><g style='scale: 2'>{bar}</g></svg>",
  "<svg><g style='translate: 4px'>{bar}</g></svg>",
  "<svg transform='translate(4)'>{bar}</svg>",
  "<svg><path d='M2 2h9' stroke='red' vector-effect='non-scaling-stroke'/></svg>",
  "<svg><pattern id='p'/><g style='stroke: url(&quot;#p&quot;)'>{bar}</g></svg>",
  "<svg><g style='&st0;'>{dot}</g></svg>",
  "<svg>{dot}<g fill='light-dark(white,black)'>{slot}</g></svg>",
  "<svg>{dot}<g fill='white' style='mix-blend-mode: multiply'>{slot}</g></svg>",
  "<svg stroke='black'><set attributeName='fill' to='none'/>{dot}</svg>",
  "<svg xmlns:s='http://www.w3.org/2000/svg'>{bar}<s:circle r='9'/></svg>",
  "<svg><switch><g systemLanguage='xx'>{bar}</g>{dot}</switch></svg>",
  "<svg><switch><g requiredExtensions='xx'>{bar}</g>{dot}</switch></svg>",
  "<svg>{bar}<switch><defs/>{dot}</switch></svg>",
  "<svg>{bar}&ring;</svg>",
  "<svg>{bar}<circle r='9' xmlns='urn:other'/></svg>",
  "<svg>{bar}<circle r='9' display='contents'/></svg>",
  "<svg stroke='black'><g style='all: initial'>{dot}</g></svg>",
  "<svg><g style='-webkit-filter: opacity(.3)'>{dot}</g></svg>",
  "<svg><g style='transform: translate(4, 0)'>{dot}</g></svg>",
]

test "what can't be drawn as a browser draws it is refused" {
  expect problem_with(unfollowed[each(0..unfollowed.size)]) is not none
}

test "of several reasons to refuse, those of the whole file come first, and then each element's" {
  (shapes, reason) = each(
    (`<text>A</text><set/>`, "This has <set> in it."),
    (`<text>A</text><g mask="url(#m)"/>`, "This has <text> in it."),
    (`<g mask="url(#m)"/><text>A</text>`, "This has “mask” in it."),
    (`<g mask="url(#m)" fill="blak"/>`, "The paint “blak” can’t be worked out."),
    (`<defs><text>A</text></defs>`, "none"),
  )
  expect problem(framed(dot + shapes)).starts_with(reason)
}
