import ./fixtures { framed }

fn layers_in(shapes: Str) -> List<Text> {
  parse(framed(shapes)).layers().map(layer => layer.to_svg())
}

fn problem(source: Str) -> Text { problem_with(source) else "none" }

test "paint and transforms are inherited, and end with their group" {
  found = layers_in(
    `<g fill="none" stroke="red" stroke-linecap="round" transform="scale(2)">`
      + `<path d="M1 1h2" stroke-width="9" style="stroke-width: 1.5px"/></g><path d="M1 1h2v2z"/>`
  )
  expect found == [
    `<path d="M2 2L6 2" fill="none" stroke="currentColor" stroke-width="3" stroke-linecap="round"/>`,
    `<path d="M1 1L3 1L3 3Z" fill="currentColor"/>`,
  ]
}

test "definitions and invisible frames aren't drawn" {
  frame = `<rect width="24" height="24"`
  hidden = "<defs>{frame}/></defs>{frame} opacity='0'/>{frame} fill='none'/>"
  expect layers_in(hidden + `<path d="M1 1h2v2z" fill-opacity=".5"/>`)
    == [`<path d="M1 1L3 1L3 3Z" fill="currentColor" opacity="0.5"/>`]
}

test "white cuts a hole, unless the whole icon is white" {
  dot = `<circle r="2" fill="#FFF"/>`
  expect parse("<svg><circle r='9'/>{dot}</svg>").layers().map(it => it.is_cutout) == [false, true]
  expect parse("<svg>{dot}</svg>").layers().map(it => it.is_cutout) == [false]
}

test "white is known by its usual spellings, and a color that's near it is ink" {
  whites = [
    "White",
    "#ffffff",
    "#FFFF",
    "#ffffffff",
    "rgb(255, 255, 255)",
    "rgb(255 255 255)",
    "rgba(255, 255, 255, 1)",
    "rgb(100%, 100%, 100%)",
    "hsl(0, 0%, 100%)",
  ]
  for color in whites.list() + ["#fffffe", "#ffff00", "rgb(255, 255, 0)", "hsl(0, 100%, 50%)"] {
    drawn = parse("<svg><circle r='9'/><circle r='2' fill='{color}'/></svg>")
    expect drawn.layers()[1].is_cutout == whites.has(color)
  }
}

test "a fill and a stroke each have their own opacity, within their group's" {
  shape = "<circle r='9' stroke='red' fill-opacity='.5' stroke-opacity='.25'/>"
  drawn = parse("<svg><g opacity='.5'>{shape}</g></svg>")
  expect drawn.layers().map(layer => layer.opacity) == [0.25, 0.125]
}

test "a drawing that's written out reads back the same" {
  drawn = parse(
    `<?xml version="1.0"?><svg><path d="M1 1h9v9z" fill-rule="evenodd" stroke="white"`
      + ` stroke-linejoin="bevel" opacity=".25"/></svg>`
  )
  expect parse(drawn.to_svg()) == drawn
}

test "what can't be drawn faithfully is refused" {
  expect problem("<svg><text>A</text></svg>").starts_with("This has <text> in it.")
  expect problem("<svg><defs><style/></defs></svg>").starts_with("This has <style> in it.")
  expect problem("<svg><g mask='url(#a)'/></svg>").starts_with("This has “mask” in it.")
  expect problem("<svg><g marker-end='url(#a)'/></svg>").starts_with("This has “marker-end” in it.")
  expect problem("<svg><circle r='4' stroke='red' transform='scale(2 .5)'/></svg>")
    .starts_with("A stroke is stretched")
  expect problem("<svg><circle r='4' stroke='red' transform='scale(-2 2)'/></svg>") == "none"
  expect problem("<svg></svg>") == "There are no painted shapes in this."
  expect problem("<div/>") == "A drawing has to begin with <svg>."
  expect problem("<svg><circle r='2'/></svg><svg></svg>") == "There's more here than one <svg>."
  expect problem("<svg><circle r='1e30'/></svg>") == "A shape is far outside the viewBox."
  expect problem("<svg><circle r='50%'/></svg>") == "“50%” should be a plain number."
  expect problem(" ".repeat(20_001)) == "This is over 20 KB. Simplify it first."
}

test "images, references, nesting, filters, dashes and markers are all refused" {
  for element in ["image", "use", "svg"] {
    expect problem("<svg><circle r='2'/><{element}/></svg>").starts_with("This has <{element}>")
  }

  for name in ["filter", "stroke-dasharray", "marker", "marker-start", "marker-mid"] {
    expect problem("<svg><circle r='2' style='{name}: a'/></svg>").starts_with("This has “{name}”")
  }
}

test "a frame that's painted in a clear color isn't drawn" {
  expect layers_in(`<path d="M0 0h24v24H0z" fill="rgba(255,255,255,0)"/><path d="M1 1h2v2z"/>`)
    == [`<path d="M1 1L3 1L3 3Z" fill="currentColor"/>`]
}

// Whether a shape with these attributes cuts a hole, and its opacity out of 255.
fn paint_of(attributes: Str) -> (Bool, F64)? {
  shine = "<linearGradient id='shine'><stop/></linearGradient>"
  drawn =
    parse("<svg fill='none'>{shine}<circle r='9' fill='black'/><circle r='2' {attributes}/></svg>")
  layer = try drawn.layers().get(1)
  (layer.is_cutout, (layer.opacity * 255.0).round())
}

test "a color is as opaque as its alpha, however it's given" (blue: u8, alpha: u8) {
  for channel in [blue, 255] {
    expected: (Bool, F64)? = if alpha == 0 { none } else { (channel == 255, F64(alpha)) }
    spellings: List<Text> = [
      "#ffff{Int(channel).hex(2)}{Int(alpha).hex(2)}",
      "rgba(255, 255, {channel}, {F64(alpha) / 255.0})",
      "RGB(100% 100% {channel} / {F64(alpha) / 2.55}%)",
    ]
    for color in spellings {
      expect paint_of("fill='{color}'") == expected and paint_of("stroke='{color}'") == expected
      expect paint_of("fill='currentColor' color='{color}'") == expected
    }
  }
}

test "a gradient is ink, and an exporter's placeholder leaves the paint that's inherited" {
  expect paint_of("fill='url(#shine)'") == (false, 255.0)
  expect paint_of("stroke='{each("", "null", "undefined", "unset")}'") is none
}

test "a picture that's wrapped in a pattern is refused, and not drawn as a square" {
  pattern = "<defs><pattern id='p'><use href='#i'/></pattern><image id='i'/></defs>"
  expect problem("<svg><rect width='24' height='24' fill='url(#p)'/>{pattern}</svg>")
    .starts_with("This has a pattern in it.")
}
