import ./generate { generated_set }
import ./pasted
import ./svg
import ./svg_refusals { max_source_bytes }

const xmlns = `xmlns="http://www.w3.org/2000/svg"`

test "a tidy SVG is written as it was saved, with its namespace" {
  rest = `viewBox="0 0 24 24"><!-- MIT -->`
    + "\n"
    + `<title>R&amp;D</title><path d="M.123456 5h14v14z" fill="#333"/></svg>`
  expect as_file("<svg {rest}") == "<svg {xmlns} {rest}"
  expect as_file("<svg {xmlns} {rest}") == "<svg {xmlns} {rest}"
}

test "what HTML forgives and XML doesn't is mended" {
  (saved, written) = each(
    ("<CIRCLE r=4 r=5 hidden>", `<circle r="4" hidden=""></circle>`),
    ("<clippath id='\"'></g></CLIPPATH>", `<clipPath id="&quot;"></clipPath>`),
    ("<title>a&nbsp;& b\u{1}</title>", "<title>a\u{a0}&amp; b </title>"),
    ("<!-- a -- b --><!-- c --->", ""),
    ("<i:note><rect id='r'/></i:note>", `<metadata><rect id="r"/></metadata>`),
    ("<br/><desc><title>a</title></desc>", "<metadata/><desc><metadata>a</metadata></desc>"),
    ("<title><rect id='r'/></title>", `<title><rect id="r"/></title>`),
    ("<g i:layer='1' xmlns:x='&ns;' 1a=''/>", "<g/>"),
    ("<script>alert(1)</script><g onload='alert(1)'/>", "<metadata>alert(1)</metadata><g/>"),
  )
  expect as_file("<?xml?><svg viewbox='0 0 9 9'>{saved}</svg> after")
    == "<svg {xmlns} viewBox=\"0 0 9 9\">{written}</svg>"
}

test "a viewBox and a prefix that the page took for granted are spelled out" {
  expect as_file("<svg><use xlink:href='#a'/></svg>")
    == "<svg {xmlns} xmlns:xlink=\"http://www.w3.org/1999/xlink\" viewBox=\"0 0 24 24\">"
      + `<use xlink:href="#a"/></svg>`
}

fn expect_round_trip(source: Str) {
  drawing = svg.parse(source) catch _ { return }
  [dropped] = pasted.icons_in(pasted.labeled("name", as_file(source))) else panic("not one icon")
  if dropped.source.size > max_source_bytes {
    expect svg.problem_with(dropped.source) == "This is over 20 KB. Simplify it first."
  } else {
    expect svg.parse(dropped.source) == drawing
  }
}

test "a drawing at the size limit is written whole, though its namespace takes it over" {
  (start, end) = (`<svg viewBox="0 0 24 24">`, `<circle r="9"/></svg>`)
  padding = " ".repeat(max_source_bytes - start.size - end.size)
  expect as_file(start + padding + end) == "<svg {xmlns} viewBox=\"0 0 24 24\">{padding}{end}"
  expect_round_trip(start + padding + end)
}

test "each generated icon's file draws exactly what it does" {
  for _, icon in generated_set(2).icons { expect_round_trip(icon.source()) }
}

const pieces = [
  "<circle cx=9 cy=9 r=3.14159 fill=white />",
  "<path d='M1 1\n\th9v9' style='stroke:\"red\";opacity:.7'>",
  "<g opacity='.3' transform='rotate(7)' clip-path='url(\"#c\")'>",
  "<clipPath id=c><use xlink:href='#r'/></clipPath>",
  "<defs><rect id=r width='50%' height=20 /></defs>",
  "</g>",
  "</path>",
  "<switch>",
  "<i:note>",
  "</i:note>",
  "<title>&lt;svg> &",
  "</title>",
  "<!-- </svg> -->",
  "<![CDATA[<rect width='9' height='9'/>]]>",
  "<br>",
]

test "any drawing that's accepted comes back the same from its file" (
  choices: List<u8>,
  frame: u8,
) {
  start = ["<svg>", "<svg width=32px height=20>", "<SVG viewbox='-1 -1 30 30'>"][frame % 3]
  shapes = choices.map(choice => Text(pieces[choice % pieces.size])).join("")
  expect_round_trip("{start}<rect x=2 y=2 width=15 height=15 />{shapes}</svg>")
}

// Each of these has a hole for an address or some code.
const carriers = [
  "<a href='@'>",
  "<a XLINK:HREF='@'>",
  "<a xmlns:x='http://www.w3.org/1999/xlink' x:href='@'>",
  "<a xml:base='@' href='#a'>",
  "<use href='@'/>",
  "<image href='@'/>",
  "<set attributeName='href' to='@'/>",
  "<animate attributeName='href' values='#a;@'/>",
  "<g onclick='@'>",
  "<script href='@'/>",
  "<foreignObject><iframe xmlns='http://www.w3.org/1999/xhtml' src='@'></iframe></foreignObject>",
  "<h:iframe xmlns:h='http://www.w3.org/1999/xhtml' src='@'/>",
  "</a>",
]

const payloads = [
  "javascript:alert(1)",
  " JaVaScRiPt:alert(1)//https://",
  "\u{1}java&#9;script&colon;alert(1)#",
  "data:text/html,&lt;script>alert(1)&lt;/script>",
  "alert(1)",
]

// Those that would run what they're given, or hand it to another element.
const active_elements: List<Text> = ["script", "set", "animate", "foreignobject"]

test "nothing in a file can run code, wherever the saved text had it" (choices: List<(u8, u8)>) {
  inside = choices.map(((carrier, payload)) => {
    carriers[carrier % carriers.size].replace("@", payloads[payload % payloads.size])
  })

  file = as_file("<svg>{inside.join("")}<rect width='9' height='9'/></svg>")
  for token in html.tokens(file) {
    :start(tag) = token else continue
    expect not active_elements.has(tag.name) and not tag.name.has(':')
    for (name, value) in tag.attributes {
      is_followed = name.ends_with("href") or name.ends_with("base") or name.starts_with("on")
      expect not (is_followed and value.contains("alert"))
      expect name != "xmlns" or value == "http://www.w3.org/2000/svg"
    }
  }
}

test "a link to the web, or within the file, is kept" {
  address = each("#a", "https://example.com/", "HTTP://example.com/")
  expect as_file("<svg><a href='{address}'></a></svg>").contains("<a href=\"{address}\">")
}
