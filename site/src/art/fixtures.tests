import html { Tag }
import ../rules/pairs { PixelSize }
import ./geometry { Transform }
import ./path
import ./raster { Bitmap }
import ./svg

pub const dot = "<circle cx='12' cy='12' r='6'/>"
pub const bar = "<rect x='2' y='2' width='4' height='20'/>"
pub const slot = "<path d='M8 10h8v4H8z'/>"

// An SVG whose units are the grid's.
pub fn framed(shapes: Str) -> Text { "<svg viewBox=\"0 0 24 24\">{shapes}</svg>" }

pub fn one_path(d: Str) -> Text { framed("<path d=\"{d}\"/>") }

pub fn rendered(shapes: Str, size: PixelSize) -> Bitmap {
  raster.render(svg.parse(framed(shapes)), size)
}

pub fn tag_in(source: Str) -> Tag {
  [:start(tag), ..] = html.tokens(source) else panic("the source doesn't begin with a tag")
  tag
}

// Where a transform puts the line from (0, 0) to (4, 2).
pub fn moved(by: Transform) -> Text { path.write([path.parse("M0 0 4 2")[0].transformed(by)]) }
