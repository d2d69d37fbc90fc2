import ../rules/pairs { PixelSize }
import ./raster { Bitmap, render }
import ./svg

fn whole(shapes: Str) -> Text { "<svg viewBox='0 0 24 24'>{shapes}</svg>" }

fn rendered(shapes: Str, size: PixelSize) -> Bitmap { render(svg.parse(whole(shapes)), size) }

const disc = "<circle cx='12' cy='12' r='10'/>"
const clipped_disc = "<circle cx='12' cy='12' r='10' clip-path='url(#c)'/>"
const left_half = "<rect width='12' height='24'/>"

fn clip(shapes: Str, attributes: Str = "") -> Text {
  "<clipPath id='c' {attributes}>{shapes}</clipPath>"
}

test "a disc keeps just the columns that its clip path covers" {
  (rectangle, from, to) = each(
    (left_half, 0, 8),
    ("<rect width='12' height='24' transform='translate(12)'/>", 8, 16),
    ("<rect width='24' height='24'/>", 0, 16),
  )
  unclipped = rendered(disc, 16).ink
  expect rendered(clip(rectangle) + clipped_disc, 16).ink
    == List.filled_by(256, at => if from <= at % 16 < to { unclipped[at] } else { 0 })
}
