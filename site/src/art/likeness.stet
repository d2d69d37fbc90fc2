// How alike two icons look when they're small, blurred or dimmed.
import ../rules/pairs { PixelSize }
import ../rules/queue { Percent }
import ./drawing { Drawing }
import ./raster { Bitmap }

// A Gaussian blur of about one pixel. It's the same at every size, so it hurts small icons most.
const blur_weights = [0.0625, 0.25, 0.375, 0.25, 0.0625]

// About the opacity of a disabled control.
const dimmed_opacity = 0.35

// A glance misses this much of any difference in a pixel's ink, out of 255.
const unnoticed_difference = 16

pub table Condition | label: Str {
  small             | "Small"
  blurred           | "Blurred"
  dimmed            | "Dimmed"
}

// One drawing at one size, under each condition.
pub data Looks { small: Bitmap, blurred: Bitmap, dimmed: Bitmap }

pub fn Looks.new(drawing: Drawing, size: PixelSize) -> Looks {
  claim every condition: Condition { result.when(condition).size == size }

  small = raster.render(drawing, size)
  fractions = small.ink.map(ink => F64(ink) / 255.0)
  Looks {
    small,
    blurred: Bitmap.from_fractions(
      size,
      blur_and_transpose(blur_and_transpose(fractions, size), size),
    ),
    dimmed: Bitmap.from_fractions(size, fractions.map(fraction => fraction * dimmed_opacity)),
  }
}

pub fn Looks.when(self, condition: Condition) -> read Bitmap {
  match condition {
    :small => @small
    :blurred => @blurred
    :dimmed => @dimmed
  }
}

// Blurs along the rows, and turns them into columns, so that doing it twice blurs both ways.
fn blur_and_transpose(fractions: [F64], size: PixelSize) -> List<F64> {
  List.filled_by(size * size, at => {
    var total = 0.0
    for tap, weight in blur_weights {
      column = at / size + tap - blur_weights.size / 2
      if 0 <= column < size { total += weight * fractions[(at % size) * size + column] }
    }

    total
  })
}

// The share of two bitmaps' ink that isn't noticeably different.
pub fn shared_ink(a: Bitmap, b: Bitmap) -> Percent {
  require a.size == b.size

  var total = 0, different = 0
  for at in 0..a.ink.size {
    (first, second) = (Int(a.ink[at]), Int(b.ink[at]))
    total += first + second
    different += max(0, (first - second).abs() - unnoticed_difference)
  }

  if total == 0 { 100 } else { (total - different) * 100 / total }
}

// A pair is as alike as it gets under its worst condition.
pub fn between(a: Looks, b: Looks) -> Percent {
  var worst: Percent = 0
  for condition in Condition.all {
    worst = max(worst, shared_ink(a.when(condition), b.when(condition)))
  }

  worst
}
