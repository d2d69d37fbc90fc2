// Renders a drawing as pixels. The page does this itself, so that the pixels it measures are the
// ones it shows, and are the same in every browser.
import ../rules/pairs { PixelSize }
import ./drawing { Drawing, FillRule, Layer, grid_size }
import ./geometry { scaling }
import ./stroke { Polygon }

// A pixel's ink is the average of this many samples across, by this many down.
const samples_across = 6

// `ink` goes row by row, from 0 for none to 255 for solid.
pub data Bitmap { size: PixelSize, ink: List<u8> } where ink.size == size * size

// Which samples of a square one layer covers.
data Mask { side: Int, is_covered: List<Bool> }

pub fn Bitmap.from_fractions(size: PixelSize, fractions: [F64]) -> Bitmap {
  Bitmap { size, ink: fractions.map(part => u8((part * 255.0).round().to_int_clamped(0, 255))) }
}

// The ink that this has beyond what `other` has.
pub fn Bitmap.without(self, other: Bitmap) -> Bitmap {
  require @size == other.size

  Bitmap {
    size: @size,
    ink: List.filled_by(@ink.size, at => @ink[at] - min(@ink[at], other.ink[at])),
  }
}

pub fn render(drawing: Drawing, size: PixelSize) -> Bitmap {
  claim result.size == size

  side = size * samples_across
  zoom = F64(side) / grid_size
  var fractions = List.filled(size * size, 0.0)
  for layer in drawing.transformed(scaling(zoom, zoom)).layers {
    mask = mask_of(layer, side)
    target = if layer.is_cutout { 0.0 } else { 1.0 }
    for at, edit fraction in fractions {
      fraction += (target - fraction) * layer.opacity * mask.coverage(at % size, at / size)
    }
  }

  Bitmap.from_fractions(size, fractions)
}

fn mask_of(layer: Layer, side: Int) -> Mask {
  var mask = Mask { side, is_covered: List.filled(side * side, false) }
  match layer.brush {
    :fill(rule) => mask.fill(layer.outlines.map(outline => outline.flattened()), rule)
    :stroke(pen) => for outline in layer.outlines {
      for polygon in stroke.polygons(outline, pen) { mask.fill([polygon], :nonzero) }
    }
  }

  mask
}

fn Mask.fill(edit self, polygons: [Polygon], rule: FillRule) {
  heights = polygons.flat_map(polygon => polygon.map(point => @sample_after(point.y)))
  top = heights.min() else return
  bottom = heights.max() else return
  for row in top..bottom {
    var winding = 0, from = 0
    for (to, direction) in @crossings(polygons, F64(row) + 0.5) {
      is_inside = if rule == :nonzero { winding != 0 } else { winding % 2 != 0 }
      if is_inside {
        for column in from..to { @is_covered[row * @side + column] = true }
      }

      winding += direction
      from = to
    }
  }
}

// The columns at which edges cross this height, from left to right, and which way each edge goes.
fn Mask.crossings(self, polygons: [Polygon], y: F64) -> List<(Int, Int)> {
  var found = List<(Int, Int)>()
  for polygon in polygons {
    for at, from in polygon {
      to = polygon[(at + 1) % polygon.size]
      if (from.y <= y) == (to.y <= y) { continue }
      x = from.x + (to.x - from.x) * (y - from.y) / (to.y - from.y)
      found.push((@sample_after(x), if to.y > from.y { 1 } else { -1 }))
    }
  }

  found.sorted()
}

// Samples are at the centers of their cells, so rounding finds the first that's past a position.
fn Mask.sample_after(self, position: F64) -> Int { position.round().to_int_clamped(0, @side) }

fn Mask.coverage(self, pixel_x: Int, pixel_y: Int) -> F64 {
  var covered = 0
  for row in 0..samples_across {
    start = (pixel_y * samples_across + row) * @side + pixel_x * samples_across
    for at in start..start + samples_across {
      if @is_covered[at] { covered += 1 }
    }
  }

  F64(covered) / F64(samples_across * samples_across)
}
